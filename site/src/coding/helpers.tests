import ./branches { Trail }
import ./comparison { Both }
import ./letters { letters_of }
import ./matching { Method, trail_of }
import ./rule_book { read_rule_book, starter_text }

pub fn trail(name: Str, method: Method, rules: Str = starter_text) -> Trail {
  trail_of(letters_of(name), method, read_rule_book(rules).rules) else panic("too many codes")
}

// Pieces of names, chosen so that generated names often fork, meet and match.
pub type Piece = a | ch | gh | h | k | s | sch | t | tz | ow | x

pub fn name_from(pieces: [Piece]) -> Text {
  pieces.first_items(5).map(piece => Text(piece.name)).join("")
}

pub fn trails(first: Str, second: Str, method: Method, rules: Str = starter_text) -> Both<Trail> {
  Both { first: trail(first, method, rules: rules), second: trail(second, method, rules: rules) }
}
