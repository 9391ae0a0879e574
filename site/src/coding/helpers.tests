// What the tests of the rules share.
import ./added { read_added }
import ./branches { Trail }
import ./comparison { Both, compare }
import ./index { entries_in }
import ./layouts { Layout }
import ./letters { letters_of }
import ./matching { Method, trail_of }
import ./net { Group, cast_net, code_words }
import ./rule_book { read_rule_book, starter_text }
import ./rulings { Rulings }
import ./search { Hit, added_targets, code_entry, search, targets_in }

pub const starter_rules = read_rule_book(starter_text).rules

pub fn trail(name: Str, method: Method, rules: Str = starter_text) -> Trail {
  trail_of(letters_of(name), method, read_rule_book(rules).rules) else panic("too many codes")
}

// Pieces of names, chosen so that generated names often fork, meet and match.
pub type Piece = a | ch | gh | h | k | s | sch | t | tz | ow | x

pub fn name_from(pieces: [Piece]) -> Text {
  pieces.first_items(5).map(piece => Text(piece.name)).join("")
}

pub fn trails(first: Str, second: Str, method: Method, rules: Str = starter_text) -> Both<Trail> {
  Both { first: trail(first, method, rules: rules), second: trail(second, method, rules: rules) }
}

// `kept` are those of the hits that go in the table, and `groups` are the net's.
pub data Outcome { hits: List<Hit>, kept: List<Hit>, groups: List<Group> }

// The whole search by the starter rules, from what's typed on the page. IndexSearch takes the same
// steps as live values, so that a keystroke or a ruling redoes only those that it changes.
pub fn search_for(
  first: Str,
  index: Str,
  layout: Layout,
  second: Str = "",
  also: Str = "",
  ruled_out: [Text] = [],
) -> Outcome {
  names = Both { first: Text(first), second: Text(second) }
  added = read_added(also, names)
  targets = targets_in(Method.all.map(method => compare(names, method, starter_rules)))
    + added_targets(added.searched(), starter_rules)

  entries = entries_in(index, layout)
  hits = search(entries.map(entry => code_entry(entry, starter_rules)), targets)
  rulings = Rulings(ruled_out, added.typed(names))
  groups = cast_net(code_words(entries, starter_rules), targets, hits, rulings)
  Outcome { kept: rulings.kept(hits), hits, groups }
}
