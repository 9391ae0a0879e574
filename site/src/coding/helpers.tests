import ./branches { Trail }
import ./letters { letters_of }
import ./matching { Method, trail_of }
import ./rule_book { read_rule_book, starter_text }

pub fn trail(name: Str, method: Method, rules: Str = starter_text) -> Trail {
  trail_of(letters_of(name), method, read_rule_book(rules).rules) else panic("too many codes")
}
