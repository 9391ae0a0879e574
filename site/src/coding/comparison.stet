// Two spellings, coded by one method, and what that says about them.
import ./branches { Trail }
import ./letters { letters_of }
import ./matching { Match, Method, gives, match_between, trail_of }
import ./sound_rules { Rule }

pub type Side = first | second

pub fn Side.other(self) -> Side {
  if self == :first { :second } else { :first }
}

// Holds something for each of the two spellings.
pub data Both<T> { first: T, second: T }

pub fn Both.of<T>(self, side: Side) -> read T {
  match side {
    :first => @first
    :second => @second
  }
}

// A trail is none if that spelling has too many codes.
pub data Comparison { key method: Method, trails: Both<Trail?> }

pub type Verdict = matched(Match) | unmatched | needs_two_names | too_many_codes

pub fn compare(names: Both<Text>, method: Method, rules: [Rule]) -> Comparison {
  // Each side has the codes of the spelling that was typed on that side, by this method.
  claim result.method == method
  claim result.trails.first == trail_of(letters_of(names.first), method, rules)
  claim result.trails.second == trail_of(letters_of(names.second), method, rules)
  claim never panics
  claim terminates

  first = trail_of(letters_of(names.first), method, rules)
  second = trail_of(letters_of(names.second), method, rules)
  Comparison { method, trails: Both { first, second } }
}

pub fn Comparison.verdict(self) -> Verdict {
  claim if result is :matched(found) {
    @trails.first is some(first) and @trails.second is some(second) and every code: Text {
      found.codes.has(code) == (first.codes.has(code) and second.codes.has(code))
    }
  }

  // Nobody is sent away with "no match" when the names do share a code, or weren't fully coded.
  claim if result is :unmatched {
    @trails.first is some(first)
      and @trails.second is some(second)
      and every code in first.codes { not second.codes.has(code) }
  }

  claim if @trails.first is some(first) and @trails.second is some(second) {
    if first.codes.any(code => second.codes.has(code)) { result is :matched(_) }
  }

  // A verdict is withheld only for the reason that's given.
  claim (result is :too_many_codes) == (@trails.first is none or @trails.second is none)
  claim if @trails.first is some(first) and @trails.second is some(second) {
    (result is :needs_two_names) == (first.steps.is_empty() or second.steps.is_empty())
  }

  claim never panics

  first = @trails.first else return :too_many_codes
  second = @trails.second else return :too_many_codes
  if first.steps.is_empty() or second.steps.is_empty() { return :needs_two_names }
  :matched(match_between(first, second) else return :unmatched)
}

// From what's typed to what's said: a match has just the codes that both spellings are given, and
// two spellings that are given the same code are never sent away.
pub proof fn verdict_follows_spellings(names: Both<Text>, method: Method, rules: [Rule]) {
  spec verdict = compare(names, method, rules).verdict()
  claim every code: Text {
    (verdict is :matched(found) and found.codes.has(code))
      == (verdict is not :too_many_codes
        and gives(method, rules, letters_of(names.first), code)
        and gives(method, rules, letters_of(names.second), code))
  }
}
