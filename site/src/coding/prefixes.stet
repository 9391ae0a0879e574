// Takes the prefixes off a spelling, since clerks often dropped them.
import unicode
import ./characters { is_apostrophe }
import ./letters { read_as }

// The longer of two that begin alike comes first, so that DeL Rio is Rio.
const prefix_words: List<Text> = [
  "da", "della", "del", "den", "der", "de", "di", "du", "la", "le", "ten", "ter", "van", "von",
]

// Returns none if the spelling has no prefix, or no letters after it.
pub fn short_form(spelling: Str) -> Text? {
  claim if result is some(short) { read_as(short) != "" }
  claim never panics

  var short = try after_prefix(unicode.trim(spelling))
  while after_prefix(short) is some(rest) { short = rest }
  short
}

fn after_prefix(name: Str) -> Text? {
  rests = [after_elision(name)] + prefix_words.map(word => after_word(word, name))
  rests.filter_map(rest => rest).first_where(rest => read_as(rest) != "")
}

// O' and D' count whatever follows them.
fn after_elision(name: Str) -> Text? {
  ['O' | 'o' | 'D' | 'd', mark, ..] = name.chars.list() else return none
  if is_apostrophe(mark) { Text(unicode.trim(try name.cut_text("{mark}").1)) } else { none }
}

fn after_word(word: Str, name: Str) -> Text? {
  written = name.first_bytes(word.size)
  if not written.equals_no_case_ascii(word) { return none }

  rest = try name.strip_prefix(written)
  next = try rest.chars.list().first()
  is_before_space = unicode.trim("{next}").is_empty()
  is_before_capital = written.bytes.last() is some('a'..='z') and unicode.is_upper(next)
  if is_before_space or is_before_capital { Text(unicode.trim(rest)) } else { none }
}
