// Tells dittos from names, and ditto marks from the quotes round a cell.
//
// A quote that stands alone is judged twice. While a line is split, `Quoting` says whether it opens
// a quoted cell, in which a comma is just text. Once the cell is cut out, the quotes round it come
// off, and `with_ditto_marks_spelled` takes any that still stands alone for a ditto.
import unicode
import ./characters { has_capital, is_in_word, trim_to_letters }
import ./names { after_given_names, after_junior }

// How a cell stands so far, as it's read from the left.
pub type Quoting = outside | after_ditto | inside

// `before` is the cell up to a straight quote, and `after` is the rest of the line.
pub fn Quoting.past_quote(self, before: Str, after: Str) -> Quoting {
  next_quoting(self, stands_alone(before, after), is_closed_in(after))
}

// A quote that stands alone is a ditto mark, unless the next one closes it, as in " May 4, 1850".
// After a ditto mark, one that isn't plainly opening pairs with that mark, as in " Eliza ".
table next_quoting(quoting: Quoting, is_alone: Bool, is_closed: Bool) -> Quoting {
  :inside      | _     | _     => :outside
  :outside     | true  | false => :after_ditto
  :outside     | _     | _     => :inside
  :after_ditto | false | true  => :inside
  :after_ditto | _     | _     => :outside
}

// A mark may have a full stop, and a cell of nothing but marks needs no spaces between them.
fn stands_alone(before: Str, after: Str) -> Bool {
  (is_gap(before.chars.next_back() else ' ')
      and is_gap(after.trim_prefix(".").chars.next() else ' '))
    or (after.trim_start().get(0) is some(',' | ';') and before.bytes.all(it => it is '"' | ' '))
}

fn is_closed_in(rest: Str) -> Bool {
  (between, after_quote) = rest.cut('"')
  after_quote is not none and not is_gap(between.chars.next_back() else '"')
}

fn is_gap(char: Char) -> Bool { char is ',' | ';' or unicode.trim("{char}").is_empty() }

// Returns what a cell holds, with the word ditto for each quote that stands alone.
pub fn with_ditto_marks_spelled(cell: Str) -> Text {
  spaced = without_outer_quotes(cell).replace(",", " , ").replace(";", " ; ")
  unicode.words(spaced)
    .map(word => Text(if is_ditto_mark(word) { "ditto" } else { word }))
    .join(" ")
}

const ditto_marks: List<Text> = [`"`, "“", "”", "„"]

fn is_ditto_mark(word: Str) -> Bool { ditto_marks.has(word.trim_suffix(".")) }

fn without_outer_quotes(cell: Str) -> Text { inside_quotes(cell)?.replace(`""`, `"`) else cell }

// Returns none unless there's a pair of quotes round the cell. A last quote that follows a comma
// is the next cell's ditto.
fn inside_quotes(cell: Str) -> Str? {
  text = unicode.trim(cell)
  if text.strip_prefix("“") is some(rest) { return rest.strip_suffix("”") }

  inside = try (try text.strip_prefix(`"`)).strip_suffix(`"`)
  is_paired = inside.bytes.count(byte => byte == '"') % 2 == 0
  if is_paired and inside.trim().bytes.last() is not some(',' | ';') { inside } else { none }
}

// Whether the first word is do. or ditto, in any capitals.
pub fn begins_with_ditto(text: Str) -> Bool {
  (_, from_word) = unicode.split_prefix_where(text, char => not unicode.is_letter(char))
  (run, rest) = unicode.split_prefix_where(from_word, is_in_word)
  word = trim_to_letters(run).lower_ascii()
  word == "ditto" or (word == "do" and rest.starts_with("."))
}

// `spelled` is a cell with its ditto marks spelled, here and below.
pub fn is_first_word_ditto(spelled: Str) -> Bool {
  begins_with_ditto(spelled.cut(',').0.cut(';').0)
}

// Whether the surname that follows the given names is a ditto, and not just a word of a note.
pub fn is_last_word_ditto(spelled: Str) -> Bool {
  surname = after_given_names(with_stand_ins(spelled))
  begins_with_ditto(unicode.words(surname).last() else "")
}

// Capitals tell a name from its note, but a ditto's own say nothing. So each gets a stand-in that
// goes on as the word before it does: DITTO in a name, and ditto in a note. Jr. is passed over.
fn with_stand_ins(spelled: Str) -> Text {
  var words = List<Text>(), is_in_name = true
  for word in unicode.words(spelled) {
    written = if begins_with_ditto(word) { stand_in(word, is_in_name) } else { Text(word) }
    if after_junior(word) is none { is_in_name = has_capital(written) }
    words.push(written)
  }

  words.join(" ")
}

expect with_stand_ins("Mary Ann do.").trim() == "Mary Ann DITTO"
expect with_stand_ins("Mary Jones of DO.").trim() == "Mary Jones of ditto"

// A name loses its last full stop, without which do. would be the surname Do.
fn stand_in(ditto: Str, is_in_name: Bool) -> Text {
  word = ditto.lower_ascii().replace("do.", "ditto ")
  if is_in_name { word.upper_ascii() } else { word }
}
