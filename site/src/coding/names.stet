// Picks the surname out of the name in a cell, past its given names, suffixes and notes.
import unicode
import ./characters { has_capital, trim_to_letters_or_digits }

// Leaves out a number or a mark before the name, and given names, a date or a note after it.
fn name_in(cell: Str) -> Str {
  first_part = cell.cut(',').0.cut(';').0
  (_, from_name) = unicode.split_prefix_where(first_part, char => not unicode.is_letter(char))
  (name, _) = unicode.split_prefix_where(from_name, char => char is not '(' | '/' | '0'..='9')
  trim_to_letters_or_digits(name)
}

pub fn first_word_of_name(cell: Str) -> Text { unicode.words(name_in(cell)).first() else "" }

const suffixes: List<Text> = ["esq", "ii", "iii", "iv", "jr", "jun", "junr", "sen", "senr", "sr"]

// Reads a cell that has no given names. Its first word always stays, since Sen is a surname too.
pub fn surname_alone(cell: Str) -> Text {
  var words = unicode.words(name_in(cell))
  if words.find_where(word => word.starts_with("[")) is some(aside) { words.truncate(aside) }

  last = words.find_last_where(word => not is_suffix_or_mark(word)) else 0
  joined_without_junior(words.first_items(last + 1))
}

fn is_suffix_or_mark(word: Str) -> Bool { bare(word).is_empty() or suffixes.has(bare(word)) }

fn bare(word: Str) -> Text { trim_to_letters_or_digits(word).lower_ascii() }

// Jr. must never change how an entry is read, so it's left out even where other words follow it.
// As the first word it stays, since there it may be someone's initials.
fn joined_without_junior(words: [Str]) -> Text {
  var name = ""
  for position, word in words {
    if position > 0 and after_junior(word) is some(rest) {
      // A mark such as a colon goes back on the surname, but a word stays apart from it.
      name.add(if trim_to_letters_or_digits(rest).is_empty() { rest } else { " {rest}" })
    } else {
      name.add(" {word}")
    }
  }

  trim_to_letters_or_digits(name)
}

// Returns whatever is written on the end of a Jr., or none if this is another word.
pub fn after_junior(word: Str) -> Str? {
  (_, from_letters) = unicode.split_prefix_where(word, char => not unicode.is_word_char(char))
  (letters, rest) = unicode.split_prefix_where(from_letters, unicode.is_word_char)
  if letters.equals_no_case_ascii("jr") { rest.trim_prefix(".") } else { none }
}

const particles: List<Text> = [
  "da", "de", "del", "della", "den", "der", "di", "du", "la", "le", "mac", "mc", "st", "ten", "ter",
  "van", "von",
]

// "b. 1850" and "d. 1910" have lost their years by now.
const remarks: List<Text> = ["b", "d", "sic"]

// Particles stay with the surname, as in Jan van der Berg, and a suffix such as Jr. is left off.
pub fn after_given_names(cell: Str) -> Text {
  name = without_note(joined_without_junior(unicode.words(name_in(cell))))
  var words = unicode.words(name)
  while words.size > 2 and is_left_off(bare(words[words.size - 1])) { words.pop() }

  var start = max(words.size - 1, 0)
  while start > 1 and is_particle(words[start - 1]) { start -= 1 }
  words[start..].map(word => Text(word)).join(" ")
}

// One capital can't set a note apart, since it may be the given name's, as in "John smith".
fn without_note(name: Str) -> Text {
  var words = unicode.words(name)
  if words.count(has_capital) >= 2 {
    while not has_capital(words[words.size - 1]) { words.pop() }
  }

  trim_to_letters_or_digits(words.map(word => Text(word)).join(" "))
}

fn is_left_off(word: Text) -> Bool { suffixes.has(word) or remarks.has(word) }

// Its other marks count here, since "Mac" in quotes is a nickname.
fn is_particle(word: Str) -> Bool { particles.has(word.trim_suffix(".").lower_ascii()) }

// Sen, Jun, Ii and Iv aren't here, since they're surnames too.
const never_surnames: List<Text> = ["esq", "iii", "jr", "junr", "senr", "sic", "sr"]

// A name that's all in brackets leaves nothing behind, or only what followed it.
pub fn is_missing(surname: Str) -> Bool { surname.is_empty() or never_surnames.has(bare(surname)) }
