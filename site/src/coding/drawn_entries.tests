// The parts that tests draw and write entries from, so that they know what each surname is.
import ./index { entries_in }
import ./layouts { Layout, read_surname, surname_cell }

pub table Surname | text: Str {
  plain           | "Smith"
  capitals        | "SMITH"
  particles       | "van der Berg"
  apostrophe      | "d'Arcy"
  accented        | "Émery"
  barreled        | "Smith-Jones"
  guessed         | "Sm[i]th"
  like_suffix     | "Sen"
}

pub table GivenNames | text: Str {
  one                | "John"
  two                | "Mary Ann"
  short              | "Wm."
  initial            | "John B."
  initials           | "JR"
  like_particle      | "Della"
}

// After two given names, Sen can't be told from the suffix, and is left off.
pub fn is_taken_for_suffix(given: GivenNames, surname: Surname) -> Bool {
  surname == :like_suffix and given.text.has(' ')
}

// These are copied from README.md, and not from the code's list.
pub type SuffixWord = jr | sr | jun | junr | sen | senr | esq | ii | iii | iv
pub type Casing = lower | title | upper
pub data Suffix { word: SuffixWord, casing: Casing, has_stop: Bool }

pub fn written(suffixes: [Suffix]) -> Text {
  suffixes
    .map(suffix => {
      lower = suffix.word.name
      word = match suffix.casing {
        :lower => Text(lower)
        :title => lower.first_bytes(1).upper_ascii() + lower[1..]
        :upper => lower.upper_ascii()
      }

      if suffix.has_stop { " {word}." } else { " {word}" }
    })
    .join("")
}

pub table Aside  | text: Str {
  nothing        | ""
  square         | " [sic]"
  other_spelling | " [or Smyth] Snr"
  no_break_space | "\u{a0}[?] deed"
  round          | " (Jones) deed"
  year           | " - 1850"
}

pub table Gap | text: Str {
  comma       | ", "
  semicolon   | ";"
  tab         | "\t"
}

pub fn line_in(layout: Layout, given: Str, surname: Str, gap: Gap) -> Text {
  cells: List<Text> = match layout {
    :surname_first => [surname, given]
    :first_word => ["{surname} {given}"]
    :last_word => ["{given} {surname}"]
    :second_column => ["12", surname, given]
    :third_column => ["12", given, surname]
  }

  (cells + ["Book C (p. 4)"]).join(gap.text)
}

// Outside brackets, most of these would end a name or a cell.
pub table MaidenPart | text: Str {
  name               | "Jones"
  born               | "née "
  comma              | ", "
  semicolon          | ";"
  slash              | "/"
  year               | " 1820"
  nested             | " (Johns)"
  square             | " [sic]"
  quote              | `"`
}

// Each is one whole cell, as a clerk or a spreadsheet would write it.
pub table OtherCell | text: Str {
  empty             | ""
  word              | "Boston"
  ditto             | `"`
  two_dittos        | `" "`
  three_dittos      | `" " "`
  nickname          | `John "Jack"`
  quoted            | `"Bath, Avon; England"`
  quoted_blank      | `", Avon"`
  quoted_nickname   | `"""Jack"", or John"`
}

// The line's own surname, as if it had no ditto.
pub fn surname_in(line: Str, layout: Layout) -> Text {
  read_surname(surname_cell(line, layout), layout)
}

pub fn under_a_jones(line: Str, layout: Layout) -> Text {
  entries_in("{line_in(layout, "John", "Jones", :comma)}\n{line}", layout)[1].surname
}
