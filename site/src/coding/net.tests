import ./drawn_entries { Gap, GivenNames, line_in }
import ./helpers { Piece, name_from, search_for, trail }
import ./layouts { Layout }

// The lines that are found, and each group as its word, its codes and its lines.
data Shown { found: List<Size>, groups: List<Text> }

fn shown(index: Str, first: Str, second: Str = "", layout: Layout = :last_word) -> Shown {
  outcome = search_for(first, index, layout, second: second)
  groups = outcome.groups.map(group => {
    lines = group.entries.map(entry => "{entry.line}")
    "{group.word} {group.codes.join("+")}: {lines.join(" ")}"
  })

  Shown { found: outcome.hits.map(hit => hit.entry.line), groups }
}

test "a word is caught by either spelling and either method, with just the codes that it shares" {
  index = "Lofton Ng\nLadham Ng\nLawton Ng\nBaker Ng"
  expect shown(index, "Leighton", second: "Layton").groups
    == ["Lofton LFTN: 1", "Ladham L350: 2", "Lawton L350+LTN: 3"]
  expect shown(index, "").groups == []
}

test "a word has one group whatever its capitals, and an entry is in it once" {
  expect shown("Müller Ng\nMÜLLER müller Ng\nMuller Ng", "Miller").groups
    == ["Müller M460+MLR: 1 2", "Muller M460+MLR: 3"]
}

test "an entry that one spelling finds isn't listed for the other" {
  expect shown("Mary Baker", "Moore", second: "Baker") == Shown { found: [1], groups: [] }
}

test "an entry with no surname is listed under its words too" {
  expect shown("(John Smith)", "Smyth").groups == ["Smith S530+SMT: 1"]
}

test "a word is caught though it has too many codes to list" {
  long = "Cha".repeat(9)
  expect shown("{long} of Bath", "Ka".repeat(9)).groups == ["{long} {"K".repeat(9)}: 1"]
}

// Each of these can hide a surname that stands beside it.
table Neighbor | text: Str {
  given        | " Mary "
  particle     | " della "
  place        | " of Boston "
  initials     | " M.D. "
  suffix       | " Snr "
  year         | " 1850 "
  slash        | "/"
  hyphen       | "-"
  round        | "(Jones)"
  round_comma  | " (Jones, widow) "
  square       | " [Jones] "
}

table Writing | text: Str {
  plain       | "Smith"
  lower       | "smith"
  capitals    | "SMYTHE"
  guessed     | "Sm[i]th"
  square      | "[Smith]"
  round       | "(Smith)"
  in_note     | "(see Jones; Smith)"
  nickname    | `"Smith"`
  apostrophe  | "S’mith"
  accented    | "Smi\u{308}th"
}

data Cell { before: List<Neighbor>, smith: Writing, after: List<Neighbor> }

fn text_of_all(neighbors: [Neighbor]) -> Text { neighbors.map(it => Text(it.text)).join("") }

test "a Smith anywhere in the surname's cell is found, or listed with the codes" (
  cell: Cell,
  layout: Layout,
  given: GivenNames?,
  gap: Gap,
) {
  written = text_of_all(cell.before) + cell.smith.text + text_of_all(cell.after)
  result = shown(line_in(layout, given?.text else "", written, gap), "Smyth", layout: layout)

  // Sm[i]th is listed as Smth too, and as Smith unless a (Jones) that touches it is put in as well.
  touches_jones = cell.before.last() == :round or cell.after.first() == :round
  ways = if cell.smith != :guessed { 1 } else if touches_jones { 2 } else { 3 }
  expect result.groups.size == if result.found == [1] { 0 } else { ways }
  expect result.groups.all(group => group.ends_with(" S530+SMT: 1"))
}

table Syllable | text: Str {
  mac          | "Mc"
  letter       | "t"
  vowel        | "e"
  accented     | "lu\u{308}"
  son          | "son"
}

data Doubt { letters: Syllable, is_square: Bool }

// Letters that are certain, and any in brackets that touch them.
data Part { before: Doubt?, certain: Syllable, after: Doubt? }

fn name_with(parts: [Part], write: fn(Doubt) -> Text) -> Text {
  var name = ""
  for part in parts {
    if part.before is some(doubt) { name.add(write(doubt)) }
    name.add(part.certain.text)
    if part.after is some(doubt) { name.add(write(doubt)) }
  }

  name
}

test "a name is found or listed, whether the letters in its brackets are put in or left out" (
  before: List<Neighbor>,
  first: Part,
  rest: List<Part>,
  after: List<Neighbor>,
  layout: Layout,
  given: GivenNames?,
  gap: Gap,
) {
  parts = [first] + rest.first_items(3)
  name =
    name_with(parts, it => if it.is_square { "[{it.letters.text}]" } else { "({it.letters.text})" })

  cell = "{text_of_all(before)} {name} {text_of_all(after)}"
  line = line_in(layout, given?.text else "", cell, gap)
  for spelling in [name_with(parts, it => Text(it.letters.text)), name_with(parts, _ => "")] {
    if letters_of(spelling).size < 2 { continue }
    result = shown(line, spelling, layout: layout)
    expect result.found == [1] or result.groups.any(group => group.starts_with("{spelling} "))
  }
}

test "a word is caught by just the codes that it would share as a surname" (
  word: List<Piece>,
  spelling: List<Piece>,
) {
  (written, typed) = (name_from(word), name_from(spelling))
  codes = Method.all.flat_map(
    method => trail(typed, method).codes.filter(code => trail(written, method).codes.has(code))
  )
  expect shown("{written} Ng", typed).groups
    == if codes.is_empty() or written.size < 2 { [] } else { ["{written} {codes.join("+")}: 1"] }
}

// The claims go by the letters of a word's id, so those have to be the word's own. The exception is
// a phonetic sign that has no capital, which a surname skips and an id spells out as an A.
test "a letter is read the same once its capital is ignored" {
  chars = List.filled_by(0xd800, number => "{Char(number)}")
  expect chars.filter(char => letters_of(unicode.name_key(char)) != letters_of(char)) == ["ẚ"]
}
