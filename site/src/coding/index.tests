import ./drawn_entries {
  Aside, Gap, GivenNames, MaidenPart, OtherCell, Suffix, Surname, line_in, under_a_jones, written,
}

test "entries keep their line numbers, and blank lines are skipped" {
  expect entries_in("Lee, Ann\r\n\r\n \u{a0}\r\n  Ng, Bo ", :surname_first) == [
    Entry { line: 1, text: "Lee, Ann", surname: "Lee", words: ["Lee"] },
    Entry { line: 4, text: "Ng, Bo", surname: "Ng", words: ["Ng"] },
  ]
}

test "columns are split at tabs, or else at commas outside quotes" {
  expect surname_in("\tSmith\tJohn", :second_column) == "Smith"
  expect surname_in("Bath, Avon\tJohn\tSmith", :third_column) == "Smith"
  expect surname_in(`"Bath, Avon",John,Smith`, :third_column) == "Smith"
}

test "a quote that stands alone opens a cell only if the next one closes it" {
  expect cells_of(`" May 4, 1850",Lee`) == [`" May 4, 1850"`, "Lee"]
  expect cells_of(`" 4, Lee, 6" tall`) == [`" 4, Lee, 6" tall`]
  expect cells_of(`" 4;" 5; 6 "`) == [`" 4`, `" 5`, ` 6 "`]
}

test "marks that share a cell don't run on to a quote in a later one" {
  cell = each(`" "`, `" Eliza "`, `" " 14`, `""`, `" ""`)
  expect cells_of("{cell},Lee,6\" tall") == [cell, "Lee", `6" tall`]
  expect cells_of(`""",Lee`) == [`"""`, "Lee"]
  expect cells_of(`" Mary "Polly,Lee`) == [`" Mary "Polly`, "Lee"]
}

test "a spreadsheet's quoted cells are kept whole, whatever is doubled inside them" {
  cell = each(`"a "" b, c "`, `"a, "" "", b"`, `""" Eliza, b "`, `"a,"`)
  expect cells_of("{cell},Lee,{cell}") == [cell, "Lee", cell]
}

fn words_of(line: Str, layout: Layout) -> Text { entries_in(line, layout)[0].words.join(" ") }

test "an entry's words are those of the first cell or the chosen column, and of no other" {
  line = each("Ann Lee, Bo Ng; Cy Orr, Di Yu", "Ann Lee\tBo Ng\tCy Orr\tDi Yu")
  expect Layout.all.map(layout => words_of(line, layout))
    == ["Ann Lee", "Ann Lee", "Ann Lee", "Bo Ng", "Cy Orr"]
  expect words_of("\tLee", :surname_first) == "" and words_of("Lee", :third_column) == ""
}

test "the surname's cell is taken whole, with its brackets and notes" {
  expect words_of("Mary (Jones, widow) Lee 1850 of Bath, deed", :last_word)
    == "Mary Jones widow Lee of Bath"
  expect words_of("Lee (Lea; (or, Leigh), Li) [sic], Ann", :surname_first)
    == "Lee Lea or Leigh Li sic"
  expect words_of("12, Mary (Jones, widow), Lee Snr, deed", :third_column) == "Lee Snr"
  expect words_of(`"Lee, Ann",deed`, :surname_first) == "Lee Ann"
  expect words_of("Lee, Ann\tdeed", :surname_first) == "Lee Ann"
}

test "a round bracket doesn't take in the other cells if it's left open, or is round them all" {
  expect words_of("Lee (Lea, Ann", :surname_first) == "Lee Lea"
  expect words_of("(12, Lee Snr, Ann)", :second_column) == "Lee Snr"
}

test "a ditto mark doesn't bring the later cells' words into the surname's cell" {
  expect words_of(`" Eliza, witness Jones`, :surname_first) == "Eliza"
  expect words_of(`Mary (Lee, widow) "; witness Jones`, :last_word) == "Mary Lee widow"
  expect words_of(`" Lee, Ann ",deed`, :surname_first) == "Lee"
  expect words_of(`" Lee, Ann",deed`, :surname_first) == "Lee Ann"
  expect words_of("\" Lee, Ann\tdeed", :surname_first) == "Lee Ann"
}

test "every line that isn't blank is an entry" (text: Text, layout: Layout) {
  expect entries_in(text, layout).size
    == text.lines().count(line => not unicode.trim(line).is_empty())
}

test "a surname is found in its column, whatever the other cells hold" (
  first: OtherCell,
  second: OtherCell,
  surname: Surname,
  rest: List<OtherCell>,
  gap: Gap,
) {
  for column, layout in [Layout.surname_first, :second_column, :third_column] {
    var cells: List<Text> = [first.text, second.text]
    cells.insert(column, surname.text)
    cells.append(rest.map(cell => Text(cell.text)))
    expect surname_in(cells.join(gap.text), layout) == surname.text
  }
}

table CellWord | text: Str {
  mark         | `"`
  stopped_mark | `".`
  day          | "14"
  month        | "May"
  nickname     | `"Jack"`
  quoted       | `"Bath, Avon"`
}

// A clerk's cell has any words and ditto marks. The other kind is whole, as it is above.
type DrawnCell = words(List<CellWord>, has_no_break_spaces: Bool) | whole(OtherCell)

fn DrawnCell.text(self) -> Text {
  match self {
    :words(words, has_no_break_spaces) =>
      words.map(word => Text(word.text)).join(if has_no_break_spaces { "\u{a0}" } else { " " })
    :whole(cell) => cell.text
  }
}

test "a line is split into the cells that it was made from, wherever they have ditto marks" (
  drawn: List<DrawnCell>,
  gap: Gap,
) {
  cells = drawn.map(cell => cell.text()) + [Text("Smith")]
  expect cells_of(cells.join(gap.text)).map(cell => Text(cell.trim())) == cells
}

test "an entry is read the same in a spreadsheet's cell as on a line of its own" (
  given: GivenNames,
  surname: Surname?,
  suffixes: List<Suffix>,
  aside: Aside,
) {
  name = "{surname?.text else "-----"}{written(suffixes)}{aside.text}"
  for layout in [Layout.surname_first, :first_word, :last_word] {
    for gap in [Gap.comma, :semicolon] {
      line = line_in(layout, given.text, name, gap)
      expect surname_in("{line}\t1850", layout) == surname_in(line, layout)
      expect surname_in("\"{line}\",1850", layout) == surname_in(line, layout)
    }
  }
}
