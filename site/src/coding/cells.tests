import ./drawn_entries { Gap, OtherCell }

test "a cell is unbroken by what's in closed round brackets, unless that leaves too few cells" {
  cell = cell_at("12 (p. 3, col. 2), Smith", 1)
  expect cell.plain == " col. 2)" and cell.whole() == " Smith"
  swallowed = cell_at("(12, Smith)", 1)
  expect swallowed.unbroken is none and swallowed.whole() == " Smith)"
}

test "a quote that stands alone opens a cell only if the next one closes it" {
  expect cells_of(`" May 4, 1850",Lee`) == [`" May 4, 1850"`, "Lee"]
  expect cells_of(`" 4, Lee, 6" tall`) == [`" 4, Lee, 6" tall`]
  expect cells_of(`" 4;" 5; 6 "`) == [`" 4`, `" 5`, ` 6 "`]
}

test "marks that share a cell don't run on to a quote in a later one" {
  cell = each(`" "`, `" Eliza "`, `" " 14`, `""`, `" ""`)
  expect cells_of("{cell},Lee,6\" tall") == [cell, "Lee", `6" tall`]
  expect cells_of(`""",Lee`) == [`"""`, "Lee"]
  expect cells_of(`" Mary "Polly,Lee`) == [`" Mary "Polly`, "Lee"]
}

test "a spreadsheet's quoted cells are kept whole, whatever is doubled inside them" {
  cell = each(`"a "" b, c "`, `"a, "" "", b"`, `""" Eliza, b "`, `"a,"`)
  expect cells_of("{cell},Lee,{cell}") == [cell, "Lee", cell]
}

table CellWord | text: Str {
  mark         | `"`
  stopped_mark | `".`
  day          | "14"
  month        | "May"
  nickname     | `"Jack"`
  quoted       | `"Bath, Avon"`
}

// A clerk's cell has any words and ditto marks. The other kind is whole, as it is above.
type DrawnCell = words(List<CellWord>, has_no_break_spaces: Bool) | whole(OtherCell)

fn DrawnCell.text(self) -> Text {
  match self {
    :words(words, has_no_break_spaces) =>
      words.map(word => Text(word.text)).join(if has_no_break_spaces { "\u{a0}" } else { " " })
    :whole(cell) => cell.text
  }
}

test "a line is split into the cells that it was made from, wherever they have ditto marks" (
  drawn: List<DrawnCell>,
  gap: Gap,
) {
  cells = drawn.map(cell => cell.text()) + [Text("Smith")]
  expect cells_of(cells.join(gap.text)).map(cell => Text(cell.trim())) == cells
}
