import ./drawn_entries {
  Aside, Gap, GivenNames, MaidenPart, OtherCell, Suffix, Surname, is_taken_for_suffix, line_in,
  surname_in, written,
}

test "a surname in a column may be all in round brackets" {
  expect surname_in("12, (Smith), John", :second_column) == "Smith"
  expect surname_in("12, John, (Smith)", :third_column) == "Smith"
  expect surname_in("12, John, (Smith) Jr.", :third_column) == "Smith"
}

test "words in round brackets count neither as given names nor as capitals" {
  expect surname_in("Mary (Jones) smith", :last_word) == "smith"
  expect surname_in("(Mrs.) Mary smith", :last_word) == "smith"
  expect surname_in("(Bill) Smith Jr.", :last_word) == "Smith"
  expect surname_in("(John Smith), 1850", :last_word) == ""
  expect surname_in("(John Smith) Jr., 1850", :last_word) == ""
}

test "columns are split at tabs, or else at commas outside quotes" {
  expect surname_in("\tSmith\tJohn", :second_column) == "Smith"
  expect surname_in("Bath, Avon\tJohn\tSmith", :third_column) == "Smith"
  expect surname_in(`"Bath, Avon",John,Smith`, :third_column) == "Smith"
}

test "a surname is found in its column, whatever the other cells hold" (
  first: OtherCell,
  second: OtherCell,
  surname: Surname,
  rest: List<OtherCell>,
  gap: Gap,
) {
  for column, layout in [Layout.surname_first, :second_column, :third_column] {
    var cells: List<Text> = [first.text, second.text]
    cells.insert(column, surname.text)
    cells.append(rest.map(cell => Text(cell.text)))
    expect surname_in(cells.join(gap.text), layout) == surname.text
  }
}

test "an entry is read the same in a spreadsheet's cell as on a line of its own" (
  given: GivenNames,
  surname: Surname?,
  suffixes: List<Suffix>,
  aside: Aside,
) {
  name = "{surname?.text else "-----"}{written(suffixes)}{aside.text}"
  for layout in [Layout.surname_first, :first_word, :last_word] {
    for gap in [Gap.comma, :semicolon] {
      line = line_in(layout, given.text, name, gap)
      expect surname_in("{line}\t1850", layout) == surname_in(line, layout)
      expect surname_in("\"{line}\",1850", layout) == surname_in(line, layout)
    }
  }
}

test "a maiden name in round brackets never loses the surname after it" (
  given: GivenNames,
  maiden: List<MaidenPart>,
  surname: Surname,
  suffixes: List<Suffix>,
  gap: Gap,
) {
  bracket = "({maiden.map(part => Text(part.text)).join("")})"
  name = "{surname.text}{written(suffixes)}"
  for layout in [Layout.last_word, :third_column] {
    if layout == :last_word and is_taken_for_suffix(given, surname) { continue }

    for space in [" ", ""] {
      with_given = line_in(layout, "{given.text}{space}{bracket}", name, gap)
      with_surname = line_in(layout, given.text, "{bracket}{space}{name}", gap)
      expect surname_in(with_given, layout) == surname.text
      expect surname_in(with_surname, layout) == surname.text
    }
  }
}

test "a third column that has no surname outside its brackets is read from the plain cell" {
  expect surname_in("12 (p. 3, col. 2), Al, (Smith)", :third_column) == "Al"
  expect surname_in("(12, Al, (Jones) Smith, deed)", :third_column) == "(Jones) Smith"
}
