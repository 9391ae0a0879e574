import ./drawn_entries {
  Aside, Gap, GivenNames, MaidenPart, OtherCell, Suffix, Surname, line_in, under_a_jones, written,
}

test "entries keep their line numbers, and blank lines are skipped" {
  expect entries_in("Lee, Ann\r\n\r\n \u{a0}\r\n  Ng, Bo ", :surname_first) == [
    Entry { line: 1, text: "Lee, Ann", surname: "Lee", words: ["Lee"] },
    Entry { line: 4, text: "Ng, Bo", surname: "Ng", words: ["Ng"] },
  ]
}

test "a bracket gets its partner back if that's right beside the surname, or else is left out" {
  expect surname_in("(Van) Dyke, Al", :surname_first) == "(Van) Dyke"
  expect surname_in("Smith[sic] Jr., Al", :surname_first) == "Smith[sic]"
  expect surname_in("Mary [[S]mit[h]]", :last_word) == "[S]mit[h]"
  expect surname_in("Smit[h?], Al", :surname_first) == "Smith"
  expect surname_in("Mü[ller, Al", :surname_first) == "Müller"
}

test "columns are split at tabs, or else at commas outside quotes" {
  expect surname_in("\tSmith\tJohn", :second_column) == "Smith"
  expect surname_in("Bath, Avon\tJohn\tSmith", :third_column) == "Smith"
  expect surname_in(`"Bath, Avon",John,Smith`, :third_column) == "Smith"
}

test "ditto marks aren't taken for the quotes round a cell" {
  expect surname_in(`", Smith, ", Boston`, :second_column) == "Smith"
  expect surname_in(`", ", Smith, Boston`, :third_column) == "Smith"
  expect surname_in(`", ", Mary, Boston`, :second_column) == ""
}

test "a quote that stands alone opens a cell only if the next one closes it" {
  expect cells_of(`" May 4, 1850",Lee`) == [`" May 4, 1850"`, "Lee"]
  expect cells_of(`" 4, Lee, 6" tall`) == [`" 4, Lee, 6" tall`]
  expect cells_of(`" 4;" 5; 6 "`) == [`" 4`, `" 5`, ` 6 "`]
}

test "marks that share a cell don't run on to a quote in a later one" {
  cell = each(`" "`, `" Eliza "`, `" " 14`, `""`, `" ""`)
  expect cells_of("{cell},Lee,6\" tall") == [cell, "Lee", `6" tall`]
  expect cells_of(`""",Lee`) == [`"""`, "Lee"]
  expect cells_of(`" Mary "Polly,Lee`) == [`" Mary "Polly`, "Lee"]
}

test "a spreadsheet's quoted cells are kept whole, whatever is doubled inside them" {
  cell = each(`"a "" b, c "`, `"a, "" "", b"`, `""" Eliza, b "`, `"a,"`)
  expect cells_of("{cell},Lee,{cell}") == [cell, "Lee", cell]
}

fn words_of(line: Str, layout: Layout) -> Text { entries_in(line, layout)[0].words.join(" ") }

test "an entry's words are those of the first cell or the chosen column, and of no other" {
  line = each("Ann Lee, Bo Ng; Cy Orr, Di Yu", "Ann Lee\tBo Ng\tCy Orr\tDi Yu")
  expect Layout.all.map(layout => words_of(line, layout))
    == ["Ann Lee", "Ann Lee", "Ann Lee", "Bo Ng", "Cy Orr"]
  expect words_of("\tLee", :surname_first) == "" and words_of("Lee", :third_column) == ""
}

test "the surname's cell is taken whole, with its brackets and notes" {
  expect words_of("Mary (Jones, widow) Lee 1850 of Bath, deed", :last_word)
    == "Mary Jones widow Lee of Bath"
  expect words_of("Lee (Lea; (or, Leigh), Li) [sic], Ann", :surname_first)
    == "Lee Lea or Leigh Li sic"
  expect words_of("12, Mary (Jones, widow), Lee Snr, deed", :third_column) == "Lee Snr"
  expect words_of(`"Lee, Ann",deed`, :surname_first) == "Lee Ann"
  expect words_of("Lee, Ann\tdeed", :surname_first) == "Lee Ann"
}

test "a round bracket doesn't take in the other cells if it's left open, or is round them all" {
  expect words_of("Lee (Lea, Ann", :surname_first) == "Lee Lea"
  expect words_of("(12, Lee Snr, Ann)", :second_column) == "Lee Snr"
}

test "every line that isn't blank is an entry" (text: Text, layout: Layout) {
  expect entries_in(text, layout).size
    == text.lines().count(line => not unicode.trim(line).is_empty())
}

test "a surname is found in its column, whatever the other cells hold" (
  first: OtherCell,
  second: OtherCell,
  surname: Surname,
  rest: List<OtherCell>,
  gap: Gap,
) {
  for column, layout in [Layout.surname_first, :second_column, :third_column] {
    var cells: List<Text> = [first.text, second.text]
    cells.insert(column, surname.text)
    cells.append(rest.map(cell => Text(cell.text)))
    expect surname_in(cells.join(gap.text), layout) == surname.text
  }
}

table CellWord | text: Str {
  mark         | `"`
  stopped_mark | `".`
  day          | "14"
  month        | "May"
  nickname     | `"Jack"`
  quoted       | `"Bath, Avon"`
}

// A clerk's cell has any words and ditto marks. The other kind is whole, as it is above.
type DrawnCell = words(List<CellWord>, has_no_break_spaces: Bool) | whole(OtherCell)

fn DrawnCell.text(self) -> Text {
  match self {
    :words(words, has_no_break_spaces) =>
      words.map(word => Text(word.text)).join(if has_no_break_spaces { "\u{a0}" } else { " " })
    :whole(cell) => cell.text
  }
}

test "a line is split into the cells that it was made from, wherever they have ditto marks" (
  drawn: List<DrawnCell>,
  gap: Gap,
) {
  cells = drawn.map(cell => cell.text()) + [Text("Smith")]
  expect cells_of(cells.join(gap.text)).map(cell => Text(cell.trim())) == cells
}

test "an entry is read the same in a spreadsheet's cell as on a line of its own" (
  given: GivenNames,
  surname: Surname?,
  suffixes: List<Suffix>,
  aside: Aside,
) {
  name = "{surname?.text else "-----"}{written(suffixes)}{aside.text}"
  for layout in [Layout.surname_first, :first_word, :last_word] {
    for gap in [Gap.comma, :semicolon] {
      line = line_in(layout, given.text, name, gap)
      expect surname_in("{line}\t1850", layout) == surname_in(line, layout)
      expect surname_in("\"{line}\",1850", layout) == surname_in(line, layout)
    }
  }
}

table Scrap | text: Str {
  capital   | "S"
  small     | "mith"
  particle  | "van"
  space     | " "
  doubt     | "?"
  slash     | "/"
  year      | "1850"
  suffix    | " Jr."
  stray     | "]"
  unclosed  | "["
}

type Brackets = bare | round | square

fn Brackets.around(self, text: Str) -> Text {
  match self {
    :bare => text
    :round => "({text})"
    :square => "[{text}]"
  }
}

fn has_whole_pairs(text: Str, opening: u8, closing: u8) -> Bool {
  var depth = 0
  for byte in text.bytes {
    if byte == opening { depth += 1 }
    if byte == closing { depth -= 1 }
    if depth < 0 { return false }
  }

  depth == 0
}

test "each bracket in a surname has its partner, wherever the line has brackets" (
  runs: List<(Brackets, List<Scrap>)>,
  outer: Brackets,
  gap: Gap,
) {
  name = runs.map(((it, scraps)) => it.around(scraps.map(scrap => Text(scrap.text)).join("")))
  for layout in Layout.all {
    surname = surname_in(line_in(layout, "Mary", outer.around(name.join("")), gap), layout)
    expect has_whole_pairs(surname, '(', ')') and has_whole_pairs(surname, '[', ']')
  }
}

test "square brackets round some of a surname's letters stay, and round all of them they go" {
  (from, to) = (each(0..5), each(1..=5))
  if from >= to { return }

  letters = "Smith"
  name = "{letters[..from]}[{letters[from..to]}]{letters[to..]}"
  for layout in Layout.all {
    expect surname_in(line_in(layout, "Mary", name, :comma), layout)
      == if to - from == 5 { Text(letters) } else { name }
  }
}

table Ditto | text: Str {
  straight  | `"`
  opening   | "“"
  closing   | "”"
  short     | "do."
  title     | "Do."
  capitals  | "DO."
  word      | "ditto"
  stopped   | "DiTTo."
  square    | "[do.]"
}

table Missing | text: Str {
  dashes      | "-----"
  long_dash   | "—"
  quoted      | `""`
}

type Row =
  | named(GivenNames, Surname)
  | dittoed(GivenNames, Ditto, has_junior: Bool, Aside)
  | missing(Missing)
  | blank

// A spreadsheet may put quotes round each cell that it saves, and then doubles those inside it.
fn saved_as_csv(line: Str) -> Text {
  line.split('\t').list().map(cell => "\"{cell.replace(`"`, `""`)}\"").join(",")
}

test "each ditto has the surname of the entry above it, and every other entry has its own" (
  rows: List<Row>,
  layout: Layout,
  gap: Gap,
  is_saved_as_csv: Bool,
) {
  var lines = List<Text>(), surnames = List<Text>()
  for row in rows {
    line = match row {
      :named(given, surname) => line_in(layout, given.text, surname.text, gap)
      :dittoed(given, ditto, has_junior, aside) => {
        // In "John Smith", the last word with a capital is the surname, even in square brackets.
        after = if layout == :last_word and aside == :other_spelling { "" } else { aside.text }
        line_in(
          layout,
          given.text,
          "{ditto.text}{if has_junior { " Jr." } else { "" }}{after}",
          gap,
        )
      }
      :missing(mark) => line_in(layout, "", mark.text, gap)
      :blank => {
        lines.push(" ")
        continue
      }
    }

    lines.push(if is_saved_as_csv and gap == :tab { saved_as_csv(line) } else { line })
    surnames.push(match row {
      :dittoed(_, _, _, _) => surnames.last() else ""
      :missing(_) => ""
      else => surname_in(lines[lines.size - 1], layout)
    })
  }

  expect entries_in(lines.join("\n"), layout).map(entry => entry.surname) == surnames
}

test "a ditto counts as the first word of its cell, whatever is round it" {
  line = each(
    `"`,
    `",Mary`,
    `".; Mary`,
    `12. ", Mary`,
    "12. do., Ann",
    "do.Ann",
    "(ditto), Ann",
    `" " "`,
    `" Eliza "Lizzie"`,
    `" Eliza, ", 1850`,
    `" Lee, Ann ",1850`,
    `" Eliza, "Bath, Avon"`,
    "” Eliza ”",
    "„ Eliza",
    `"""",Mary`,
    `"do., Ann",1850`,
    "\", Mary\t1850",
    "\"\u{a0}Eliza",
  )
  expect under_a_jones(line, each(Layout.surname_first, Layout.first_word)) == "Jones"
}

test "an entry whose first word isn't a ditto is read as it's written" {
  line = each(
    "Do, Minh",
    "Do Minh",
    "D.O., Minh",
    "Dittomer, Al",
    "Orlando., Al",
    "Lee do., Ann",
    `Lee, "`,
    "-----, do.",
    "—, Ann",
    `"",Sam`,
    `" ",Sam`,
    "“”, Sam",
    `"Lee",Ann`,
    `" Lee",Ann`,
    `" Lee ",Ann`,
    `" Lee, Ann",1850`,
    `"Lee, Ann ",1850`,
    "“ Lee ”, Ann",
    `", Avon",Lee`,
    `"Bo" Lee`,
    "\t\"",
  )
  layout = each(Layout.surname_first, Layout.first_word)
  expect under_a_jones(line, layout) == surname_in(line, layout)
}

test "after given names, a ditto counts as the last word of the name" {
  line = each(
    `"`,
    `" " "`,
    "do. do.",
    `" " m. 1850`,
    "Mary Ann do.",
    "mary ann DO.",
    `Mary Ann ", 1850`,
    `Mary Ann " m. 1850`,
    `Mary Ann do. of do.`,
    `John " Sr.`,
    "Mary Ann jr. do.",
    `Mary (Lea, widow) "`,
    "Mary(Lea)do.",
    `Mary " (Lea)`,
    `Robert "Bob" "`,
    "Mary do./Lea",
    "Mary do.1850",
    `"Mary """,1850`,
  )
  expect under_a_jones(line, :last_word) == "Jones"
}

test "a ditto for a given name, or in a note, doesn't replace the surname after given names" {
  line = each(
    `" Lee`,
    "do. Lee",
    `Ann " Lee`,
    "Ann Lee of do.",
    `Ann Lee b. "`,
    "Ann Lee (do.)",
    `Ann Lee, "`,
    `Ann Lee 1850 "`,
    `"Ann Lee ",1850`,
    `Ann Lee "(Nan)"`,
    `"Ann Lee (?)"`,
  )
  expect under_a_jones(line, :last_word) == "Lee"
  expect under_a_jones("Minh Do", :last_word) == "Do"
}

test "a ditto counts only in the surname's column, where a maiden name doesn't hide it" {
  expect under_a_jones(`", Lee, "`, :second_column) == "Lee"
  expect under_a_jones(`", do., Lee`, :third_column) == "Lee"
  expect under_a_jones("12, Mary, (do.) Lee", :third_column) == "Lee"
  line = each(`", ", "`, `12, Mary, (Lea) "`, `12, Mary (Lea, widow), "`, "12, Mary, (do.)")
  expect under_a_jones(line, :third_column) == "Jones"
}

test "a ditto mark doesn't bring the later cells' words into the surname's cell" {
  expect words_of(`" Eliza, witness Jones`, :surname_first) == "Eliza"
  expect words_of(`Mary (Lee, widow) "; witness Jones`, :last_word) == "Mary Lee widow"
  expect words_of(`" Lee, Ann ",deed`, :surname_first) == "Lee"
  expect words_of(`" Lee, Ann",deed`, :surname_first) == "Lee Ann"
  expect words_of("\" Lee, Ann\tdeed", :surname_first) == "Lee Ann"
}

test "an entry with no ditto for its surname is read the same whatever is above it" (
  given: GivenNames,
  maiden: List<MaidenPart>,
  surname: Surname,
  suffixes: List<Suffix>,
  aside: Aside,
  rest: List<OtherCell>,
  gap: Gap,
) {
  with_maiden = "{given.text} ({maiden.map(part => Text(part.text)).join("")})"
  name = "{surname.text}{written(suffixes)}{aside.text}"
  others = rest.map(cell => "{gap.text}{cell.text}").join("")
  for layout in Layout.all {
    plain = line_in(layout, with_maiden, name, gap) + others
    for line in [plain, saved_as_csv(plain)] {
      expect under_a_jones(line, layout) == surname_in(line, layout)
    }
  }
}
