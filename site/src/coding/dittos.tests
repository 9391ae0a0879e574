import ./drawn_entries {
  Aside, Gap, GivenNames, MaidenPart, OtherCell, Suffix, Surname, line_in, surname_in,
  under_a_jones, written,
}
import ./index { entries_in }
import ./layouts { Layout }

test "ditto marks aren't taken for the quotes round a cell" {
  expect surname_in(`", Smith, ", Boston`, :second_column) == "Smith"
  expect surname_in(`", ", Smith, Boston`, :third_column) == "Smith"
  expect surname_in(`", ", Mary, Boston`, :second_column) == ""
}

table Ditto | text: Str {
  straight  | `"`
  opening   | "“"
  closing   | "”"
  short     | "do."
  title     | "Do."
  capitals  | "DO."
  word      | "ditto"
  stopped   | "DiTTo."
  square    | "[do.]"
}

table Missing | text: Str {
  dashes      | "-----"
  long_dash   | "—"
  quoted      | `""`
}

type Row =
  | named(GivenNames, Surname)
  | dittoed(GivenNames, Ditto, has_junior: Bool, Aside)
  | missing(Missing)
  | blank

// A spreadsheet may put quotes round each cell that it saves, and then doubles those inside it.
fn saved_as_csv(line: Str) -> Text {
  line.split('\t').list().map(cell => "\"{cell.replace(`"`, `""`)}\"").join(",")
}

test "each ditto has the surname of the entry above it, and every other entry has its own" (
  rows: List<Row>,
  layout: Layout,
  gap: Gap,
  is_saved_as_csv: Bool,
) {
  var lines = List<Text>(), surnames = List<Text>()
  for row in rows {
    line = match row {
      :named(given, surname) => line_in(layout, given.text, surname.text, gap)
      :dittoed(given, ditto, has_junior, aside) => {
        // In "John Smith", the last word with a capital is the surname, even in square brackets.
        after = if layout == :last_word and aside == :other_spelling { "" } else { aside.text }
        line_in(
          layout,
          given.text,
          "{ditto.text}{if has_junior { " Jr." } else { "" }}{after}",
          gap,
        )
      }
      :missing(mark) => line_in(layout, "", mark.text, gap)
      :blank => {
        lines.push(" ")
        continue
      }
    }

    lines.push(if is_saved_as_csv and gap == :tab { saved_as_csv(line) } else { line })
    surnames.push(match row {
      :dittoed(_, _, _, _) => surnames.last() else ""
      :missing(_) => ""
      else => surname_in(lines[lines.size - 1], layout)
    })
  }

  expect entries_in(lines.join("\n"), layout).map(entry => entry.surname) == surnames
}

test "a ditto counts as the first word of its cell, whatever is round it" {
  line = each(
    `"`,
    `",Mary`,
    `".; Mary`,
    `12. ", Mary`,
    "12. do., Ann",
    "do.Ann",
    "(ditto), Ann",
    `" " "`,
    `" Eliza "Lizzie"`,
    `" Eliza, ", 1850`,
    `" Lee, Ann ",1850`,
    `" Eliza, "Bath, Avon"`,
    "” Eliza ”",
    "„ Eliza",
    `"""",Mary`,
    `"do., Ann",1850`,
    "\", Mary\t1850",
    "\"\u{a0}Eliza",
  )
  expect under_a_jones(line, each(Layout.surname_first, Layout.first_word)) == "Jones"
}

test "an entry whose first word isn't a ditto is read as it's written" {
  line = each(
    "Do, Minh",
    "Do Minh",
    "D.O., Minh",
    "Dittomer, Al",
    "Orlando., Al",
    "Lee do., Ann",
    `Lee, "`,
    "-----, do.",
    "—, Ann",
    `"",Sam`,
    `" ",Sam`,
    "“”, Sam",
    `"Lee",Ann`,
    `" Lee",Ann`,
    `" Lee ",Ann`,
    `" Lee, Ann",1850`,
    `"Lee, Ann ",1850`,
    "“ Lee ”, Ann",
    `", Avon",Lee`,
    `"Bo" Lee`,
    "\t\"",
  )
  layout = each(Layout.surname_first, Layout.first_word)
  expect under_a_jones(line, layout) == surname_in(line, layout)
}

test "after given names, a ditto counts as the last word of the name" {
  line = each(
    `"`,
    `" " "`,
    "do. do.",
    `" " m. 1850`,
    "Mary Ann do.",
    "mary ann DO.",
    `Mary Ann ", 1850`,
    `Mary Ann " m. 1850`,
    `Mary Ann do. of do.`,
    `John " Sr.`,
    "Mary Ann jr. do.",
    `Mary (Lea, widow) "`,
    "Mary(Lea)do.",
    `Mary " (Lea)`,
    `Robert "Bob" "`,
    "Mary do./Lea",
    "Mary do.1850",
    `"Mary """,1850`,
  )
  expect under_a_jones(line, :last_word) == "Jones"
}

test "a ditto for a given name, or in a note, doesn't replace the surname after given names" {
  line = each(
    `" Lee`,
    "do. Lee",
    `Ann " Lee`,
    "Ann Lee of do.",
    `Ann Lee b. "`,
    "Ann Lee (do.)",
    `Ann Lee, "`,
    `Ann Lee 1850 "`,
    `"Ann Lee ",1850`,
    `Ann Lee "(Nan)"`,
    `"Ann Lee (?)"`,
  )
  expect under_a_jones(line, :last_word) == "Lee"
  expect under_a_jones("Minh Do", :last_word) == "Do"
}

test "a ditto counts only in the surname's column, where a maiden name doesn't hide it" {
  expect under_a_jones(`", Lee, "`, :second_column) == "Lee"
  expect under_a_jones(`", do., Lee`, :third_column) == "Lee"
  expect under_a_jones("12, Mary, (do.) Lee", :third_column) == "Lee"
  line = each(`", ", "`, `12, Mary, (Lea) "`, `12, Mary (Lea, widow), "`, "12, Mary, (do.)")
  expect under_a_jones(line, :third_column) == "Jones"
}

test "an entry with no ditto for its surname is read the same whatever is above it" (
  given: GivenNames,
  maiden: List<MaidenPart>,
  surname: Surname,
  suffixes: List<Suffix>,
  aside: Aside,
  rest: List<OtherCell>,
  gap: Gap,
) {
  with_maiden = "{given.text} ({maiden.map(part => Text(part.text)).join("")})"
  name = "{surname.text}{written(suffixes)}{aside.text}"
  others = rest.map(cell => "{gap.text}{cell.text}").join("")
  for layout in Layout.all {
    plain = line_in(layout, with_maiden, name, gap) + others
    for line in [plain, saved_as_csv(plain)] {
      expect under_a_jones(line, layout) == surname_in(line, layout)
    }
  }
}
