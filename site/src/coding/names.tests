import ./drawn_entries {
  Aside, Gap, GivenNames, Suffix, Surname, is_taken_for_suffix, line_in, surname_in, under_a_jones,
  written,
}
import ./layouts { Layout }
import ./letters { letters_of, text_of }

test "a surname that comes first may have several words, and ends at a mark or a date" {
  expect surname_in("van der Berg, Jan", :surname_first) == "van der Berg"
  expect surname_in("12. O'Neill; Pat", :surname_first) == "O'Neill"
  expect surname_in("Smith, John\t1850", :surname_first) == "Smith"
  expect surname_in(`"Smith, John",1850`, :surname_first) == "Smith"
  expect surname_in("Émery (Emory), Ann", :surname_first) == "Émery"
  expect surname_in("Sm[i]th - 1850", :surname_first) == "Sm[i]th"
  expect surname_in("Smith John 1850", :first_word) == "Smith"
}

test "a surname that comes first loses its suffixes, but never its first word" {
  expect surname_in("Sen, Amartya", :surname_first) == "Sen"
  expect surname_in("Sen Jr., Amartya", :surname_first) == "Sen"
  expect surname_in("van der Berg Jr., Jan", :surname_first) == "van der Berg"
  expect surname_in("Jr., John", :surname_first) == "Jr"
  expect surname_in("[Smith] Sr., Mary", :surname_first) == "Smith"
  expect surname_in("Smith Sr. - [sic], John", :surname_first) == "Smith"
  expect surname_in("Jun Smith, Ann", :surname_first) == "Jun Smith"
  expect surname_in("Ah B, Ann", :surname_first) == "Ah B"
}

test "a surname after given names keeps its particles, and loses its suffix" {
  expect surname_in("Mary Ann Smith, 1850", :last_word) == "Smith"
  expect surname_in("Jan van der Berg 1850", :last_word) == "van der Berg"
  expect surname_in("John Smith Jr. b. 1850", :last_word) == "Smith"
  expect surname_in("Della Smith", :last_word) == "Smith"
  expect surname_in("Amartya Sen", :last_word) == "Sen"
  expect surname_in("Smith", :last_word) == "Smith"
}

test "each particle stays with the surname" {
  for particle in "da de del della den der di du la le Mac Mc St. ten ter van Von".words() {
    expect surname_in("Anna {particle} Cruz", :last_word) == "{particle} Cruz"
  }
}

test "a birth or a death is left off though it's in capitals" {
  expect surname_in("JOHN SMITH {each("B.", "D.")} 1850", :last_word) == "SMITH"
}

test "a name ends at a slash, a digit or a round bracket" {
  name = "Smith{each("/Smyth", "2 Smyth", "(Smyth")}"
  for layout in Layout.all {
    expect surname_in(line_in(layout, "John", name, :comma), layout) == "Smith"
  }
}

test "a note begins after the last word with a capital, if two words have one" {
  expect surname_in("John Smith Sr.: deed", :last_word) == "Smith"
  expect surname_in("Émile Écuyer m. 1850", :last_word) == "Écuyer"
  expect surname_in("john Henry Smith m. 1850", :last_word) == "Smith"
  expect surname_in("Jan van der berg", :last_word) == "van der berg"
  expect surname_in("John smith m. 1850", :last_word) == "m"
  expect surname_in("Mary Ann smith", :last_word) == "Ann"
}

test "the capital in Jr. doesn't move where a note begins" {
  expect surname_in("John smith Jr.", :last_word) == "smith"
  expect surname_in("John smith Jr. m. 1850", :last_word) == "m"
  expect surname_in("Mary Ann smith Jr.", :last_word) == "Ann"
}

test "Jr. is passed over though a mark or other words follow it" {
  expect surname_in("Smith Jr. John 1850", :surname_first) == "Smith John"
  expect surname_in("John van der Berg Jr.) b.", :last_word) == "van der Berg"
  expect surname_in("Mary Ann Sen Jr.) b.", :last_word)
    == surname_in("Mary Ann Sen) b.", :last_word)
  expect surname_in("Della van der Berg jr&a", :last_word) == "van der Berg"
  expect surname_in("John Smith Jr.m. 1850", :last_word) == "Smith"
  expect surname_in("John Smith [Jr.]", :last_word) == "Smith"
  expect surname_in("----- Smith Jr.", :last_word) == "Smith"
}

test "a round bracket that's never closed ends the name" {
  expect surname_in("John Smith (see Jones", :last_word) == "Smith"
  expect surname_in("John Smith (see Mary (Polly) Jones", :last_word) == "Smith"
  expect surname_in("John Smith (see\tMary) Jones", :last_word) == "Smith"
  expect surname_in("1) Mary (Jones) Smith", :last_word) == "Smith"
  expect surname_in("12, Mary (Jones, Smith", :third_column) == "Smith"
}

test "a suffix isn't taken for the surname because of the marks round either" {
  expect surname_in("12, John, (Smith) Sr.", :third_column) == "Smith"
  expect surname_in("12, John, (Smith) [sic]", :third_column) == "Smith"
  expect surname_in("John Smith [Sr.]", :last_word) == "Smith"
  expect surname_in("JOHN SMITH SR.: B. 1850", :last_word) == "SMITH"
  expect surname_in("John Smith [sic] Sr.", :last_word) == "Smith"
}

test "an entry whose surname could only be read as a suffix has none" {
  expect surname_in("(John Smith) Sr.", :last_word) == ""
  expect surname_in("----- Smith Sr.", :last_word) == ""
}

test "the first word is taken as it stands, whatever follows it" {
  expect surname_in("Smith Jr. John", :first_word) == "Smith"
  expect surname_in("(Jones) Smith Mary", :first_word) == "Jones"
}

test "a semicolon ends a name in a spreadsheet's cell too" {
  expect surname_in("Smith; John\t1850", :surname_first) == "Smith"
  expect surname_in("John Smith; Deed Book 4\t1850", :last_word) == "Smith"
  expect surname_in(`"John Smith; Deed Book 4",1850`, :last_word) == "Smith"
}

test "a given name isn't taken for a surname that's missing" {
  expect surname_in("-----, Mary", :surname_first) == ""
  expect surname_in("-----, Mary\t1850", :surname_first) == ""
  expect surname_in(`", Mary, 1850`, :surname_first) == ""
  expect surname_in("Smith", :second_column) == ""
}

test "a surname that stands alone is found, whatever suffixes and asides follow it" (
  given: GivenNames,
  surname: Surname,
  suffixes: List<Suffix>,
  aside: Aside,
  gap: Gap,
) {
  cell = "{surname.text}{written(suffixes)}{aside.text}"
  for layout in [Layout.surname_first, :second_column, :third_column] {
    expect surname_in(line_in(layout, given.text, cell, gap), layout) == surname.text
  }
}

// A note is any words with no capital, so its words are drawn a letter at a time.
type NoteLetter = Ascii where 'a' <= it <= 'z' or it == '&' or it == '.'

fn note_from(words: [List<NoteLetter>]) -> Text {
  var note = ""
  for word in words {
    note.push(' ')
    for letter in word { note.push(letter) }
  }

  note
}

test "a surname after given names is found, whatever suffixes and note follow it" (
  given: GivenNames,
  surname: Surname,
  suffixes: List<Suffix>,
  note: List<List<NoteLetter>>,
  gap: Gap,
) {
  if is_taken_for_suffix(given, surname) { return }

  for year in ["", " 1850 Deed"] {
    name = "{surname.text}{written(suffixes)}{note_from(note)}{year}"
    expect surname_in(line_in(:last_word, given.text, name, gap), :last_word) == surname.text
  }
}

// These may hide the surname, but Jr. still mustn't make a difference.
table Clutter | text: Str {
  word        | " married"
  capital     | " Boston"
  born        | " b."
  suffix      | " Esq."
  particle    | " van"
  year        | " 1850"
  dash        | " -"
  colon       | ": "
  comma       | ", "
  square      | " [sic]"
  round       | " (Jones)"
  opening     | " ("
  closing     | ") "
  ditto       | " do."
  ditto_mark  | " ” "
}

// Both methods read only a surname's letters, so those settle which spellings find the entry.
fn letters_read(line: Str, layout: Layout) -> Text {
  text_of(letters_of(under_a_jones(line, layout)))
}

test "Jr. after the surname never changes which spellings find an entry" (
  given: GivenNames,
  surname: Surname,
  clutter: List<Clutter>,
  gap: Gap,
) {
  after = clutter.map(it => Text(it.text)).join("")
  for layout in Layout.all {
    for names in [Text(given.text), given.text.lower_ascii()] {
      for name in [Text(surname.text), surname.text.lower_ascii()] {
        expect letters_read(line_in(layout, names, "{name} Jr.{after}", gap), layout)
          == letters_read(line_in(layout, names, "{name}{after}", gap), layout)
      }
    }
  }
}

table Marks | before: Str | after: Str {
  bare      | ""          | ""
  square    | "["         | "]"
  doubted   | ""          | "?"
  colon     | ""          | ":"
  after_sic | "[sic] "    | ""
}

test "a surname is found, whatever marks are round its suffix" (
  given: GivenNames,
  surname: Surname,
  suffix: Suffix,
  marks: Marks,
  gap: Gap,
) {
  marked = "{marks.before}{written([suffix]).trim()}{marks.after}"
  for layout in [Layout.surname_first, :last_word, :second_column, :third_column] {
    if layout == :last_word and is_taken_for_suffix(given, surname) { continue }
    expect surname_in(line_in(layout, given.text, "{surname.text} {marked}", gap), layout)
      == surname.text
  }

  // These are surnames too, so the brackets before them are taken for a maiden name.
  if suffix.word is :sen | :jun | :ii | :iv { return }
  for layout in [Layout.surname_first, :second_column, :third_column] {
    expect surname_in(line_in(layout, given.text, "({surname.text}) {marked}", gap), layout)
      == surname.text
  }
}
