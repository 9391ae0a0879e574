test "entries keep their line numbers, and blank lines are skipped" {
  expect entries_in("Lee, Ann\r\n\r\n \u{a0}\r\n  Ng, Bo ", :surname_first) == [
    Entry { line: 1, text: "Lee, Ann", surname: "Lee" },
    Entry { line: 4, text: "Ng, Bo", surname: "Ng" },
  ]
}

test "a surname that comes first may have several words, and ends at a mark or a date" {
  expect surname_in("van der Berg, Jan", :surname_first) == "van der Berg"
  expect surname_in("12. O'Neill; Pat", :surname_first) == "O'Neill"
  expect surname_in("Smith, John\t1850", :surname_first) == "Smith"
  expect surname_in(`"Smith, John",1850`, :surname_first) == "Smith"
  expect surname_in("Émery (Emory), Ann", :surname_first) == "Émery"
  expect surname_in("Sm[i]th - 1850", :surname_first) == "Sm[i]th"
  expect surname_in("Smith John 1850", :first_word) == "Smith"
}

test "a surname that comes first loses its suffixes, but never its first word" {
  expect surname_in("Sen, Amartya", :surname_first) == "Sen"
  expect surname_in("Sen Jr., Amartya", :surname_first) == "Sen"
  expect surname_in("van der Berg Jr., Jan", :surname_first) == "van der Berg"
  expect surname_in("Jr., John", :surname_first) == "Jr"
  expect surname_in("[Smith] Sr., Mary", :surname_first) == "Smith"
  expect surname_in("Smith Sr. - [sic], John", :surname_first) == "Smith"
  expect surname_in("Jun Smith, Ann", :surname_first) == "Jun Smith"
  expect surname_in("Ah B, Ann", :surname_first) == "Ah B"
}

test "a surname after given names keeps its particles, and loses its suffix" {
  expect surname_in("Mary Ann Smith, 1850", :last_word) == "Smith"
  expect surname_in("Jan van der Berg 1850", :last_word) == "van der Berg"
  expect surname_in("John Smith Jr. b. 1850", :last_word) == "Smith"
  expect surname_in("Della Smith", :last_word) == "Smith"
  expect surname_in("Amartya Sen", :last_word) == "Sen"
  expect surname_in("Smith", :last_word) == "Smith"
}

test "columns are split at tabs, or else at commas outside quotes" {
  expect surname_in("\tSmith\tJohn", :second_column) == "Smith"
  expect surname_in("Bath, Avon\tJohn\tSmith", :third_column) == "Smith"
  expect surname_in(`"Bath, Avon",John,Smith`, :third_column) == "Smith"
}

test "a given name isn't taken for a surname that's missing" {
  expect surname_in("-----, Mary", :surname_first) == ""
  expect surname_in("-----, Mary\t1850", :surname_first) == ""
  expect surname_in(`", Mary, 1850`, :surname_first) == ""
  expect surname_in("Smith", :second_column) == ""
}

test "every line that isn't blank is an entry" (text: Text, layout: Layout) {
  expect entries_in(text, layout).size
    == text.lines().count(line => not unicode.trim(line).is_empty())
}
