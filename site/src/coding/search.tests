import ./comparison { compare }
import ./helpers { search_for, starter_rules }
import ./rule_book { read_rule_book }

fn coded(index: Str) -> List<CodedEntry> {
  entries_in(index, :surname_first).map(entry => code_entry(entry, starter_rules))
}

fn comparisons(first: Str, second: Str) -> List<Comparison> {
  Method.all.map(
    method => compare(Both { first: Text(first), second: Text(second) }, method, starter_rules)
  )
}

fn name_of(source: Source) -> Text {
  match source {
    :compared(side) => side.name
    :added(_, name) => name
  }
}

fn found(index: Str, first: Str, second: Str, layout: Layout = :surname_first) -> List<Text> {
  search_for(first, index, layout, second: second).hits.map(hit => {
    evidence = hit.evidence.map(it => "{name_of(it.source)} {it.found.codes.join("+")}")
    "{hit.entry.surname}: {evidence.join(", ")}"
  })
}

test "an entry is found by any code of either spelling" {
  expect found("Lofton\nBaker\nLighton\nLadham\nLawton", "Leighton", "Layton") == [
    "Lofton: first LFTN",
    "Lighton: first L235, first LTN+LGTN+LFTN, second LTN",
    "Ladham: second L350",
    "Lawton: second L350, first LTN, second LTN",
  ]
}

test "a blank spelling finds nothing, not even an entry with no surname" {
  expect found("???\nLee", "", "") == []
  expect found("???\nLee", "", "Lea") == ["Lee: second L000, second L"]
}

test "an entry that a method can't code is flagged, and the other method still finds it" {
  long = "Cha".repeat(9)
  expect coded("Lee\n???\n{long}").map(entry => entry.is_unsearchable()) == [false, true, true]
  expect found(long, "Cacacaca", "") == ["{long}: first C222"]
}

test "an entry counts once under a code, though both spellings have it" {
  targets = targets_in(comparisons("Leighton", "Layton"))
  hits = search(coded("Lofton\nLawton\nLawton"), targets)
  expect tallies(:sound_rules, targets, hits) == [
    Tally { code: "LTN", belongs_to: Both { first: true, second: true }, entries: 2 },
    Tally { code: "LGTN", belongs_to: Both { first: true, second: false }, entries: 0 },
    Tally { code: "LFTN", belongs_to: Both { first: true, second: false }, entries: 1 },
  ]
}

test "a Soundex code isn't counted under a rule's code that's spelled the same" {
  own_rules = read_rule_book("LEE = L000").rules
  names = Both { first: Text("Lee"), second: Text("") }
  targets = targets_in(Method.all.map(method => compare(names, method, own_rules)))
  index = entries_in("Lea", :surname_first).map(entry => code_entry(entry, own_rules))
  hits = search(index, targets)
  expect Method.all.flat_map(it => tallies(it, targets, hits)).map(it => "{it.code} {it.entries}")
    == ["L000 1", "L000 0"]
}

test "an added spelling's codes are counted after the pair's, and belong to neither of those" {
  targets = targets_in(comparisons("Byrne", "")) + added_targets(["Burns", "Bruen"], starter_rules)
  expect tallies(:soundex, targets, search(coded("Brown\nByrnes\nBurns\nLee"), targets)) == [
    Tally { code: "B650", belongs_to: Both { first: true, second: false }, entries: 1 },
    Tally { code: "B652", belongs_to: Both { first: false, second: false }, entries: 2 },
  ]
}

test "an entry is led by the earliest spelling that it matches, whichever method that's by" {
  added = added_targets(["Washington", "Viggins", "Wiggins", "Lee", "Lofton"], starter_rules)
  hits = search(coded("Wiggins\nLofton\nLea"), targets_in(comparisons("", "Leighton")) + added)
  expect hits.map(hit => hit.leading_evidence()).map(it => "{name_of(it.source)} {it.method.name}")
    == ["Washington soundex", "second sound_rules", "Lee sound_rules"]
}

fn is_found_as_smith(line: Str, layout: Layout) -> Bool {
  found(line, "Smith", "", layout: layout) is [hit] and hit.ends_with(": first S530, first SMT")
}

test "a Smith is found though a suffix or a square bracket follows the surname" {
  line = each(
    "Smith Jr., John; deed 1851",
    "SMITH SR, JOHN",
    "Smith IV, John",
    "Smith [sic], Jo",
    "Sm[i]th, Ann",
    "[Smith], Mary",
  )
  expect is_found_as_smith(line, :surname_first)
}

test "a Smith is found though a suffix follows the surname in its column" {
  gap = each(", ", "\t")
  expect is_found_as_smith("12{gap}Smith Jr.{gap}John", :second_column)
  expect is_found_as_smith("12{gap}John{gap}Smith Esq.", :third_column)
}

test "a Smith is found though a note follows the name" {
  line = each(
    "John Smith b. 1820",
    "John Smith m. 1850",
    "John Smith married 1850",
    "John Smith et al, deed",
    "John Smith & wife",
    "John Smith IV, 1900",
    "John Smith Jr. m. 1850",
  )
  expect is_found_as_smith(line, :last_word)
}

test "a Smith is found by the last word, where capitals don't set a note apart" {
  line = each("john smith", "John smith", "john Smith", "JOHN SMITH B. 1850", "Mary [Smith]")
  expect is_found_as_smith(line, :last_word)
}

test "a place is taken for the surname, unless a comma comes before it" {
  expect entries_in("John Smith of Boston", :last_word)[0].surname == "Boston"
  expect found("John Smith of Boston", "Smith", "", layout: :last_word) == []
  expect is_found_as_smith("John Smith, of Boston", :last_word)
}

test "a Smith is found past a name in round brackets, and isn't offered for Moore" {
  line = each(
    "Mary (Jones) Smith, 1850",
    "Wm. (Bill) Smith",
    "Mary Smith (Jones)",
    "John Smith (1820-1890) deed",
  )
  expect is_found_as_smith(line, :last_word)
  expect found(line, "Moore", "", layout: :last_word) == []
  expect found(line, "Jones", "Bill", layout: :last_word) == []
}

test "a Smith is found past a maiden name in the columns, where given names come first too" {
  line = each("12, Mary, (Jones) Smith", "12, Mary (Jones, widow), Smith")
  expect is_found_as_smith(line, :third_column)
}
