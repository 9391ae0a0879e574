import test_tabs { BrowserTab, css, open_tab, wait }
import ./helpers { downloaded, lines, netted, searched_for, summary }

with test_tabs

test "each code says how many of the sample's entries are under it" {
  tab = open_tab("/")
  expect summary(tab) == "8 of 50 entries found"
  expect tab.texts(css(".by-soundex li")) == ["L235 3 entries", "L350 4 entries"]
  expect tab.texts(css(".by-sound_rules li"))
    == ["LTN 5 entries", "LGTN 2 entries", "LFTN 3 entries"]
  expect tab.texts(css(".look-under .shared")) == ["LTN"]
  expect tab.texts(css(".look-under .side-first .code")) == ["L235", "LGTN", "LFTN"]
  expect tab.texts(css(".look-under .side-second .code")) == ["L350"]
}

test "a pasted index is searched in the layout that's chosen, and both are kept" {
  tab = open_tab("/")
  tab.type("The index", "Ann Lawton\n\nLayton Baker\nJo Lofton")
  expect summary(tab) == "0 of 3 entries found"
  tab.type("Where the surname is", "last_word")
  tab.reload()
  expect summary(tab) == "2 of 3 entries found"
  expect tab.texts(css(".preview")) == ["The first surname is read as “Lawton”."]
}

test "entries with a suffix or a square bracket are found by the surname, and shown whole" {
  index = [
    "Smith Jr., John; deed 1851", "SMITH SR, JOHN", "Smith IV, John", "Smith [sic], Jo",
    "Sm[i]th, Ann", "[Smith], Mary",
  ]
  tab = open_tab("/?first=Smith&second=")
  tab.click("Clear the index")
  tab.paste("The index", index.join("\n"))
  expect summary(tab) == "6 of 6 entries found"
  expect tab.texts(css(".preview")) == ["The first surname is read as “Smith”."]
  expect tab.texts(css("tbody .entry")) == index.map(line => Text(line))
  expect tab.texts(css("tbody .shares.side-first")) == index.map(_ => Text("S530 SMT"))
  expect tab.texts(css("tbody .found-by")) == index.map(_ => Text("Both methods"))
}

test "the search follows the rules as they're edited" {
  tab = open_tab("/?first=Bach&second=&method=sound_rules")
  tab.type("The index", "Pach")
  expect summary(tab) == "0 of 1 entry found"
  tab.type("Rule book", "P = B")
  expect summary(tab) == "1 of 1 entry found"
}

test "entries that couldn't be searched are listed, and not just dropped" {
  tab = open_tab("/")
  expect tab.count(css(".unsearchable")) == 0
  tab.type("The index", "Layton\n-----, Mary\n\n{"Cha".repeat(9)}\nИванов")
  expect summary(tab) == "1 of 4 entries found"
  tab.click("Check 3 entries by eye, which couldn't be fully searched")
  expect tab.texts(css(".unsearchable li")) == [
    "Line 2: -----, Mary (no surname in the letters A to Z)",
    "Line 4: {"Cha".repeat(9)} (too many codes, so only Soundex was used)",
    "Line 5: Иванов (no surname in the letters A to Z)",
  ]
}

test "an entry that's silent under the rules is set aside, and Soundex still finds it" {
  tab = open_tab("/?first=Ault&second=&method=sound_rules")
  tab.type("Rule book", "-AULT = silent")
  tab.type("The index", "Ault, Ann")
  expect tab.texts(css("tbody .shares.side-first")) == ["A430"]
  tab.click("Check 1 entry by eye, which couldn't be fully searched")
  expect tab.texts(css(".unsearchable li"))
    == ["Line 1: Ault, Ann (silent under the rules, so only Soundex was used)"]
}

test "entries to check by eye are counted once there are too many to list" {
  (count, last) =
    each((100, "Line 100: ? (no surname in the letters A to Z)"), (103, "And 3 more."))
  tab = open_tab("/")
  tab.click("Clear the index")
  tab.paste("The index", "?\n".repeat(count))
  tab.click("Check {count} entries by eye, which couldn't be fully searched")
  expect tab.texts(css(".unsearchable li")).last() == last
}

test "a spelling that has too many codes says that it wasn't searched" {
  tab = open_tab("/?first={"Cha".repeat(9)}")
  expect tab.has_text(css(".by-sound_rules"), "isn't searched by these rules")
  expect tab.texts(css(".by-sound_rules li")) == ["LTN 5 entries"]
}

test "clearing the index can be undone, and the sample can be had again" {
  tab = open_tab("/")
  tab.type("The index", "Lawton")
  tab.click("Clear the index")
  expect summary(tab) == "Paste an index, and it's searched for every code."
  tab.click("Undo")
  expect summary(tab) == "1 of 1 entry found"
  tab.click("Clear the index")
  tab.click("Use the sample")
  expect summary(tab) == "8 of 50 entries found"
}

test "an index can be opened from a file, and is searched though it can't be saved" {
  tab = open_tab("/")
  tab.set_storage_full(true)
  tab.add_file("deeds.csv", "text/csv", "Lawton,Ann\rBaker,Bo".bytes)
  tab.type(css(".pasted input[type=file]"), "deeds.csv")
  wait(1s)
  expect summary(tab) == "1 of 2 entries found"
}

test "clearing the index or opening another keeps the layout" {
  tab = open_tab("/")
  tab.type("Where the surname is", "last_word")
  tab.click("Clear the index")
  tab.add_file("deeds.txt", "text/plain", "Ann Lawton\nLayton Baker\nJo Lofton".bytes)
  tab.type(css(".pasted input[type=file]"), "deeds.txt")
  wait(1s)
  expect tab.texts(css("tbody .entry")) == ["Ann Lawton", "Jo Lofton"]
}

test "an index that's pasted under the sample is still said to have made-up entries" {
  tab = open_tab("/")
  tab.paste("The index", "Layton, Ruth")
  expect summary(tab) == "9 of 51 entries found"
  expect tab.has_text(css(".pasted"), "50 made-up entries")
}

test "the warning counts the sample's entries, wherever they stand among real ones" {
  tab = open_tab("/")
  expect tab.is_visible("This sample is made up. Clear it, and paste your own.")
  sample = tab.value("The index").lines().map(line => Text(line))
  (before, after) = (each("", "Lee, Ann\n  "), each(" ", "\nLee, Ann"))
  for (from, to) in [(0, 0), (0, 1), (49, 50), (10, 30), (0, 50)] {
    tab.type("The index", "")
    tab.paste("The index", "{before}{sample[from..to].join("\n")}{after}")
    count = (to - from).with_noun("made-up entry", "made-up entries")
    expect tab.texts(css(".pasted .danger")).join("")
      == if from == to { "" } else { "This index still has {count} from the sample." }
  }
}

test "an entry to check by eye can be seen though a hundred come before it" {
  tab = open_tab("/")
  tab.type("The index", "")
  tab.paste("The index", "?\n".repeat(100) + "-----, Mary")
  tab.click(css(".unsearchable summary"))
  tab.click("Show more")
  expect tab.has_text(css(".unsearchable"), "Line 101: -----, Mary")
}

test "each entry to check by eye can be listed, however many there are" {
  count = each(1, 100, 101, 200, 1001)
  tab = open_tab("/")
  tab.type("The index", "")
  tab.paste("The index", "?\nLee\n".repeat(count))
  tab.click(css(".unsearchable summary"))
  while tab.is_visible("Show more") { tab.click("Show more") }
  expect tab.texts(css(".unsearchable li"))
    == List.filled_by(count, i => "Line {2 * i + 1}: ? (no surname in the letters A to Z)")
}

test "an entry whose surname is misread is listed to check by eye, but isn't counted as found" {
  tab = searched_for("Smyth", :last_word, [
    "John Smith of Boston",
    "Mary Della Smith",
    "JOHN SMITH M. 1850",
    "John Smith (1820-1890) Oak Hill Cemetery",
    "Ann Smith",
    "Tom Jones, witness Smith",
  ])
  expect summary(tab) == "1 of 6 entries found"
  expect tab.texts(css("tbody .line")) == ["5"]
  expect tab.texts(css(".look-under li")) == ["S530 1 entry", "SMT 1 entry"]
  expect netted(tab) == [
    "Smith 4 entries S530 SMT",
    "Line 1: John Smith of Boston",
    "Line 2: Mary Della Smith",
    "Line 3: JOHN SMITH M. 1850",
    "Line 4: John Smith (1820-1890) Oak Hill Cemetery",
  ]
  tab.click("Download this list")
  expect tab.downloads()[0].text().lines()[1..].map(line => Text(line.cut(',').0)) == ["5"]
}

test "an entry is listed under each word that shares a code, apart from Jr and initials" {
  tab = searched_for("Moore", :last_word, [
    "Mary Baker",
    "Mary Moore of Boston",
    "Mary Moore",
    "John M. Smith Jr.",
  ])
  expect tab.texts(css("tbody .line")) == ["3"]
  expect netted(tab) == [
    "Mary 2 entries M600 MR",
    "Line 1: Mary Baker",
    "Line 2: Mary Moore of Boston",
    "Moore 1 entry M600 MR",
    "Line 2: Mary Moore of Boston",
  ]
  for spelling in ["Jury", "May"] {
    tab.type("First spelling", spelling)
    expect summary(tab) == "0 of 4 entries found" and tab.count(css(".net")) == 0
    expect tab.has_text(css(".no-hits"), "No entry shares a code")
  }
}

test "while entries are listed to check by eye, the page doesn't say that none shares a code" {
  tab = searched_for("Smyth", :surname_first, [
    "(Jones) Smith, Mary",
    "Smith or Smyth, John",
    "Baker, Smith",
  ])
  expect summary(tab) == "0 of 3 entries found"
  expect not tab.screen().contains("No entry shares a code")
  expect netted(tab) == [
    "Smith 2 entries S530 SMT",
    "Line 1: (Jones) Smith, Mary",
    "Line 2: Smith or Smyth, John",
    "Smyth 1 entry S530 SMT",
    "Line 2: Smith or Smyth, John",
  ]
}

test "groups start closed, and open and close one by one, by the mouse or the keys" {
  tab = searched_for("Moore", :last_word, ["Mary Baker", "Tom Moore of Boston"])
  expect tab.count(css(".net li")) == 0 and tab.count(css(".net details[open]")) == 0
  tab.click("Moore 1 entry M600 MR")
  expect tab.texts(css(".net li")) == ["Line 2: Tom Moore of Boston"]
  tab.press_in("Mary 1 entry M600 MR", "enter")
  tab.click("Moore 1 entry M600 MR")
  expect tab.texts(css(".net li")) == ["Line 1: Mary Baker"]
}

test "the groups follow the second spelling and the rules too" {
  tab = searched_for("", :last_word, ["Ann Pach of Bath"])
  tab.type("Second spelling", "Bach")
  expect netted(tab) == []
  tab.click(css(".verdict-sound_rules"))
  tab.type("Rule book", "P = B")
  expect netted(tab) == ["Pach 1 entry BACH", "Line 1: Ann Pach of Bath"]
}

test "each entry in a group can be listed whole, however many there are" {
  set_time_limit(120s)
  count = each(100, 101, 401)
  entry = "Mary Baker, {"a long note ".repeat(20)}ends here"
  tab = searched_for("Moore", :last_word, List.filled(count, entry))
  tab.click("Mary {count} entries M600 MR")
  while tab.is_visible("Show more") { tab.click("Show more") }
  expect tab.texts(css(".net li")) == List.filled_by(count, i => "Line {i + 1}: {entry}")
}

test "a group stays as long as it was made, though it's closed and opened again" {
  tab = searched_for("Moore", :last_word, List.filled(201, Text("Mary Baker")))
  tab.click("Mary 201 entries M600 MR")
  tab.click("Show more")
  for _ in 0..2 { tab.press_in("Mary 201 entries M600 MR", "enter") }
  expect tab.count(css(".net li")) == 200
    and tab.texts(css(".net details p")) == ["And 1 more. Show more"]
}

test "each group can be listed, however many there are" {
  words = List.filled_by(each(100, 101, 201), i => "M{"a".repeat(i % 20)}r{"e".repeat(i / 20 + 1)}")
  tab = searched_for("Moore", :last_word, words.map(word => "{word} Baker"))
  expect tab.texts(css(".net > p"))[1..].join("") == match words.size {
    100 => ""
    101 => "And 1 more word. Show more words"
    else => "And 101 more words. Show more words"
  }

  while tab.is_visible("Show more words") { tab.click("Show more words") }
  expect tab.texts(css(".net summary")) == words.map(word => "{word} 1 entry M600 MR")
}

test "in 20,000 lines, the Marys don't bury a Moore, and aren't drawn at each keystroke" {
  set_time_limit(120s)
  index = List.filled(19_999, Text("Mary Baker")) + [Text("Tom Moore of Boston")]
  tab = searched_for("", :last_word, index)
  for typed in ["M", "Mo", "Moo", "Moor", "Moore"] { tab.type("First spelling", typed) }
  expect tab.count(css(".net li")) == 0
  tab.click("Moore 1 entry M600 MR")
  expect tab.texts(css(".net summary, .net li"))
    == ["Mary 19,999 entries M600 MR", "Moore 1 entry M600 MR", "Line 20000: Tom Moore of Boston"]
}

test "on a phone, a group fits though its word and its codes are long" {
  long = "Cha".repeat(4) + "a".repeat(60)
  tab = searched_for("Cha".repeat(4), :last_word, ["{long} Baker"])
  tab.resize(360, 740)
  expect netted(tab).size == 2
  expect not tab.overflows_horizontally(css("html"))
  expect tab.bounding_boxes(css(".net .code")).all(box => box.height < 30.0)
}

// Opens the list of entries that are set aside, and gives their line numbers.
fn set_aside(tab: BrowserTab) -> List<Text> {
  if tab.count(css(".unsearchable")) > 0 { tab.click(css(".unsearchable summary")) }
  tab.texts(css(".unsearchable li")).map(item => Text(item.cut(':').0))
}

test "a family that's written with dittos is found under the surname above it" {
  tab = searched_for("Smyth", :surname_first, [
    `", Tom`,
    "Smith, John",
    `", Mary`,
    "",
    "do., Ann",
    `" Eliza`,
    "Do, Minh",
    "Ditto, Lan",
  ])
  expect summary(tab) == "4 of 7 entries found"
  expect tab.texts(css("tbody .line")) == ["2", "3", "5", "6"]
  expect tab.texts(css("tbody .entry")) == ["Smith, John", `", Mary`, "do., Ann", `" Eliza`]
  expect set_aside(tab) == ["Line 1"]
  tab.type("First spelling", "Doe")
  expect tab.texts(css("tbody .line")) == ["7", "8"]
  expect netted(tab) == []
}

test "a dash or an empty quoted cell isn't a ditto, and a ditto under one is set aside" {
  tab = searched_for("Smyth", :surname_first, [
    "Smith, John",
    `"",Sam`,
    "Smith, Ann",
    "-----, Eliza",
    `", Tom`,
  ])
  expect tab.texts(css("tbody .line")) == ["1", "3"]
  expect set_aside(tab) == ["Line 2", "Line 4", "Line 5"]
}

test "a ditto after given names is found, and a nickname's quotes aren't dittos" {
  tab = searched_for("Smyth", :last_word, [
    "John Smith",
    "Mary ”",
    "John do. Jr.",
    `Robert "Bob" Jones`,
  ])
  expect tab.texts(css("tbody .line")) == ["1", "2", "3"]
  expect netted(tab) == [] and set_aside(tab) == []
}

// Work that grew with the square of the words would run far past a test's time limit.
test "an index that has lost its line ends doesn't freeze the page" {
  syllables: List<Text> = ["ba", "ke", "li", "no", "pu", "ra", "te", "vi", "fo", "du"]
  words = List.filled_by(30_000, i => "{i}".bytes.map(digit => syllables[digit - '0']).join(""))
  tab = searched_for("Smyth", :last_word, ["Smith {words.join(" ")}"])
  expect tab.texts(css(".net summary")) == ["Smith 1 entry S530 SMT"]
}

test "an entry with letters in brackets is listed for the name with them, and without them" {
  index: List<Text> = [
    "Johns(t)on, Al", "Johns[t]on, Bo", "Thom(p)son, Cy", "M(a)cDonald, Di", "Smith[sic], Ed",
  ]
  tab = searched_for("Johnson", :surname_first, index)
  expect summary(tab) == "0 of 5 entries found" and tab.count(css(".no-hits")) == 0
  expect netted(tab)
    == ["Johnson 2 entries J525 JNSN YNSN", "Line 1: Johns(t)on, Al", "Line 2: Johns[t]on, Bo"]

  for (spelling, in_table, words, line) in [
    ("Johnston", "2", "Johnston", 1),
    ("Thompson", "", "Thompson Thomson", 3),
    ("McDonald", "", "MacDonald McDonald", 4),
    ("Smith", "", "Smith", 5),
  ] {
    tab.type("First spelling", spelling)
    expect tab.texts(css("tbody .line")).join(" ") == in_table
    expect tab.texts(css(".net summary strong")).join(" ") == words
    expect netted(tab).filter(text => text.starts_with("Line"))
      == words.words().list().map(_ => "Line {line}: {index[line - 1]}")
  }
}

const bracketed: List<Text> = ["Al Johns(t)on", "Mary(Jones)Smith", "Ann [Smith]", "Bo Smit[h]"]

test "letters in brackets are tried after given names too" {
  tab = searched_for("Johnston", :last_word, bracketed)
  expect summary(tab) == "0 of 4 entries found"
  expect netted(tab)[1..] == ["Line 1: Al Johns(t)on"]
}

test "a surname is shown and downloaded with both of its brackets, or with neither" {
  tab = searched_for("Smith", :last_word, bracketed)
  expect tab.texts(css("tbody .line")) == ["2", "3", "4"]
  expect tab.texts(css("tbody a")) == ["Smith", "Smith", "Smit[h]"]
  expect downloaded(tab)[1..].map(row => Text(row.cut_last(',').1 else ""))
    == ["Smith", "Smith", "Smit[h]"]
}

test "a ditto mark beside other text doesn't shift the columns after it" {
  tab = searched_for("Smith", :second_column, [
    "May 3, Jones, Al, farmer, Boston",
    `" 14, Smith, Bo, ", Salem`,
    `" 15, Smith, Cy, miller, Salem`,
    `" May 16, 1850",Smith,Di`,
    `"May 17, 1850 ",Smith,Ed`,
    `", Avon",Smith,Flo`,
  ])
  expect tab.texts(css("tbody .line")) == ["2", "3", "4", "5", "6"] and set_aside(tab) == []
  tab.type("First spelling", "Salem")
  expect summary(tab) == "0 of 6 entries found"
}

test "a ditto mark beside a given name doesn't shift the third column" {
  tab = searched_for("Smith", :third_column, [`2, " Jane, Smith, ", Salem`])
  expect summary(tab) == "1 of 1 entry found"
}

test "ditto marks in two cells aren't taken for quotes round both" {
  tab = searched_for("Smith", :surname_first, [
    "Smith, Al, 3 May 1850",
    `" Mary, 14 May "`,
    `" Tom, 2 June 1851`,
    `"Jones, Bo",1852`,
    `" Smith, Cy ",1853`,
  ])
  expect tab.texts(css("tbody .line")) == ["1", "2", "3"]
  expect netted(tab) == ["Smith 1 entry S530 SMT", `Line 5: " Smith, Cy ",1853`]
  tab.type("First spelling", "Mary")
  expect summary(tab) == "0 of 5 entries found"
  tab.type("First spelling", "Jones")
  expect tab.texts(css("tbody .line")) == ["4", "5"]
}

test "a comma in round brackets shifts the second column, but not the third or the net's cell" {
  tab = searched_for("Smith", :second_column, ["12 (p. 3, col. 2), Smith, Al", "13, Smith, Bo"])
  expect lines(tab) == [2]
  expect netted(tab) == ["Smith 1 entry S530 SMT", "Line 1: 12 (p. 3, col. 2), Smith, Al"]
  tab.type("Where the surname is", "third_column")
  tab.type("The index", "12 (p. 3, col. 2), Al, Smith\n13, Bo, Smith")
  expect lines(tab) == [1, 2] and netted(tab) == []
}

test "a ditto takes a surname with its brackets, but isn't in the net with the entry above" {
  tab = searched_for("Smith", :surname_first, ["Smit[h], Al", `", Bo`, "Johns(t)on, Cy", "do., Di"])
  expect lines(tab) == [1, 2] and tab.texts(css("tbody a")) == ["Smit[h]", "Smit[h]"]
  tab.type("First spelling", "Johns")
  expect lines(tab) == [3, 4]
  tab.type("First spelling", "Johnston")
  expect lines(tab) == [] and netted(tab)[1..] == ["Line 3: Johns(t)on, Cy"]
}

test "a list of entries to check by eye doubles at each press, and counts the rest" {
  set_time_limit(120s)
  (line, list, counted) =
    each(("?", ".unsearchable", "li:last-child"), ("Mary Baker", ".net details", "p"))
  tab = searched_for("Moore", :last_word, List.filled(450, Text(line)))
  tab.click(css("{list} summary"))
  for rest in [350, 250, 50] {
    expect tab.texts(css("{list} {counted}")).join("").starts_with("And {rest} more.")
    tab.click("Show more")
  }

  expect tab.texts(css("{list} li")).map(item => Text(item.cut(':').0))
    == List.filled_by(450, i => "Line {i + 1}")
  expect not tab.is_visible("Show more")
}
