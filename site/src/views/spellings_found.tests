import test_tabs { BrowserTab, css, open_tab, wait }
import ./helpers { downloaded, family, lines, netted, searched_for_byrne, summary }

with test_tabs

fn listed(tab: BrowserTab) -> List<Text> { tab.texts(css(".surnames .about")) }

fn marked(tab: BrowserTab) -> List<Text> { tab.texts(css(".surnames .ruled-out strong")) }

const byrnes: List<Text> = [
  "Brown 4 entries B650 BRN",
  "Byrne 1 entry B650 BRN Being searched",
  "Bruen 1 entry B650 BRN",
]

test "each surname is listed once, as it's first written, with its dittos and its codes" {
  tab = searched_for_byrne()
  expect lines(tab) == [1, 2, 3, 4, 5, 6] and listed(tab) == byrnes and netted(tab) == []
  expect tab.is_visible("Rule out Bruen") and not tab.is_visible("Rule out Byrne")
}

test "the largest count comes first, and ties keep the index's order" {
  tab = searched_for_byrne()
  tab.type("Also search for", "O'Byrne, Burns, BYRNE, 12,")
  expect listed(tab) == [
    "Brown 4 entries B650 BRN",
    "O'Byrne 2 entries O165 ABRN Being searched",
    "Byrne 1 entry B650 BRN Being searched",
    "Bruen 1 entry B650 BRN",
    "Burns 1 entry B652 BRNS Being searched",
    "Byrnes 1 entry B652 BRNS",
  ]
}

fn many_surnames(count: Size) -> List<Text> {
  List.filled_by(count, i => "B{"a".repeat(i % 10)}rn{"e".repeat(i / 10)}")
}

test "every surname can be listed, however many there are" {
  surnames = many_surnames(each(24, 25, 100))
  tab = searched_for_byrne(index: surnames.join("\n"))
  expect listed(tab).size == 24
  while tab.is_visible("Show more spellings") { tab.click("Show more spellings") }
  expect listed(tab) == surnames.map(surname => "{surname} 1 entry B650 BRN")
}

test "a ruled-out surname leaves the table and the download, keeps its counts, and can come back" {
  tab = searched_for_byrne()
  before = tab.screen()
  tab.click("Rule out Brown")
  expect lines(tab) == [3, 5] and summary(tab) == "2 of 11 entries found, and 4 more ruled out"
  expect downloaded(tab).map(row => Text(row.cut(',').0)) == ["Line", "3", "5"]
  expect listed(tab) == ["{byrnes[0]} Ruled out"] + byrnes[1..] and marked(tab) == ["Brown"]
  expect tab.texts(css(".look-under li")) == ["B650 6 entries", "BRN 6 entries"]
  expect netted(tab) == ["Byrne 1 entry B650 BRN", "Line 6: Brown (Byrne), Mary"]
  tab.click("Bring back Brown")
  expect tab.screen() == before
}

test "the net keeps what it had under a ruled-out word, and adds no ruled-out entry to that" {
  tab = searched_for_byrne(index: "Brown (Bruen), Ann\nKelly (Brown), Jo\nBruen, Owen")
  kelly: List<Text> = ["Brown 1 entry B650 BRN", "Line 2: Kelly (Brown), Jo"]
  ann: List<Text> = ["Bruen 1 entry B650 BRN", "Line 1: Brown (Bruen), Ann"]
  expect netted(tab) == kelly
  tab.click("Rule out Brown")
  expect netted(tab) == kelly + ann
  tab.click("Rule out Bruen")
  expect netted(tab) == kelly

  // A word isn't ruled out while its ruling waits.
  tab.type("Second spelling", "bruen")
  expect netted(tab) == kelly + ann
}

test "a ruling waits while its surname is searched for, in any field" {
  (field, codes) = each(
    ("Second spelling", "B650 BRN BRVN"),
    ("Also search for", "B650 BRN BRVN"),
    ("First spelling", "B650 BRVN BRN"),
  )
  tab = searched_for_byrne()
  tab.click("Rule out Brown")
  tab.type(field, "brown")
  expect lines(tab) == [1, 2, 3, 4, 5, 6] and summary(tab) == "6 of 11 entries found"
  expect listed(tab)[0] == "Brown 4 entries {codes} Being searched, so its ruling waits"
    and marked(tab) == []
  tab.type(field, "browne")
  expect lines(tab) == [3, 5] and summary(tab) == "2 of 11 entries found, and 4 more ruled out"
}

test "a spelling that's left out by the limits isn't being searched, so it can be ruled out" {
  tab = searched_for_byrne()
  tab.type(
    "Also search for",
    "Adams, Clark, Davis, Evans, Fox, Gray, Hall, Lee, Moore, Owen, Brown",
  )
  tab.click("Rule out Brown")
  expect lines(tab) == [3, 5]
}

test "a ruling that hides nothing is shown last, and can be brought back" {
  tab = searched_for_byrne()
  tab.click("Rule out Brown")
  tab.type("First spelling", "Kelly")
  expect summary(tab) == "1 of 11 entries found"
  expect listed(tab) == ["Kelly 1 entry K400 KL Being searched", "Brown no entries Ruled out"]
  tab.click("Bring back Brown")
  expect listed(tab).size == 1
  tab.type("First spelling", "Byrne")
  expect listed(tab) == byrnes
}

test "a ruling outlasts the index, the layout and the rules" {
  tab = searched_for_byrne()
  tab.click("Rule out Brown")
  tab.click("Clear the index")
  expect listed(tab) == ["Brown no entries Ruled out"]
  tab.type("The index", "Ann BRÖWN\nTom Byrne")
  tab.type("Where the surname is", "last_word")
  tab.click(css(".verdict-sound_rules"))
  tab.type("Rule book", "B = P")
  expect lines(tab) == [2] and marked(tab) == ["BRÖWN"]
  tab.click("Bring back BRÖWN")
  expect lines(tab) == [1, 2]
}

test "with every surname ruled out, the page doesn't say that no entry shares a code" {
  tab = searched_for_byrne()
  tab.type("First spelling", "Bruin")
  for surname in ["Brown", "Byrne", "Bruen"] { tab.click("Rule out {surname}") }
  expect summary(tab) == "0 of 11 entries found, and 6 more ruled out"
  expect netted(tab) == [] and not tab.screen().contains("No entry shares a code")
  tab.type("First spelling", "Zed")
  expect tab.screen().contains("No entry shares a code")
}

test "the rulings are kept by a reload, and by stepping through an entry however quickly" {
  tab = searched_for_byrne()
  tab.type("Also search for", "O'Burn")
  for surname in ["Brown", "O'Byrne"] { tab.click("Rule out {surname}") }
  tab.click("Step through Bruen, line 5")
  expect tab.value("Second spelling") == "Bruen" and marked(tab) == ["Brown", "O'Byrne"]
  wait(1s)
  tab.reload()
  expect lines(tab) == [3, 5] and marked(tab) == ["Brown", "O'Byrne"]
}

test "rulings that are repeated in an address, or have no letters, are listed once or not at all" {
  tab = open_tab("/?ruled_out=Brown&ruled_out=12&ruled_out=&ruled_out=BROWN")
  expect marked(tab) == ["Brown"]
  tab.click("Bring back Brown")
  expect marked(tab) == []
}

test "the keys rule out and bring back, and the focus isn't lost" {
  tab = searched_for_byrne(index: many_surnames(25).join("\n"))
  tab.press_in("Rule out Barn", "enter")
  expect tab.is_focused("Bring back Barn")
  tab.press("space")
  expect tab.is_focused("Rule out Barn")
  tab.press_in("Show more spellings", "enter")
  tab.press("tab")
  expect tab.is_focused("Rule out Baaaarnee")
}

test "on a phone, a long surname fits, and can be ruled out by a tap" {
  long = "Brow{"w".repeat(70)}n"
  tab = searched_for_byrne(index: "{family}\n{long}")
  tab.resize(360, 740)
  tab.tap("Rule out {long}")
  expect marked(tab) == [long] and not tab.overflows_horizontally(css("html"))
}

test "20,000 lines are searched for twelve spellings, and only the top of each list is drawn" {
  set_time_limit(120s)
  others =
    List.filled_by(19_000, i => "K{"{i}".bytes.map(digit => "{Char(digit - '0' + 'l')}").join("")}")
  tab = searched_for_byrne(
    index: (many_surnames(100).flat_map(it => List.filled(10, it)) + others).join("\n")
  )
  tab.type("Second spelling", "Burns")
  tab.paste("Also search for", "O'Byrne, Adams, Davis, Evans, Fox, Gray, Hall, Lee, Moore, Owen")
  tab.click("Rule out Barn")
  expect summary(tab) == "990 of 20,000 entries found, and 10 more ruled out"
  expect listed(tab).size == 24 and lines(tab).size == 25
}

test "the list is short again for a new visitor" {
  tab = searched_for_byrne(index: many_surnames(30).join("\n"))
  expect tab.texts(css(".surnames p")) == ["And 6 more spellings. Show more spellings"]
  tab.click("Show more spellings")
  tab.click("New visitor")
  tab.type("First spelling", "Byrne")
  expect listed(tab).size == 24
}
