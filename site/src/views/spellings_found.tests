import test_tabs { BrowserTab, css }
import ./helpers { lines, netted, searched_for_byrne }

with test_tabs

fn listed(tab: BrowserTab) -> List<Text> { tab.texts(css(".surnames .about")) }

const byrnes: List<Text> = [
  "Brown 4 entries B650 BRN",
  "Byrne 1 entry B650 BRN",
  "Bruen 1 entry B650 BRN",
]

test "each surname is listed once, as it's first written, with its dittos and its codes" {
  tab = searched_for_byrne()
  expect lines(tab) == [1, 2, 3, 4, 5, 6] and listed(tab) == byrnes and netted(tab) == []
}

test "the largest count comes first, and ties keep the index's order" {
  tab = searched_for_byrne()
  tab.type("Also search for", "O'Byrne, Burns, BYRNE, 12,")
  expect listed(tab) == [
    "Brown 4 entries B650 BRN",
    "O'Byrne 2 entries O165 ABRN",
    "Byrne 1 entry B650 BRN",
    "Bruen 1 entry B650 BRN",
    "Burns 1 entry B652 BRNS",
    "Byrnes 1 entry B652 BRNS",
  ]
}

fn many_surnames(count: Size) -> List<Text> {
  List.filled_by(count, i => "B{"a".repeat(i % 10)}rn{"e".repeat(i / 10)}")
}

test "every surname can be listed, however many there are" {
  surnames = many_surnames(each(24, 25, 100))
  tab = searched_for_byrne(index: surnames.join("\n"))
  expect listed(tab).size == 24
  while tab.is_visible("Show more spellings") { tab.click("Show more spellings") }
  expect listed(tab) == surnames.map(surname => "{surname} 1 entry B650 BRN")
}
