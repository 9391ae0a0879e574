import test_tabs { BrowserTab, css, wait }
import ./helpers {
  family, lines, searched_among_prefixes, searched_for_byrne, short_forms, spellings,
}

with test_tabs

table Button | label: Str        | first: Str | second: Str {
  visitor    | "New visitor"     | ""         | ""
  pair       | "Schmidt & Smith" | "Schmidt"  | "Smith"
}

fn searched_without_browns() -> BrowserTab {
  tab = searched_for_byrne()
  tab.type("Also search for", "Burns")
  tab.click("Rule out Brown")
  tab
}

test "a new visitor or a pair clears the added spellings and the rulings, and Back undoes that" {
  set_time_limit(120s)
  button = each(Button.all)
  tab = searched_without_browns()
  expect lines(tab) == [3, 5, 8, 11]
  wait(1s)
  tab.reload()
  expect lines(tab) == [3, 5, 8, 11]
  tab.click(button.label)
  expect spellings(tab) == (button.first, button.second, "") and tab.count(css(".surnames")) == 0
  expect tab.value("The index") == family
  tab.back()
  expect spellings(tab) == ("Byrne", "", "Burns") and lines(tab) == [3, 5, 8, 11]
}

test "by the keys too, one Back restores what was only just done, even after a second press" {
  set_time_limit(120s)
  button = each(Button.all)
  tab = searched_without_browns()
  for typed in 0..10 { tab.type("Also search for", "Burns {typed}") }
  tab.click("Rule out Bruen")
  tab.press_in(button.label, "enter")
  wait(1s)
  tab.press("enter")
  expect spellings(tab) == (button.first, button.second, "") and tab.count(css(".surnames")) == 0
  tab.back()
  expect spellings(tab) == ("Byrne", "", "Burns 9") and lines(tab) == [3, 8, 11]
}

test "the pair that's already shown still clears what was added to it" {
  tab = searched_for_byrne()
  tab.click("Schmidt & Smith")
  tab.type("Also search for", "Byrne")
  tab.click("Rule out Brown")
  tab.click("Schmidt & Smith")
  expect spellings(tab) == ("Schmidt", "Smith", "") and tab.count(css(".surnames")) == 0
  tab.back()
  expect lines(tab) == [3, 5]
}

test "a new visitor keeps the rules and the method" {
  tab = searched_for_byrne()
  tab.click(css(".verdict-sound_rules"))
  tab.type("Rule book", "B = P")
  tab.click("New visitor")
  expect tab.value("Rule book") == "B = P"
}

test "a new visitor is asked for a spelling, until one with letters is typed in any field" {
  field = each("First spelling", "Second spelling", "Also search for")
  asking: List<Text> = ["Type a spelling above, and the index is searched for it."]
  tab = searched_among_prefixes("O'Brien")
  tab.click("New visitor")
  expect short_forms(tab) == [] and tab.texts(css(".no-hits")) == asking
  expect not tab.screen().contains("No entry shares a code")
  tab.type(field, " 12 ")
  expect tab.texts(css(".no-hits")) == asking
  tab.type(field, "Zed")
  expect tab.has_text(css(".no-hits"), "No entry shares a code")
}
