import test_tabs { BrowserTab, css, open_tab, wait }

with test_tabs

// A text that people work on, and the button that replaces it.
table Work | field: Str  | button: Str             | section: Str {
  rules    | "Rule book" | "Restore starter rules" | ".editor"
  index    | "The index" | "Clear the index"       | ".pasted"
}

test "Undo is withdrawn once another tab has saved, so that it can't erase that work" {
  work = each(Work.all)
  (one, other) = (open_tab("/?method=sound_rules"), open_tab("/?method=sound_rules"))
  one.type(work.field, "B = P")
  one.click(work.button)
  wait(1s)
  expect one.is_visible("Undo")
  other.type(work.field, "V = F")
  wait(1s)
  expect not one.is_visible("Undo")
  expect one.value(work.field) == "V = F"
}

test "what was typed before an Undo can be had back" {
  work = each(Work.all)
  tab = open_tab("/?method=sound_rules")
  tab.type(work.field, "B = P")
  tab.click(work.button)
  tab.type(work.field, "V = F")
  tab.click("Undo")
  expect tab.value(work.field) == "B = P"
  tab.click("Redo")
  tab.reload()
  expect tab.value(work.field) == "V = F"
}

test "the society's rules can still be had back long after they were replaced" {
  tab = open_tab("/?method=sound_rules")
  tab.type("Rule book", "B = P")
  tab.click("Restore starter rules")
  wait(10m)
  tab.click("Undo")
  expect tab.value("Rule book") == "B = P"
}

test "the index's Undo and Redo bring back its layout with its text" {
  tab = open_tab("/")
  tab.type("The index", "Ann Lawton")
  tab.type("Where the surname is", "last_word")
  tab.click("Clear the index")
  tab.type("Where the surname is", "first_word")
  tab.click("Undo")
  expect (tab.value("The index"), tab.value("Where the surname is")) == ("Ann Lawton", "last_word")
  tab.click("Redo")
  expect (tab.value("The index"), tab.value("Where the surname is")) == ("", "first_word")
}

test "the index's Undo runs out" {
  tab = open_tab("/")
  tab.click("Clear the index")
  wait(15s)
  expect tab.is_visible("Undo")
  wait(10s)
  expect not tab.is_visible("Undo")
}

// An offer is the button on a notice, such as Undo.
type Press = button | open_file | newest_offer | oldest_offer

fn press(tab: BrowserTab, work: Work, pressed: Press) {
  match pressed {
    :button => tab.click(work.button)
    :open_file => tab.type(css("{work.section} input[type=file]"), "other.txt")
    :newest_offer => tab.click(css(".toast:first-child button:not([aria-label=Dismiss])"))
    :oldest_offer => tab.click(css(".toast:last-child button:not([aria-label=Dismiss])"))
  }
}

test "whatever was pressed before, a press that replaces someone's typing offers it back" {
  set_time_limit(120s)
  (work, earlier) = (each(Work.all), each(Press.all))
  tab = open_tab("/?first=&second=&method=sound_rules")
  tab.add_file("other.txt", "text/plain", "V = F".bytes)
  for later in Press.all {
    tab.reload()
    for number, pressed in [Press.button, earlier, later] {
      tab.type(work.field, "T = {number}")
      press(tab, work, pressed)
    }

    expect tab.value(work.field) != "T = 2"
    press(tab, work, :newest_offer)
    expect (later, tab.value(work.field)) == (later, "T = 2")
  }
}
