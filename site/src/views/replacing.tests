import test_tabs { open_tab, wait }

with test_tabs

// A text that people work on, and the button that replaces it.
table Work | field: Str  | button: Str {
  rules    | "Rule book" | "Restore starter rules"
  index    | "The index" | "Clear the index"
}

test "Undo is withdrawn once another tab has saved, so that it can't erase that work" {
  work = each(Work.rules, Work.index)
  (one, other) = (open_tab("/?method=sound_rules"), open_tab("/?method=sound_rules"))
  one.type(work.field, "B = P")
  one.click(work.button)
  wait(1s)
  expect one.is_visible("Undo")
  other.type(work.field, "V = F")
  wait(1s)
  expect not one.is_visible("Undo")
  expect one.value(work.field) == "V = F"
}

test "what was typed before an Undo can be had back" {
  work = each(Work.rules, Work.index)
  tab = open_tab("/?method=sound_rules")
  tab.type(work.field, "B = P")
  tab.click(work.button)
  tab.type(work.field, "V = F")
  tab.click("Undo")
  expect tab.value(work.field) == "B = P"
  tab.click("Redo")
  tab.reload()
  expect tab.value(work.field) == "V = F"
}

test "the society's rules can still be had back long after they were replaced" {
  tab = open_tab("/?method=sound_rules")
  tab.type("Rule book", "B = P")
  tab.click("Restore starter rules")
  wait(10m)
  tab.click("Undo")
  expect tab.value("Rule book") == "B = P"
}
