import test_tabs { open_tab, wait }

test "Undo is withdrawn once another tab has saved, so that it can't erase that work"
    with test_tabs {
  (field, button) = each(("Rule book", "Restore starter rules"), ("The index", "Clear the index"))
  (one, other) = (open_tab("/?method=sound_rules"), open_tab("/?method=sound_rules"))
  one.type(field, "B = P")
  one.click(button)
  wait(1s)
  expect one.is_visible("Undo")
  other.type(field, "V = F")
  wait(1s)
  expect not one.is_visible("Undo")
  expect one.value(field) == "V = F"
}
