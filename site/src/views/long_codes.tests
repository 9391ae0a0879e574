import test_tabs { css, open_tab }

with test_tabs

test "a long list of codes says how many more there are, and shows each without scrolling" {
  list = each(".by-sound_rules", ".note.side-first")
  tab = open_tab("/?first={"Cha".repeat(6)}&second=&method=sound_rules")
  expect tab.count(css("{list} .code")) == 20
  expect tab.texts(css("{list} .small")) == ["Show 44 more codes"]
  tab.press_in(css("{list} .small"), "enter")
  (frame, codes) = (tab.bounding_box(css(list)), tab.bounding_boxes(css("{list} .code")))
  expect codes.size == 64 and codes.all(code => code.y + code.height <= frame.y + frame.height)
  tab.press("enter")
  expect tab.count(css("{list} .code")) == 20
}

test "a short list of codes offers no more" {
  tab = open_tab("/?first={"Cha".repeat(4)}&second=Jaeger&method=sound_rules")
  expect tab.count(css(".by-sound_rules .code")) == 20
  expect tab.count(css(".look-under .small, .note .small")) == 0
}
