import test_tabs { css, open_tab }

with test_tabs

test "each line ends in its code, and says whose it is" {
  tab = open_tab("/?first=Jaeger&second=Yeager&method=sound_rules")
  expect tab.texts(css(".terminus .name")) == ["JGR", "JJR", "YGR", "YJR", "AGR", "AJR"]
  expect tab.texts(css(".terminus .owner"))
    == ["first", "first", "shared", "shared", "second", "second"]
}

test "rewinding takes up the track that hasn't been traveled" {
  tab = open_tab("/")
  tab.click("Go to where they part")
  expect tab.texts(css(".stop.both text")) == ["L"]
  expect tab.texts(css(".stop.side-first text")) == ["2"]
  expect tab.texts(css(".stop.side-second text")) == ["3"]
  expect tab.texts(css(".stop.head text")) == ["2", "3"]
  expect tab.texts(css(".traveled.side-first .letters")).sorted() == ["G", "L"]
  expect tab.texts(css(".traveled.side-second .letters")).sorted() == ["L", "T"]
  expect tab.count(css(".terminus")) == 0
}

test "a track runs from one station to the next" {
  tab = open_tab("/?first=Mat&second=Man&method=sound_rules")
  expect tab.attribute(css(".stop.side-second circle"), "cx") == "191"
  expect tab.attribute(css(".stop.side-second circle"), "cy") == "76"

  // This is the second name's track from M, which is halfway between the two rows.
  expect tab.count(css(`.side-second .rail[d^="M103 53 "][d$=" 76 H191"]`)) == 1
  expect tab.count(css(`.terminus.side-second path[d^="M191 76 "]`)) == 1
}

test "codes that won't fit on the map are still listed" {
  tab = open_tab("/?first={"Cha".repeat(6)}&method=sound_rules")
  expect tab.has_text(css(".railway"), "won't fit on a map")
  tab.click("Show 44 more codes")
  expect tab.count(css(".note.side-first .code")) == 64
}

test "a line ends in its code as soon as its own name has been read" {
  tab = open_tab("/?first=Mill&second=Mills&method=sound_rules")
  tab.click("Step 3")
  expect tab.texts(css(".terminus .name")) == ["ML"]
}
