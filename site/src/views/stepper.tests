import test_tabs { BrowserTab, css, open_tab, wait }

with test_tabs

fn position(tab: BrowserTab) -> Text { tab.texts(css(".position")).join("") }

test "the ledger lines the letters up, and shows what each wrote" {
  tab = open_tab("/?first=Schmidt&second=Smith")
  expect tab.texts(css(".tile.side-first")) == ["S", "C", "H", "M", "I", "D", "T", "end"]
  expect tab.texts(css(".tile.side-second")) == ["S", "", "", "M", "I", "T", "H", "end"]
  expect tab.texts(css(".written.side-first")) == ["S", "–", "–", "5", "–", "3", "–", "0"]
  expect tab.texts(css(".written.side-second")) == ["S", "", "", "5", "–", "3", "–", "0"]
  expect tab.texts(css(".rails")) == ["", "meet", "meet", "", "", "meet", "meet", ""]
}

test "a fork shows all its readings" {
  tab = open_tab("/?first=Schmidt&second=Smith&method=sound_rules")
  expect tab.texts(css(".tile.side-first")) == ["SCH", "M", "I", "DT"]
  expect tab.texts(css(".written.side-first .code")) == ["SH", "S", "SK", "M", "T"]
}

test "rewinding hides what hasn't been read, and finds where the names part" {
  tab = open_tab("/")
  expect position(tab) == "Step 8 of 8"
  tab.click("Go to where they part")
  expect position(tab) == "Step 4 of 8"
  expect tab.texts(css("[aria-current=step] .tile")) == ["G", "T"]
  expect tab.texts(css(".written .code")) == ["L", "L", "2", "3"]
  expect tab.texts(css(".mark")) == ["meet", "meet", "part"]
  tab.click("Step back")
  expect tab.texts(css(".mark")) == ["meet", "meet"]
}

test "names that part after they first differ are rewound to the parting, by either method" {
  tab = open_tab("/?first=Schmidt&second=Smithers&method=sound_rules")
  expect not tab.is_visible("Go to where they differ")
  tab.click("Go to where they part")
  expect tab.texts(css("[aria-current=step] .tile")) == ["", "R"]
  tab.click(css(".verdict-soundex"))
  tab.click("Go to where they part")
  expect tab.texts(css("[aria-current=step] .tile")) == ["end", "R"]
}

test "names that match can be rewound to where their spellings differ" {
  tab = open_tab("/?first=Dixon&second=Dickson&method=sound_rules")
  tab.click("Go to where they differ")
  expect tab.texts(css("[aria-current=step] .tile")) == ["X", "CK"]
  tab.type("Second spelling", "Dixan")
  tab.click("Go to where they differ")
  expect tab.texts(css("[aria-current=step] .tile")) == ["O", "A"]
  tab.type("Second spelling", "Dixon")
  expect not tab.is_visible("Go to where they differ")
}

test "the buttons, the slider and the columns all move the walk" {
  tab = open_tab("/")
  tab.click("Go to the start")
  expect position(tab) == "Step 0 of 8"
  tab.click("Step forward")
  expect position(tab) == "Step 1 of 8"
  tab.type("Step", "6")
  expect position(tab) == "Step 6 of 8"
  tab.click("Step 3")
  expect tab.value("Step") == "3"
  tab.click("Go to the end")
  expect position(tab) == "Step 8 of 8"
}

test "a replay runs from the start, can be paused, and stops at the end" {
  tab = open_tab("/")
  tab.click("Replay")
  wait(2500ms)
  tab.click("Pause")
  wait(10s)
  expect position(tab) == "Step 2 of 8"
  tab.click("Play")
  wait(1m)
  expect position(tab) == "Step 8 of 8" and tab.is_visible("Replay")
}

test "stepping by hand stops a replay" {
  tab = open_tab("/")
  tab.click("Replay")
  tab.click("Step 5")
  wait(10s)
  expect position(tab) == "Step 5 of 8"
}

test "a new spelling or method stops a replay, and is shown in full" {
  tab = open_tab("/")
  tab.click("Replay")
  tab.type("First spelling", "Lay")
  expect position(tab) == "Step 7 of 7" and tab.is_visible("Replay")
  tab.click("Replay")
  tab.click(css(".verdict-sound_rules"))
  expect position(tab) == "Step 6 of 6" and tab.is_visible("Replay")
}

test "one spelling can be stepped through alone" {
  tab = open_tab("/?first=Lee&second=")
  expect tab.texts(css(".written .code")) == ["L", "000"]
  expect tab.count(css(".mark")) == 0
}

test "the page says why there's nothing to step through" {
  expect open_tab("/?first=&second=").has_text(css(".empty"), "Type a surname above")
  tab = open_tab("/?second={"Cha".repeat(9)}&method=sound_rules")
  expect tab.has_text(css(".empty"), "The second spelling has more than 500 codes")
  tab.type("First spelling", "Cha".repeat(9))
  tab.type("Second spelling", "Lee")
  expect tab.has_text(css(".empty"), "The first spelling has more than 500 codes")
}

test "the arrow keys step, and stop at the ends" {
  tab = open_tab("/")
  tab.press_in("Step back", "right")
  expect position(tab) == "Step 8 of 8"
  tab.press("left")
  tab.press("left")
  expect position(tab) == "Step 6 of 8"
  tab.click("Go to the start")
  tab.press("left")
  tab.press("right")
  expect position(tab) == "Step 1 of 8"
}

test "an arrow key moves the slider one step, and in a spelling moves only the caret" {
  tab = open_tab("/")
  tab.press_in("Step", "left")
  expect position(tab) == "Step 7 of 8"
  tab.press_in("First spelling", "left")
  expect position(tab) == "Step 7 of 8"
}

test "a button that's only an icon has a tooltip" {
  tab = open_tab("/")
  tab.hover("Step back")
  wait(1s)
  expect tab.texts(css("[role=tooltip]")) == ["Step back"]
}

test "the rails run together, draw apart where the names part, and stay apart" {
  tab = open_tab("/")
  expect tab.count(css(`.rails .side-second[d^="M0 2 "][d$=" 2 H100"]`)) == 3
  expect tab.count(css(`[aria-label="Step 4"] .side-second[d^="M0 2 "][d$=" 15 H100"]`)) == 1
  expect tab.count(css(`.rails .side-first[d^="M0 -15 "][d$=" -15 H100"]`)) == 4
}

test "the ledger's row headings stay in view with a long name, and don't cover the current step" {
  tab = open_tab("/?first={"Featherstonehaugh".repeat(3)}&second=Fanshaw")
  tab.resize(each(700, 1280), 800)
  for step in ["51", "25", "1"] {
    tab.type("Step", step)
    wait(1s)
    headings = tab.bounding_box(css(".headings"))
    expect headings.x == tab.bounding_box(css(".ledger")).x
    expect tab.bounding_box(css("[aria-current=step]")).x >= headings.x + headings.width - 1.0
  }
}
