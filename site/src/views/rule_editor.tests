import test_tabs { BrowserTab, css, open_tab, wait }

with test_tabs

fn open_rules() -> BrowserTab { open_tab("/?first=Bach&second=Pak&method=sound_rules") }

fn verdict(tab: BrowserTab) -> Text { tab.texts(css(".verdict-sound_rules")).join("") }

test "a change to the rules applies at once, and is kept" {
  tab = open_rules()
  expect verdict(tab) == "No match: they share no code"
  tab.type("Rule book", "B = B or P\nCH, CK = K")
  expect verdict(tab) == "Match: both give PAK"
  expect tab.texts(css(".rule-count")) == ["3 letter groups"]
  tab.reload()
  expect verdict(tab) == "Match: both give PAK"
}

test "a rule book that was edited under earlier starter rules stays as it is" {
  tab = open_tab("/?first=Gault&second=Galt&method=sound_rules")
  expect verdict(tab) == "Match: both give GLT"
  expect tab.stored(:local, "sound_rules") is none
  tab.store(:local, "sound_rules", `"-EAUX, -AULT = silent\nB = P"`, is_heard: false)
  tab.reload()
  expect tab.value("Rule book") == "-EAUX, -AULT = silent\nB = P"
  expect verdict(tab) == "No match: they share no code"
}

test "an emptied rule book stays empty" {
  tab = open_rules()
  tab.type("Rule book", "")
  tab.reload()
  expect tab.texts(css(".codes .code")) == ["BACH", "PAK"]
}

test "a change in one tab reaches another" {
  (one, other) = (open_rules(), open_rules())
  one.type("Rule book", "B = P\nCH = K")
  wait(1s)
  expect verdict(other) == "Match: both give PAK"
  other.type("Rule book", "P = B\nCH = K")
  wait(1s)
  expect verdict(one) == "Match: both give BAK"
}

test "a half-typed line is explained, and the rest still apply" {
  tab = open_rules()
  tab.type("Rule book", "B = P\nCH = K\nA =\nB = V")
  expect verdict(tab) == "Match: both give PAK"
  expect tab.texts(css(".problems p")) == [
    "Line 3 is left out. A reading is missing. For no sound, write “silent”.",
    "Line 4: B already has a rule on line 1. Add the reading there.",
  ]
  tab.click("Line 3")
  expect tab.is_focused("Rule book")
}

test "a step's rule leads to the rule book" {
  tab = open_rules()
  tab.click("Edit line 20")
  wait(1s)
  expect tab.is_focused("Rule book")

  // The field has 65 lines, and has to have scrolled to this one.
  (frame, lines) = (tab.bounding_box(css(".field")), tab.bounding_box("Rule book"))
  expect frame.y < lines.y + lines.height * 19.5 / 65.0 < frame.y + frame.height
  tab.press("#")
  expect tab.value("Rule book").lines()[19] == "#CH = K or SH"
}

test "rules that shorten the walk don't leave it past its end" {
  tab = open_rules()
  tab.click("Step 2")
  tab.type("Rule book", "BACH, PAK = X")
  expect tab.texts(css(".position")) == ["Step 1 of 1"]
}

test "a walk that's at its end stays there when the rules make it longer" {
  tab = open_rules()
  tab.click("Step 3")
  tab.type("Rule book", "")
  expect tab.texts(css(".position")) == ["Step 4 of 4"]
}

test "names that are all silent have no code, and don't match" {
  tab = open_rules()
  tab.type("Rule book", "BACH, PAK = silent")
  expect verdict(tab) == "No match: they share no code"
  expect tab.has_text(css(".railway"), "Every letter is silent")
}

test "restoring the starter rules can be undone" {
  tab = open_rules()
  expect tab.is_disabled("Restore starter rules")
  tab.type("Rule book", "B = P")
  tab.click("Restore starter rules")
  expect tab.value("Rule book") == starter_text
  tab.click("Undo")
  tab.reload()
  expect tab.value("Rule book") == "B = P"
}

test "the rules can be downloaded, and opened from a file" {
  tab = open_rules()
  tab.add_file("ours.txt", "text/plain", "B = P\r\nCH = K".bytes)
  tab.add_file("old.txt", "text/plain", [0xfc, 0x3d])
  tab.type(css(".editor input[type=file]"), "ours.txt")
  expect verdict(tab) == "Match: both give PAK"
  tab.type(css(".editor input[type=file]"), "old.txt")
  expect tab.has_text(css(".toasts"), "isn't UTF-8") and verdict(tab) == "Match: both give PAK"
  tab.click("Download rules")
  expect tab.downloads().map(file => file.text()) == ["B = P\nCH = K"]
}

test "a long index that's opened as the rules by mistake doesn't freeze the page" {
  set_time_limit(120s)
  tab = open_rules()
  tab.add_file("deeds.txt", "text/plain", "Smith, John; deed 1851\n".repeat(60_000).bytes)
  tab.type(css(".editor input[type=file]"), "deeds.txt")
  expect tab.texts(css(".rule-count")) == ["0 letter groups"]
  tab.click(css(".toast button", text: "Undo"))
  expect tab.value("Rule book") == starter_text
}

// Work that grew with the square of the lines would run far past a test's time limit.
test "a very long rule book is read and marked, whatever is wrong with its lines" {
  line = each("Smith", "= K", "C3 = K", "C =", "C = ?", "C = K S", "A = K")
  written = "A = B\n" + "{line}\n".repeat(100_000)
  expect marks_for(read_rule_book(written).problems, written)
    == List.filled_by(100_000, i => Mark { line: i + 2, start: 0, end: line.size })
}

test "none is a reading like any other" {
  tab = open_tab("/?first=Johnson&second=Jonson&method=sound_rules")
  tab.type("Rule book", "H = none")
  expect tab.count(css(".problems p")) == 0 and verdict(tab) == "No match: they share no code"
  expect tab.texts(css(".by-sound_rules .code")) == ["JONONENSON", "JONSON"]
}
