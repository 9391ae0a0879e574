import test_tabs { BrowserTab, css, open_tab }

with test_tabs

fn at_step(query: Str, number: Int) -> BrowserTab {
  tab = open_tab("/?{query}")
  tab.type("Step", "{number}")
  tab
}

fn standing(tab: BrowserTab) -> Text { tab.texts(css(".standing")).join("") }

test "each kind of Soundex step is explained" {
  tab = open_tab("/?first=Ashcraft&second=")
  var reasons = List<Text>()
  for number in [1, 2, 3, 4, 6, 8] {
    tab.click("Step {number}")
    reasons.append(tab.texts(css(".why")))
  }

  expect reasons == [
    "A is the initial, so it's kept as it is.",
    "S has the digit 2, which is written down.",
    "H is skipped, as H and W are after the initial.",
    "C has the digit 2, like the letter before the H or W, so it adds nothing.",
    "A counts as a vowel. It has no digit, but it lets one be repeated.",
    "The code has its three digits, so T is ignored.",
  ]
  expect at_step("first=Lloyd&second=L", 2).texts(css(".why")) == [
    "L has the digit 4, like the letter before it, so it adds nothing.",
    "It waits for the other.",
  ]
  expect at_step("first=L&second=", 2).has_text(css(".why"), "filled up to three digits with zeros")
}

test "a rule is shown with its line, and with the rules that it beat" {
  tab = at_step("first=Ghent&second=Smith&method=sound_rules", 1)
  expect tab.texts(css(".applied")) == ["GH- = G Edit line 11"]
  expect tab.texts(css(".why")) == [
    "A rule for the start of a name comes before GH.",
    "No rule fits S here, so it stands for itself.",
  ]
  expect at_step("first=Cech&second=Schum&method=sound_rules", 1).texts(css(".why")) == [
    "It's longer than C, so it applies first. Both readings are followed.",
    "It's the only rule that fits here. All 3 readings are followed.",
  ]
}

test "the codes grow step by step, and only a finished one is marked as shared" {
  tab = at_step("method=sound_rules", 0)
  expect tab.texts(css(".codes")) == ["So far (nothing)", "So far (nothing)"]
  tab.click("Step 4")
  expect tab.texts(css(".codes")) == ["So far L LG LF", "So far L"]
  expect tab.count(css(".codes .shared")) == 0
  tab.click("Go to the end")
  expect tab.texts(css(".codes")) == ["3 codes LTN LGTN LFTN", "1 code LTN"]
  expect tab.texts(css(".codes .shared")) == ["LTN", "LTN"]
}

test "a finished code isn't marked as shared while the other name is only passing through it" {
  tab = at_step("first=Mill&second=Mills&method=sound_rules", 3)
  expect tab.texts(css(".codes")) == ["1 code ML", "So far ML"]
  expect tab.count(css(".codes .shared")) == 0
  tab.click("Step 4")
  expect tab.texts(css(".note.side-first .why")) == ["It has been read to the end."]
}

test "a sentence says how the names stand" {
  tab = open_tab("/")
  expect standing(tab) == "They parted at step 4, where Leighton has G and Layton has T."
  tab.click("Step 4")
  expect standing(tab)
    == "They part here: Leighton has G and Layton has T, and no code can now be shared."
  tab.click("Step 1")
  expect standing(tab) == "They run together, with a code in common so far."
  tab.click(css(".verdict-sound_rules"))
  expect standing(tab) == "They end together, with a code in common."
  tab.click("Step 4")
  expect standing(tab) == "They meet: only Leighton has GH, but they have a code in common so far."
  expect standing(open_tab("/?first=Lee&second=Leigh"))
    == "They parted at step 4, where Lee runs out and Leigh has G."
}
