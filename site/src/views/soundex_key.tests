import test_tabs { css, open_tab }

test "the key lists Soundex's digits, and picks out the letters being read" with test_tabs {
  tab = open_tab("/")
  expect tab.texts(css(".key dt")) == ["1", "2", "3", "4", "5", "6", "no digit"]
  expect tab.texts(css(".key dd")).map(letters => letters.replace(" ", ""))
    == ["BFPV", "CGJKQSXZ", "DT", "L", "MN", "R", "AEHIOUWY"]
  tab.click("Step 4")
  expect (tab.texts(css(".key .first")), tab.texts(css(".key .second"))) == (["G"], ["T"])
  tab.click(css(".verdict-sound_rules"))
  expect tab.count(css(".key")) == 0
}
