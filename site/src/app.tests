import test_tabs { css, open_tab, wait }
import ./views/helpers { netted, spellings, summary }

with test_tabs

test "the first search in README.md runs as it's shown" {
  tab = open_tab("/")
  tab.type("First spelling", "Leighton")
  tab.type("Second spelling", "Layton")
  expect tab.texts(css(".verdict")) == ["No match: they share no code", "Match: both give LTN"]
  tab.click("Clear the index")
  tab.paste(
    "The index",
    """
      Lawton, Charles; marriage 1874
      ", Mary; burial 1880
      Lofton, Isaac; tax list 1850
      Baker (Layton), Ann; deed 1851
      Jones, Tom; will 1866
      """,
  )

  expect summary(tab) == "3 of 5 entries found"
  expect tab.texts(css("tbody .line")) == ["1", "2", "3"]
  expect tab.texts(css("tbody a")) == ["Lawton", "Lawton", "Lofton"]
  expect tab.texts(css("tbody .shares.side-first")) == ["LTN", "LTN", "LFTN"]
  expect tab.texts(css("tbody .shares.side-second")) == ["L350 LTN", "L350 LTN", "none"]
  expect tab.texts(css("tbody .found-by")) == ["Both methods", "Both methods", "Sound rules"]
  expect netted(tab) == ["Layton 1 entry L350 LTN", "Line 4: Baker (Layton), Ann; deed 1851"]
}

test "each method says whether the spellings match, and shows the shared codes" {
  tab = open_tab("/")
  expect tab.texts(css(".verdict")) == ["No match: they share no code", "Match: both give LTN"]
  tab.click("Washington & Wiggins")
  expect tab.texts(css(".verdict")) == ["Match: both give W252", "No match: they share no code"]
  tab.type("First spelling", "Jaeger")
  tab.type("Second spelling", "yeager")
  expect tab.texts(css(".verdict-sound_rules")) == ["Match: both give YGR YJR"]
}

test "a tab counts the shared codes that it has no room for" {
  tab = open_tab("/?first=Jaeger&second=Jager")
  expect tab.texts(css(".verdict-sound_rules")) == ["Match: both give JGR JJR YGR and 1 more"]
  tab.type("First spelling", "Leighton")
  tab.type("Second spelling", "Lighton")
  expect tab.texts(css(".verdict-sound_rules")) == ["Match: both give LTN LGTN LFTN"]
}

test "a spelling says how it's read, unless that's just as it was typed" {
  tab = open_tab("/")
  tab.type("First spelling", "O'Müller")
  expect tab.texts(css(".read-as")) == ["Read as OMULLER", ""]
  tab.type("Second spelling", "Иванов")
  expect tab.texts(css(".read-as"))[1] == "Only the letters A to Z can be coded."
}

test "a spelling's field takes 60 characters" {
  expect open_tab("/").attribute(each("First spelling", "Second spelling"), "maxlength") == "60"
}

test "blank spellings don't match each other" {
  tab = open_tab("/")
  tab.type("First spelling", "")
  tab.type("Second spelling", "")
  expect tab.texts(css(".verdict")) == List.filled(2, Text("Type two spellings to compare"))
}

test "a spelling with too many codes gets no verdict from the sound rules" {
  tab = open_tab("/?first={"Cha".repeat(9)}")
  expect tab.texts(css(".verdict")) == ["No match: they share no code", "Too many codes to compare"]
}

test "the spellings and the method survive a reload" {
  tab = open_tab("/")
  tab.type("First spelling", "Weiß & Co")
  tab.type("Second spelling", "")
  tab.click(css(".verdict-sound_rules"))
  wait(1s)
  tab.reload()
  expect spellings(tab) == ("Weiß & Co", "", "")
  expect tab.texts(css("[aria-selected=true] .title")) == ["Sound rules"]
}

test "on a phone, the page fits and the ledger follows the walk" {
  tab = open_tab("/?first=Featherstonehaugh&second=Fanshaw&method=sound_rules")
  tab.resize(360, 740)
  for button in ["Go to the start", "Step forward", "Go to the end"] {
    tab.click(button)
    wait(1s)
    if button == "Go to the start" { continue }
    box = tab.bounding_box(css("[aria-current=step]"))
    expect box.x >= 0.0 and box.x + box.width <= 360.0
  }

  expect not tab.overflows_horizontally(css("html"))
}

test "clicking and typing at random breaks nothing" {
  set_time_limit(120s)
  open_tab("/").run_random_steps(60)
}

test "Back brings back the spellings that a pair replaced" {
  tab = open_tab("/")
  tab.type("First spelling", "Kowalski")
  tab.type("Second spelling", "Covalsky")
  tab.click("Schmidt & Smith")
  expect spellings(tab) == ("Schmidt", "Smith", "")
  tab.back()
  expect spellings(tab) == ("Kowalski", "Covalsky", "")
}

test "whichever control replaces the spellings, one Back restores them, and the method" {
  set_time_limit(120s)
  pause = each(0s, 1s)
  tab = open_tab("/")
  tab.click(css(".verdict-sound_rules"))
  for control in tab.texts(css(".examples button")) + [Text("Step through Lofton, line 23")] {
    typed = (Text("Leigh&ton #+"), "{control.size}", Text(""))
    tab.type("First spelling", typed.0)
    tab.type("Second spelling", typed.1)
    wait(pause)
    tab.click(control)
    replaced = spellings(tab)
    expect replaced != typed and tab.texts(css("[aria-selected=true] .title")) == ["Sound rules"]

    // A second press changes nothing, so it mustn't need a second Back.
    tab.click(control)
    wait(pause)
    tab.back()
    expect (control, spellings(tab)) == (control, typed)
    expect tab.texts(css("[aria-selected=true] .title")) == ["Sound rules"]
    tab.forward()
    expect spellings(tab) == replaced
  }
}

test "by the keys too, Back restores what was typed over a pair, however quickly" {
  set_time_limit(120s)
  tab = open_tab("/")
  tab.press_in("Schmidt & Smith", "enter")
  for typed in 0..30 { tab.type("First spelling", "Smit{typed}") }
  tab.press_in("Schmidt & Smith", "enter")
  expect spellings(tab) == ("Schmidt", "Smith", "") and tab.is_focused("Schmidt & Smith")
  wait(1s)
  tab.back()
  expect spellings(tab) == ("Smit29", "Smith", "")
  tab.back()
  expect spellings(tab) == ("Leighton", "Layton", "")
}
