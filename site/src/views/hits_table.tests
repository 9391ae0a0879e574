import test_tabs { BrowserTab, css, open_tab, wait }
import ./helpers { downloaded, lines, searched_for, spellings, summary }

with test_tabs

fn searched(query: Str = "") -> BrowserTab {
  tab = open_tab("/{query}")
  tab.type("The index", "Lofton, Isaac, 1850\nBaker, Tom\nLadham, Ed\n\nLighton, Abigail, 1850")
  tab
}

test "each entry shows the codes that it shares, and those that both methods find come first" {
  tab = searched()
  expect tab.texts(css("tbody .entry"))
    == ["Lighton, Abigail, 1850", "Lofton, Isaac, 1850", "Ladham, Ed"]
  expect tab.texts(css("tbody .shares.side-first")) == ["L235 LTN LGTN LFTN", "LFTN", "none"]
  expect tab.texts(css("tbody .shares.side-second")) == ["LTN", "none", "L350"]
  expect tab.texts(css("tbody .line")) == ["5", "1", "3"]
  expect tab.texts(css("tbody .found-by")) == ["Both methods", "Sound rules", "Soundex"]
}

test "the download has the entries that the list was narrowed to, with their codes" {
  tab = searched()
  tab.type("Narrow by name, year or code", "1850")
  wait(1s)
  tab.click("Download this list")
  expect tab.downloads()[0].text().trim_prefix("\u{feff}").lines() == [
    "Line,Entry,Shares with Leighton,Shares with Layton,Found by,Surname",
    `5,"Lighton, Abigail, 1850",L235 LTN LGTN LFTN,LTN,Both methods,Lighton`,
    `1,"Lofton, Isaac, 1850",LFTN,,Sound rules,Lofton`,
  ]
}

test "the download has every page of the list, and long entries and all their codes are whole" {
  entry = "Jaeger; {"a long note ".repeat(30)}ends here"
  tab = open_tab("/?first=Jager&second=")
  tab.click("Clear the index")
  tab.paste("The index", "{entry}\n".repeat(120))
  expect tab.count(css("tbody .entry")) < 120
  expect tab.texts(css("tbody .entry"))[0] == entry
  expect tab.texts(css("tbody .shares.side-first"))[0] == "J260 JGR JJR YGR YJR"
  tab.click("Download this list")
  expect tab.downloads()[0].text().lines()[1..].map(line => Text(line)) == List.filled_by(
    120,
    i => "\"{i + 1}\",\"{entry}\",\"J260 JGR JJR YGR YJR\",\"\",\"Both methods\",\"Jaeger\"",
  )
}

test "the download begins with a byte order mark, without which Excel garbles accents" {
  tab = open_tab("/?first=Muller&second=")
  tab.type("The index", "Müller")
  tab.click("Download this list")
  expect tab.downloads()[0].body.starts_with("\u{feff}Line,")
  expect tab.downloads()[0].text().lines()[1] == "1,Müller,M460 MLR,,Both methods,Müller"
}

test "an entry with a maiden name and a note is shown and downloaded whole" {
  tab = open_tab("/?first=Smith&second=")
  tab.type("The index", "Mary (Jones) Smith m. 1850")
  tab.type("Where the surname is", "last_word")
  expect tab.texts(css("tbody .entry")) == ["Mary (Jones) Smith m. 1850"]
  expect tab.texts(css("tbody a")) == ["Smith"]
  tab.click("Download this list")
  expect tab.downloads()[0].text().lines()[1]
    == "1,Mary (Jones) Smith m. 1850,S530 SMT,,Both methods,Smith"
}

test "an entry can be stepped through beside the spelling that it matches, and Back returns" {
  tab = searched()
  tab.click("Step through Lofton, line 1")
  expect spellings(tab) == ("Leighton", "Lofton", "")
  expect tab.texts(css("[aria-selected=true] .verdict")) == ["Match: both give LFTN"]
  tab.back()
  expect spellings(tab) == ("Leighton", "Layton", "")
  tab.click("Step through Ladham, line 3")
  expect spellings(tab) == ("Ladham", "Layton", "")
  expect tab.texts(css("[aria-selected=true] .verdict")) == ["Match: both give L350"]
  tab.back()
  tab.click("Step through Lighton, line 5")
  expect spellings(tab) == ("Leighton", "Lighton", "")
  expect tab.texts(css("[aria-selected=true] .title")) == ["Sound rules"]
}

test "an entry that each method finds for a different spelling is stepped through to a match" {
  tab = open_tab("/?first=Washington&second=Viggins")
  tab.type("The index", "Wiggins")
  expect tab.texts(css("tbody .shares")) == ["W252", "VGNS"]
  tab.click("Step through Wiggins, line 1")
  expect tab.texts(css("[aria-selected=true] .verdict")) == ["Match: both give W252"]
}

test "a code that both methods spell alike is shown" {
  tab = open_tab("/?first=Lee&second=&method=sound_rules")
  tab.type("Rule book", "EE = 000")
  tab.type("The index", "Lee")
  expect tab.texts(css("tbody .shares.side-first")) == ["L000 L000"]
}

test "a spelling with marks in it survives the link" {
  tab = searched(query: "?first=Leigh%26ton%20%23%2B")
  tab.click("Step through Lofton, line 1")
  expect spellings(tab) == ("Leigh&ton #+", "Lofton", "")
}

test "an index with nothing under these codes says so" {
  tab = searched(query: "?first=Zed&second=Quill")
  expect tab.has_text(css(".no-hits"), "No entry shares a code")
}

test "a new spelling isn't left on a page of the list that it doesn't have" {
  tab = open_tab("/")
  tab.click("Clear the index")
  tab.paste("The index", "Layton\n".repeat(60) + "Baker")
  tab.click("Next page")
  tab.type("First spelling", "Baker")
  tab.type("Second spelling", "")
  expect tab.texts(css("tbody .entry")) == ["Baker"]
}

test "narrowing by a year leaves out an entry that only has it as its line number" {
  tab = open_tab("/")
  tab.click("Clear the index")
  tab.paste("The index", "\n".repeat(1849) + "Layton, 1901\nLayton, 1850")
  tab.type("Narrow by name, year or code", "1850")
  wait(1s)
  expect tab.texts(css("tbody .entry")) == ["Layton, 1850"]
}

test "narrowing by any word in the table keeps just the rows whose entry or codes have it" {
  tab = searched()
  entries = tab.texts(css("tbody .entry"))
  codes = tab.texts(css("tbody .shares")).map(cell => cell.replace("none", ""))
  rows = List.filled_by(
    entries.size,
    i => (entries[i], "{entries[i]} {codes[2 * i]} {codes[2 * i + 1]}"),
  )
  cells = tab.texts(css("tbody td")).join(" ").replace(",", "").lower_ascii()
  for word in Set.of(cells.words().list().map(it => Text(it))) {
    tab.type("Narrow by name, year or code", word)
    wait(1s)
    kept = rows.filter(row => row.1.lower_ascii().contains(word)).map(row => row.0)
    expect (word, tab.texts(css("tbody .entry"))) == (word, kept)
  }
}

test "a code that a spreadsheet would change as a number is marked as text in the download" {
  code = each("078", "1E5")
  tab = open_tab("/?first=Abel&second=Obel&method=sound_rules")
  tab.type("Rule book", "ABEL, EBEL, OBEL = {code}")
  tab.type("The index", "Ebel")
  tab.click("Download this list")
  expect tab.downloads()[0].text().lines()[1]
    == "\"1\",\"Ebel\",\"'{code}\",\"'{code}\",\"Sound rules\",\"Ebel\""
}

test "a dittoed entry is downloaded as it's written, and is narrowed to by the surname it took" {
  tab = open_tab("/?first=Smyth&second=")
  tab.type("The index", "Schmidt, Jo\nSmith, John\n\", Mary\n\ndo., Ann\n\" Eliza")
  tab.type("Narrow by name, year or code", "Smith")
  wait(1s)
  tab.click("Download this list")
  expect tab.downloads()[0].text().lines()[1..] == [
    `2,"Smith, John",S530 SMT,,Both methods,Smith`,
    `"3",""", Mary","S530 SMT","","Both methods","Smith"`,
    `5,"do., Ann",S530 SMT,,Both methods,Smith`,
    `"6",""" Eliza","S530 SMT","","Both methods","Smith"`,
  ]
  tab.click("Step through Smith, line 3")
  expect spellings(tab) == ("Smyth", "Smith", "")
}

test "the column that shows a ditto's surname is headed Surname" {
  tab = open_tab("/?first=Smyth&second=")
  tab.type("The index", "Smith, John\n\", Mary")
  expect tab.texts(css("thead th")).last() == "Surname"
  expect tab.texts(css("tbody td:last-child")) == ["Smith", "Smith"]
}

test "an entry that a spreadsheet would take for a formula is marked as text in the download" {
  entry = "{each("-", "=", "+", "@")} Smith, Bo"
  tab = searched_for("Smith", :surname_first, [entry])
  expect tab.texts(css("tbody .entry")) == [entry]
  expect downloaded(tab)[1..] == ["\"1\",\"'{entry}\",\"S530 SMT\",\"\",\"Both methods\",\"Smith\""]
}

test "narrowing outlasts a pair" {
  tab = open_tab("/")
  tab.type("Narrow by name, year or code", "Samuel")
  wait(1s)
  expect lines(tab) == [20, 21]
  tab.click("Schmidt & Smith")
  expect summary(tab) == "5 of 50 entries found" and lines(tab) == []
  expect tab.value("Narrow by name, year or code") == "Samuel"
}
