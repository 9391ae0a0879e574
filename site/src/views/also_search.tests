import test_tabs { css, wait }
import ./helpers {
  downloaded, lines, netted, searched_among_prefixes, searched_for_byrne, short_forms, spellings,
  summary,
}

with test_tabs

test "added spellings are searched by both methods and in the net, and aren't compared" {
  tab = searched_for_byrne()
  compared = tab.texts(css(".comparison"))
  tab.type("Also search for", "O'Byrne, Burns, BYRNE, 12,")
  expect lines(tab) == [1, 2, 3, 4, 5, 6, 7, 8, 9, 11] and summary(tab) == "10 of 11 entries found"
  expect netted(tab) == ["Burns 1 entry B652 BRNS", "Line 10: Kelly (Burns), Ann"]
  expect tab.texts(css(".by-soundex li")) == ["B650 6 entries", "O165 2 entries", "B652 2 entries"]
  expect tab.texts(css(".by-sound_rules li"))
    == ["BRN 6 entries", "ABRN 2 entries", "BRNS 2 entries"]
  expect tab.texts(css(".look-under .side-first .code")) == ["B650", "BRN"]
  expect tab.texts(css(".look-under .side-added .code")) == ["O165", "B652", "ABRN", "BRNS"]
  expect tab.count(css(".look-under .side-second")) == 0
  expect tab.texts(css(".also p")) == [
    "O'Byrne is read as OBYRNE.",
    "12 isn't searched, since only the letters A to Z can be coded.",
  ]
  expect tab.texts(css(".comparison")) == compared
}

test "the table names each added spelling that an entry matches, with the codes" {
  tab = searched_for_byrne()
  tab.type("Also search for", "O'Byrne, Burns, BYRNE, 12,")
  expect tab.texts(css("thead th"))[3..]
    == ["Shares with the second", "Shares with others", "Found by", "Surname"]
  expect tab.texts(css(`tr:has([aria-label$="line 11"]) .others`)) == ["Burns B652 BRNS"]
  expect tab.texts(css(`tr:has([aria-label$="line 3"]) .others`)) == ["none"]
  tab.type("Also search for", "BYRNE, 12,")
  expect tab.texts(css("thead th"))[3..] == ["Shares with the second", "Found by", "Surname"]
}

test "spellings that share the same codes are named together, but not in the download" {
  tab = searched_among_prefixes("Byrne")
  tab.type("Also search for", "Burne, Beirne, Bourne")
  expect tab.texts(css(`tr:has([aria-label$="line 2"]) .others .shares`))
    == ["Burne, Beirne, Bourne B650 BRN"]
  expect downloaded(tab)[1].contains(`"Burne: B650 BRN; Beirne: B650 BRN; Bourne: B650 BRN"`)
}

test "spellings are named together just when all their shared codes are the same, in any order" {
  tab = searched_for_byrne(index: "Bach")
  tab.click(css(".verdict-sound_rules"))
  tab.type("Rule book", "A, E = silent\nCH = K or SH\nX = SH or K\nP = B")
  tab.type("Also search for", "Bech, Bak, Pach, Bax, Bek")
  expect tab.texts(css(".others .shares"))
    == ["Bech, Bax B200 BK BSH", "Bak, Bek B200 BK", "Pach BK BSH"]
  expect downloaded(tab)[1].contains("Bax: B200 BSH BK;")
}

test "the download has the column of others just while one is searched" {
  tab = searched_for_byrne(index: "Byrne\nByrnes")
  tab.type("Also search for", "Burns, Lee, Barnes")
  expect downloaded(tab) == [
    "Line,Entry,Shares with Byrne,Shares with the second,Shares with others,Found by,Surname",
    "1,Byrne,B650 BRN,,,Both methods,Byrne",
    `"2","Byrnes","","","Burns: B652 BRNS; Barnes: B652 BRNS","Both methods","Byrnes"`,
  ]
  tab.type("Also search for", "byrne")
  expect downloaded(tab) == [
    "Line,Entry,Shares with Byrne,Shares with the second,Found by,Surname",
    "1,Byrne,B650 BRN,,Both methods,Byrne",
  ]
}

test "narrowing goes by an added spelling's codes, and not by its name" {
  tab = searched_for_byrne()
  tab.type("Also search for", "Burns")
  for (word, kept) in [("B652", "8 11"), ("Burns", "8")] {
    tab.type("Narrow by name, year or code", word)
    wait(1s)
    expect lines(tab).map(line => "{line}").join(" ") == kept
  }
}

test "an entry that only added spellings find is stepped through beside the earliest, and they stay" {
  typed = "O'Byrne, Burns, BYRNE, 12, Barnes & #+"
  tab = searched_for_byrne()
  tab.type("Also search for", typed)
  tab.click("Step through Byrnes, line 11")
  expect spellings(tab) == ("Burns", "Byrnes", typed)
  expect tab.texts(css("[aria-selected=true] .verdict")) == ["Match: both give BRNS"]
  tab.back()
  wait(1s)
  tab.reload()
  expect spellings(tab) == ("Byrne", "", typed)
}

test "an eleventh spelling is named and isn't searched, until a repeat makes room" {
  typed = "Adams, Clark, Davis, Evans, Fox, Gray, Hall, Lee, Moore, Owen, Burns"
  tab = searched_for_byrne()
  tab.type("Also search for", typed)
  expect tab.texts(css(".left-out p")) == ["Burns isn't searched, since only 10 can be added."]
  expect lines(tab) == [1, 2, 3, 4, 5, 6]
  tab.type("Also search for", typed.replace("Fox", "clark"))
  expect tab.count(css(".left-out p")) == 0 and lines(tab) == [1, 2, 3, 4, 5, 6, 8, 11]
}

test "spellings that are too long, or that the sound rules refuse, are named, even on a phone" {
  (long, longer, forked) = ("Burns" + "s".repeat(56), "Burns" + "s".repeat(57), "Cha".repeat(9))
  tab = searched_for_byrne(index: "Burns\nCacacaca")
  tab.resize(360, 740)
  tab.type("Also search for", "{long}, {forked}, {longer}")
  expect tab.texts(css(".left-out p")) == [
    "{long}, {longer} aren't searched, since a spelling can have only 60 characters.",
    "{forked} isn't searched, except by Soundex, since the sound rules give more than 500 codes.",
  ]
  expect tab.texts(css("tbody .others")) == ["{forked} C222"]
  expect not tab.overflows_horizontally(css("html"))
}

test "stepping through an entry keeps the latest added spellings, however quickly they were typed" {
  set_time_limit(120s)
  tab = searched_for_byrne()
  for typed in 0..30 { tab.type("Also search for", "Burns, {typed}") }
  tab.press_in("Step through Bruen, line 5", "enter")
  expect spellings(tab) == ("Byrne", "Bruen", "Burns, 29")
  tab.back()
  expect spellings(tab) == ("Byrne", "", "Burns, 29")
}

test "a short form is searched by both methods and in the net, and can be stepped through" {
  tab = searched_among_prefixes("O'Brien")
  expect lines(tab) == [1, 2, 3] and short_forms(tab) == ["Also searched without a prefix: Brien."]
  expect netted(tab) == ["Brien 1 entry B650 BRN", "Line 8: Kelly (Brien), Mary"]
  expect tab.texts(css(".look-under li"))
    == ["O165 1 entry", "B650 2 entries", "ABRN 1 entry", "BRN 2 entries"]
  expect tab.texts(css(`tr:has([aria-label$="line 3"]) .others`)) == ["Brien B650 BRN"]
  expect downloaded(tab).last() == `3,"Bryan, Kate",,,Brien: B650 BRN,Both methods,Bryan`
  tab.click("Step through Bryan, line 3")
  expect spellings(tab) == ("Brien", "Bryan", "")
}

test "a short form isn't compared, and isn't named if it's typed too" {
  tab = searched_among_prefixes("O'Brien")
  tab.type("Second spelling", "Brien")
  expect tab.texts(css(".verdict")) == List.filled(2, Text("No match: they share no code"))
  expect lines(tab) == [1, 2, 3] and short_forms(tab) == []
  expect tab.texts(css("thead th"))[3..] == ["Shares with Brien", "Found by", "Surname"]
}

test "a short form can be ruled out, until it's typed" {
  tab = searched_among_prefixes("DeLong")
  expect lines(tab) == [4, 5] and not tab.is_visible("Rule out DeLong")
  tab.click("Rule out Long")
  expect lines(tab) == [4] and summary(tab) == "1 of 9 entries found, and 1 more ruled out"
  expect netted(tab) == [] and short_forms(tab) == ["Also searched without a prefix: Long."]
  tab.type(each("Second spelling", "Also search for"), "Long")
  expect lines(tab) == [4, 5] and summary(tab) == "2 of 9 entries found"
}

test "added spellings have short forms too, which stay out of the field" {
  tab = searched_among_prefixes("van der Berg")
  tab.type("Also search for", "Kelly, De Long")
  for _ in 0..2 {
    expect lines(tab) == [4, 5, 6, 7, 8]
      and spellings(tab) == ("van der Berg", "", "Kelly, De Long")
    expect short_forms(tab) == ["Also searched without a prefix: Berg, Long."]
    wait(1s)
    tab.reload()
  }
}

test "a spelling with no prefix has no short form, and entries keep their prefixes" {
  tab = searched_among_prefixes("")
  for (first, found) in [
    ("Delong", "4"), ("Brien", "2 3"), ("McDonald", ""), ("Van", ""), ("O'", ""),
  ] {
    tab.type("First spelling", first)
    expect (first, lines(tab).map(line => "{line}").join(" ")) == (first, found)
    expect short_forms(tab) == []
  }
}

test "a short form that the sound rules refuse is named, even on a phone" {
  forked = "Cha".repeat(19)
  tab = searched_among_prefixes("De{forked}")
  tab.resize(360, 740)
  tab.type("Also search for", "Adams, Clark, Davis, Evans, Fox, Gray, Hall, Moore, O'Brien")
  expect lines(tab) == [1, 2, 3]
  expect short_forms(tab) == ["Also searched without a prefix: {forked}, Brien."]
  expect tab.texts(css(".left-out p")) == [
    "{forked} isn't searched, except by Soundex, since the sound rules give more than 500 codes.",
  ]
  expect not tab.overflows_horizontally(css("html"))
}

test "a semicolon, a slash or a tab separates spellings, and stays in the field" {
  typed = each("Kelly; Long", "Kelly/Long", "Kelly\tLong")
  tab = searched_among_prefixes("")
  tab.paste("Also search for", typed)
  for _ in 0..2 {
    expect lines(tab) == [5, 8] and spellings(tab) == ("", "", typed)
    wait(1s)
    tab.reload()
  }
}

test "the page says how it read a spelling, and names one that it can't code" {
  tab = searched_among_prefixes("")
  tab.type("Also search for", "Kelly or Long, Иванов, , Berg")
  expect lines(tab) == [6] and netted(tab)[1..] == ["Line 7: van der Berg, Piet"]
  expect tab.texts(css(".also p")) == [
    "Kelly or Long is read as KELLYORLONG.",
    "Иванов isn't searched, since only the letters A to Z can be coded.",
  ]
}

test "each piece of a long list finds its entry or is named, whatever separates them" {
  tab = searched_for_byrne(index: "Kelly\nLong\nMuller\nMcDonald\nFoxorr\nFox")
  tab.type("Also search for", "Kelly; long /Müller\tИванов,\u{a0};Mc Donald//1850;Fox & Orr,MULLER")
  expect lines(tab) == [1, 2, 3, 4, 5]
  expect tab.texts(css(".also p")) == [
    "Müller is read as MULLER.",
    "Mc Donald is read as MCDONALD.",
    "Fox & Orr is read as FOXORR.",
    "Иванов, 1850 aren't searched, since only the letters A to Z can be coded.",
  ]
}

test "a tenth spelling doesn't push out a short form, even one that's typed eleventh" {
  (eleventh, left_out) = each(
    ("", ""),
    (", Brien", ""),
    (", DeLong", "DeLong isn't searched, since only 10 can be added."),
  )
  tab = searched_among_prefixes("O'Brien")
  tab.type(
    "Also search for",
    "Adams, Baker, Clark, Davis, Evans, Fox, Green, Hill, Irwin, James{eleventh}",
  )
  expect lines(tab) == [1, 2, 3] and netted(tab)[1..] == ["Line 8: Kelly (Brien), Mary"]
  expect short_forms(tab) == ["Also searched without a prefix: Brien."]
  expect tab.texts(css(".left-out p")).join("") == left_out
  tab.click("Rule out Brien")
  expect lines(tab) == [1, 3]
}

test "the page says how it read what's in the field, and not how it read a short form" {
  tab = searched_for_byrne(index: "Muller, Al\nLange, Bo")
  tab.type("First spelling", "O'Müller")
  tab.type("Also search for", "De Länge")
  expect lines(tab) == [1, 2]
  expect tab.texts(css(".also p"))
    == ["De Länge is read as DELANGE.", "Also searched without a prefix: Müller, Länge."]
}
