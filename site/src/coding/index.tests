test "entries keep their line numbers, and blank lines are skipped" {
  expect entries_in("Lee, Ann\r\n\r\n \u{a0}\r\n  Ng, Bo ", :surname_first) == [
    Entry { line: 1, text: "Lee, Ann", surname: "Lee", words: ["Lee"] },
    Entry { line: 4, text: "Ng, Bo", surname: "Ng", words: ["Ng"] },
  ]
}

fn words_of(line: Str, layout: Layout) -> Text { entries_in(line, layout)[0].words.join(" ") }

test "an entry's words are those of the first cell or the chosen column, and of no other" {
  line = each("Ann Lee, Bo Ng; Cy Orr, Di Yu", "Ann Lee\tBo Ng\tCy Orr\tDi Yu")
  expect Layout.all.map(layout => words_of(line, layout))
    == ["Ann Lee", "Ann Lee", "Ann Lee", "Bo Ng", "Cy Orr"]
  expect words_of("\tLee", :surname_first) == "" and words_of("Lee", :third_column) == ""
}

test "the surname's cell is taken whole, with its brackets and notes" {
  expect words_of("Mary (Jones, widow) Lee 1850 of Bath, deed", :last_word)
    == "Mary Jones widow Lee of Bath"
  expect words_of("Lee (Lea; (or, Leigh), Li) [sic], Ann", :surname_first)
    == "Lee Lea or Leigh Li sic"
  expect words_of("12, Mary (Jones, widow), Lee Snr, deed", :third_column) == "Lee Snr"
  expect words_of(`"Lee, Ann",deed`, :surname_first) == "Lee Ann"
  expect words_of("Lee, Ann\tdeed", :surname_first) == "Lee Ann"
}

test "a round bracket doesn't take in the other cells if it's left open, or is round them all" {
  expect words_of("Lee (Lea, Ann", :surname_first) == "Lee Lea"
  expect words_of("(12, Lee Snr, Ann)", :second_column) == "Lee Snr"
}

test "a ditto mark doesn't bring the later cells' words into the surname's cell" {
  expect words_of(`" Eliza, witness Jones`, :surname_first) == "Eliza"
  expect words_of(`Mary (Lee, widow) "; witness Jones`, :last_word) == "Mary Lee widow"
  expect words_of(`" Lee, Ann ",deed`, :surname_first) == "Lee"
  expect words_of(`" Lee, Ann",deed`, :surname_first) == "Lee Ann"
  expect words_of("\" Lee, Ann\tdeed", :surname_first) == "Lee Ann"
}

test "every line that isn't blank is an entry" (text: Text, layout: Layout) {
  expect entries_in(text, layout).size
    == text.lines().count(line => not unicode.trim(line).is_empty())
}
