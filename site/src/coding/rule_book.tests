import ./letters { letters_of }

fn rules_in(text: Str) -> List<Text> { read_rule_book(text).rules.map(rule_text) }

fn mistakes_in(text: Str) -> List<Mistake> {
  read_rule_book(text).problems.map(problem => problem.mistake)
}

test "each kind of line is read" {
  book = read_rule_book("# Notes\r\n\r\nch=k OR sh  # German\r\nKN-, -MB = silent or 6")
  expect book.problems.is_empty()
  expect book.rules == [
    Rule { line: 3, group: letters_of("CH"), place: :anywhere, readings: ["K", "SH"] },
    Rule { line: 4, group: letters_of("KN"), place: :start, readings: ["", "6"] },
    Rule { line: 4, group: letters_of("MB"), place: :end, readings: ["", "6"] },
  ]
}

test "OR can be a reading, and a reading that's given twice counts once" {
  expect rules_in("-OUR = or or er or er") == ["-OUR = OR or ER"]
}

test "each mistake is named" {
  expect mistakes_in("PH F") == [:no_equals_sign]
  expect mistakes_in(" = F") == [:no_group]
  expect mistakes_in("A,, E = F") == [:no_group]
  expect mistakes_in("-A- = F") == [:bad_group("-A-")]
  expect mistakes_in("- = F") == [:bad_group("-")]
  expect mistakes_in("Ü = U") == [:bad_group("Ü")]
  expect mistakes_in("A E = U") == [:bad_group("A E")]
  expect mistakes_in("PH =") == [:no_reading]
  expect mistakes_in("PH = F or") == [:no_reading]
  expect mistakes_in("PH = F/V") == [:bad_reading("F/V")]
  expect mistakes_in("PH = F V") == [:no_or]
  expect mistakes_in("PH = F, V") == [:no_or]
}

test "a mistake leaves the other lines working" {
  expect rules_in("PH = F\nCH =\nW = V") == ["PH = F", "W = V"]
  expect read_rule_book("PH = F\nCH =\nW = V").problems.map(problem => problem.line) == [2]
}

test "a second rule for the same group and place is refused" {
  text = "W = V\nW- = W\nV, W = F"
  expect rules_in(text) == ["W = V", "W- = W", "V = F"]
  expect read_rule_book(text).problems == [Problem { line: 3, mistake: :repeated("W", 1) }]
}

test "the starter rules have no mistakes" { expect mistakes_in(starter_text).is_empty() }

test "a rule that's shown can be typed back in" {
  shown = rules_in(starter_text)
  expect rules_in(shown.join("\n")) == shown
}

type Piece = u8 where it < 12

test "no line is dropped without a word" (pieces: List<Piece>) {
  parts: List<Text> = ["A", "ch", "-", ",", "=", " = ", " or ", " ", "silent", "ß", "7", "="]
  line = pieces.map(piece => parts[piece]).join("")
  book = read_rule_book(line)
  expect line.is_blank() == (book.rules.is_empty() and book.problems.is_empty())
}

test "each mistake has advice that quotes what was written" {
  expect mistakes_in("PH F\n = F\n-a- = F\nPH =\nPH = f/v\nPH = F V\n-E = A\n-e = I")
      .map(it => it.advice())
    == [
      "Put = between the letters and how they sound, as in PH = F.",
      "Some letters are missing before the = or beside a comma.",
      "“-A-” must be letters from A to Z, with a hyphen at one end at most.",
      "A reading is missing. For no sound, write “silent”.",
      "“F/V” must be letters from A to Z, digits or “silent”.",
      "Put “or” between the readings, as in CH = K or SH.",
      "-E already has a rule on line 7. Add the reading there.",
    ]
}

// The claims take notes and capitals off a line just as the code does, so those are tested here.
test "notes, capitals and line endings never change the rules" (note: Text) {
  remark = "#{note.replace("\n", " ")} = X # Y"
  lines = starter_text.lines().map(line => "{line.lower_ascii()}{remark}")
  expect read_rule_book("\u{feff}{lines.join("\r\n")}") == read_rule_book(starter_text)
}
