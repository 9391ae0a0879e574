// Each is one thing that can be typed, beside the letters that it should be read as.
table Typed  | text: Str  | letters: Str {
  capital    | "Z"        | "Z"
  small      | "a"        | "A"
  accented   | "É"        | "E"
  combining  | "o\u{308}" | "O"
  stroked    | "ø"        | "O"
  dotless    | "ı"        | "I"
  sharp_s    | "ß"        | "SS"
  capital_ss | "ẞ"        | "SS"
  thorn      | "Þ"        | "TH"
  ligature   | "œ"        | "OE"
  space      | "\u{a0}"   | ""
  apostrophe | "’"        | ""
  digit      | "7"        | ""
  before_a   | "@"        | ""
  after_z    | "["        | ""
  cyrillic   | "в"        | ""
}

test "each thing that's typed is read the same way wherever it stands" (name: List<Typed>) {
  expect text_of(letters_of(name.map(it => Text(it.text)).join("")))
    == name.map(it => Text(it.letters)).join("")
}

test "the letters A to Z are read as themselves, in either case" (letters: Letters) {
  expect letters_of(text_of(letters)) == letters
  expect letters_of(text_of(letters).lower_ascii()) == letters
}

test "no letter of the European Latin alphabets is lost" {
  for number in 0xc0..0x180 {
    char = Char.of(number) else panic("these are all characters")
    expect (char, letters_of("{char}").is_empty()) == (char, char is '×' | '÷')
  }
}
