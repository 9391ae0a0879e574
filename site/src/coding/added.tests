fn added(field: Str) -> Added { read_added(field, Both { first: "Byrne", second: "Beirne" }) }

const ten = "Adams, Clark, Davis, Evans, Fox, Gray, Hall, Lee, Moore, Owen"

test "a blank or a repeat is ignored, and a piece with no letters is named once" {
  expect added("O'Byrne, Burns, BYRNE, 12,, Иванов,béirne , 12 , obyrne,\u{a0}van Buren ")
    == Added {
      placed: ["O'Byrne", "Burns", "van Buren"],
      short_forms: ["Buren"],
      too_long: [],
      too_many: [],
      no_letters: ["12", "Иванов"],
    }

  expect added("") == Added { placed: [], too_long: [], too_many: [] }
}

test "the first ten are searched, and each of the rest is named once" {
  expect added(ten).searched().join(", ") == ten and added(ten).too_many == []
  result = added("12, Byrne, {ten}, Burns, fox, BURNS, Byrnes")
  expect result.searched().join(", ") == ten and result.too_many == ["Burns", "Byrnes"]
}

test "a spelling may have 60 characters, however many bytes they take" {
  (fits, long) = ("é".repeat(60), "a".repeat(61))
  expect added("  {fits}  , {long}, {long}")
    == Added { placed: [fits], too_long: [long], too_many: [] }
}

test "one that's too long takes no place, and doesn't keep out a shorter way of writing it" {
  long = "Fox{"-".repeat(60)}"
  result = added("{long}, {ten}, Owen{"-".repeat(60)}")
  expect result.searched().join(", ") == ten and result.too_long == [long] and result.too_many == []
}

table Piece | text: Str   | has_letters: Bool {
  plain     | "Kelly"     | true
  accented  | "Müller"    | true
  spaced    | "Mc Donald" | true
  joined    | "Fox & Orr" | true
  cyrillic  | "Иванов"    | false
  greek     | "Πέτρος"    | false
  year      | "1850"      | false
  blank     | ""          | false
}

table Separator | text: Str {
  comma         | ","
  semicolon     | ";"
  slash         | "/"
  tab           | "\t"
  padded        | "\u{a0}; "
}

test "each piece of a list is searched or is named, whatever separates them" (
  list: List<(Piece, Separator)>,
) {
  result = added(list.map(((piece, after)) => piece.text + after.text).join(""))
  pieces = Set.of(list.map(it => it.0)).keys().filter(piece => piece != :blank)
  expect result == Added {
    placed: pieces.filter(piece => piece.has_letters).map(piece => Text(piece.text)),
    too_long: [],
    too_many: [],
    no_letters: pieces.filter(piece => not piece.has_letters).map(piece => Text(piece.text)),
  }
}

test "a piece with no letters takes none of the ten places" {
  expect added("Иванов; 12/{ten}").searched().join(", ") == ten
}

fn beside(first: Str, field: Str, second: Str = "") -> Added {
  read_added(field, Both { first: Text(first), second: Text(second) })
}

test "short forms come last, in their spellings' order, and none repeats a spelling" {
  result = beside("van der Berg", "De Long, Du Bois, Kelly, LeBerg, BOIS", second: "O'Brien")
  expect result.searched().join(", ") == "De Long, Du Bois, Kelly, LeBerg, BOIS, Berg, Brien, Long"
  expect result.short_forms == ["Berg", "Brien", "Long"]
  expect beside("O'Brien", "", second: "Brien").searched() == []
}

test "short forms take none of the ten places, and one that's typed past them isn't left out" {
  result = beside("O'Brien", "{ten}, long, Berg", second: "DeLong")
  expect result.searched().join(", ") == "{ten}, Brien, Long"
  expect result.short_forms == ["Brien", "Long"] and result.too_many == ["Berg"]
  expect beside("O'Brien", "De " + ten.replace(", ", ", De ")).short_forms.join(", ")
    == "Brien, {ten}"
}

test "a spelling that the limits leave out gives no short form" {
  expect beside("Byrne", "{ten}, DeLong").too_many == ["DeLong"]
  expect beside("Byrne", "De Long{"-".repeat(54)}").searched() == []
}

test "a repeat still gives its short form" {
  expect beside("Delong", "DeLong").searched() == ["Long"]
  expect beside("Byrne", "Obrien, O'Brien").searched() == ["Obrien", "Brien"]
}

test "a short form isn't split at a comma, and is searched however long it is" {
  expect beside("O'Brien, Nora", "").short_forms == ["Brien, Nora"]
  long = "a".repeat(61)
  expect beside("O'{long}", "")
    == Added { placed: [], short_forms: [long], too_long: [], too_many: [] }
}
