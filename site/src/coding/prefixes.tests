test short_form {
  "O'Brien"         => "Brien"
  "o’brien"         => "brien"
  " D‘ Arcy "       => "Arcy"
  "De Long"         => "Long"
  "DeLong"          => "Long"
  "DE\u{a0}LONG"    => "LONG"
  "LeÉtang"         => "Étang"
  "van der Berg"    => "Berg"
  "VanDerBerg"      => "Berg"
  "de la  D'Or"     => "Or"
  "VanDerberg"      => "Derberg"
  "DeL Rio"         => "Rio"
  "van Berg de Wit" => "Berg de Wit"
  "De La"           => "La"
  "van der 12"      => "der 12"
  "de O'"           => "O'"
}

test "these have no short form" {
  name = each(
    "Delong",
    "DELONG",
    "dELong",
    "McDonald",
    "Mac Donald",
    "St John",
    "Van",
    "Van ",
    "Van 12",
    "O'",
    "O Brien",
    "OBrien",
    "L'Amour",
    "De-Long",
    "Dé Long",
    "De\u{301} Long",
    "Vander Berg",
    "Jan van Berg",
    "de Иванов",
    "é",
    "",
  )
  expect short_form(name) is none
}

// These are written again from README.md, so that a slip in the code's list shows.
const listed = "Da De Del Della Den Der Di Du La Le Ten Ter Van Von"

test "each word counts in any capitals before a space, but needs a small letter before a capital" {
  for word in listed.words() {
    for written in [Text(word), word.lower_ascii(), word.upper_ascii()] {
      is_small = written != word.upper_ascii()
      expect short_form("{written} Costa") == "Costa" and short_form("{written} costa") == "costa"
      expect short_form("{written}Costa") == if is_small { some(Text("Costa")) } else { none }
      expect short_form("{written}costa") is none and short_form(written) is none
    }
  }
}

test "any run of prefixes comes off, and leaves the name as it was typed" (run: List<(u8, Bool)>) {
  prefixes = "{listed} O' D’".words().list()
  written =
    run.map(((at, is_spaced)) => "{prefixes[at % prefixes.size]}{if is_spaced { " " } else { "" }}")
  expect short_form("{written.join("")}Müller-de Wit")
    == if run.is_empty() { none } else { some(Text("Müller-de Wit")) }
}

test "a short form is the end of its spelling, and has letters and no short form" (typed: Text) {
  for spelling in [Text("de{typed}"), "O'{typed}", "van {typed}"] {
    short = short_form(spelling) else continue
    expect unicode.trim(spelling).ends_with(short) and read_as(short) != ""
    expect short_form(short) is none
  }
}
