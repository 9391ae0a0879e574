import ./drawn_entries { Gap, line_in, surname_in }
import ./layouts { Layout }

fn marked(text: Str) -> Text { with_round_pairs_rewritten(text, pair => "<{pair}>") }

test "only the outermost round brackets that are closed in their cell are rewritten" {
  expect marked("é (a (b) c) d(é)") == "é <(a (b) c)> d<(é)>"
  expect marked("a) (b (c) (d)") == "a) (b <(c)> <(d)>"
  expect marked("(a\tb) (c)") == "(a\tb) <(c)>"
}

test "a bracket gets its partner back if that's right beside the surname, or else is left out" {
  expect surname_in("(Van) Dyke, Al", :surname_first) == "(Van) Dyke"
  expect surname_in("Smith[sic] Jr., Al", :surname_first) == "Smith[sic]"
  expect surname_in("Mary [[S]mit[h]]", :last_word) == "[S]mit[h]"
  expect surname_in("Smit[h?], Al", :surname_first) == "Smith"
  expect surname_in("Mü[ller, Al", :surname_first) == "Müller"
}

table Scrap | text: Str {
  capital   | "S"
  small     | "mith"
  particle  | "van"
  space     | " "
  doubt     | "?"
  slash     | "/"
  year      | "1850"
  suffix    | " Jr."
  stray     | "]"
  unclosed  | "["
}

type Brackets = bare | round | square

fn Brackets.around(self, text: Str) -> Text {
  match self {
    :bare => text
    :round => "({text})"
    :square => "[{text}]"
  }
}

fn has_whole_pairs(text: Str, opening: u8, closing: u8) -> Bool {
  var depth = 0
  for byte in text.bytes {
    if byte == opening { depth += 1 }
    if byte == closing { depth -= 1 }
    if depth < 0 { return false }
  }

  depth == 0
}

test "each bracket in a surname has its partner, wherever the line has brackets" (
  runs: List<(Brackets, List<Scrap>)>,
  outer: Brackets,
  gap: Gap,
) {
  name = runs.map(((it, scraps)) => it.around(scraps.map(scrap => Text(scrap.text)).join("")))
  for layout in Layout.all {
    surname = surname_in(line_in(layout, "Mary", outer.around(name.join("")), gap), layout)
    expect has_whole_pairs(surname, '(', ')') and has_whole_pairs(surname, '[', ']')
  }
}

test "square brackets round some of a surname's letters stay, and round all of them they go" {
  (from, to) = (each(0..5), each(1..=5))
  if from >= to { return }

  letters = "Smith"
  name = "{letters[..from]}[{letters[from..to]}]{letters[to..]}"
  for layout in Layout.all {
    expect surname_in(line_in(layout, "Mary", name, :comma), layout)
      == if to - from == 5 { Text(letters) } else { name }
  }
}
