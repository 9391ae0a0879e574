// Compares the whole search with a plain model, which is written from the rules in README.md and
// not from the code.
import ./helpers { Outcome, search_for, trail }
import ./surnames { surnames_found }

table Name | text: Str     | letters: Str {
  brown    | "Brown"       | "BROWN"
  capitals | "BROWN"       | "BROWN"
  browne   | "Browne"      | "BROWNE"
  byrne    | "Byrne"       | "BYRNE"
  o_byrne  | "O'Byrne"     | "OBYRNE"
  obyrne   | "Obyrne"      | "OBYRNE"
  burns    | "Burns"       | "BURNS"
  kelly    | "Kelly"       | "KELLY"
  cully    | "Cully"       | "CULLY"
  de_kelly | "DeKelly"     | "DEKELLY"
  dekelly  | "Dekelly"     | "DEKELLY"
  van_der  | "VanDerBrown" | "VANDERBROWN"
}

table short_form(name: Name) -> Name? {
  :o_byrne  => Name.byrne
  :de_kelly => Name.kelly
  :van_der  => Name.brown
  else      => none
}

const codes: List<List<Text>> =
  Name.all.map(name => Method.all.flat_map(method => trail(name.text, method).codes))

// A line with no surname is a ditto, and `aside` goes in brackets in the surname's cell.
data Line { surname: Name?, aside: Name? }

// These share no code with a Name. Some are typed ahead of `also`, so that the ten places fill up.
const strangers: List<Text> = [
  "Adams", "Evans", "Fox", "Hill", "Irwin", "James", "Moore", "Smith", "Todd", "West",
]

type Crowd = Size where it <= 10
data Visit { lines: List<Line>, first: Name, crowd: Crowd, also: List<Name>, ruled_out: List<Name> }

// The lines in the table, the spellings found, and each word and line in the net.
data Shown { kept: List<Size>, listed: List<Text>, netted: List<(Text, Size)> }

fn shown(visit: Visit) -> Shown {
  index = visit.lines.map(line => {
    aside = if line.aside is some(name) { " ({name.text})" } else { "" }
    "{line.surname?.text else "do."}{aside}, Ann"
  })

  also = strangers[..visit.crowd] + visit.also.map(name => Text(name.text))
  Outcome { hits, kept, groups } = search_for(
    visit.first.text,
    index.join("\n"),
    :surname_first,
    also: also.join(", "),
    ruled_out: visit.ruled_out.map(name => Text(name.text)),
  )

  Shown {
    kept: kept.map(hit => hit.entry.line),
    listed: surnames_found(hits)
      .map(it => "{it.written} {it.entries} {it.codes.sorted().join(" ")}"),
    netted: groups.flat_map(it => it.entries.map(entry => (read_as(it.word), entry.line))).sorted(),
  }
}

// Those that have one of the ten places, or repeat one that's searched.
fn Visit.typed(self) -> List<Name> {
  var typed: List<Name> = [@first], places: Int = 10 - @crowd
  for name in @also {
    if typed.all(it => it.letters != name.letters) {
      if places == 0 { continue }
      places -= 1
    }

    typed.push(name)
  }

  typed
}

fn Visit.searched(self) -> List<Name> { @typed() + @typed().filter_map(short_form) }

fn Visit.shared(self, name: Name) -> List<Text> {
  codes[Int(name)].filter(code => @searched().any(it => codes[Int(it)].has(code))).sorted()
}

fn Visit.rules_out(self, name: Name) -> Bool {
  @ruled_out.any(it => it.letters == name.letters)
    and @typed().all(it => it.letters != name.letters)
}

fn modeled(visit: Visit) -> Shown {
  var kept = List<Size>(), found = List<Name>(), netted = Set<(Text, Size)>(), surname: Name? = none
  for i, line in visit.lines {
    if line.surname is not none { surname = line.surname }
    var is_found = false
    if surname is some(name) and not visit.shared(name).is_empty() {
      is_found = true
      found.push(name)
      if not visit.rules_out(name) {
        kept.push(i + 1)
        continue
      }
    }

    for word in [line.surname, line.aside].filter_map(it => it) {
      if visit.shared(word).is_empty() or (is_found and visit.rules_out(word)) { continue }
      netted.add((Text(word.letters), i + 1))
    }
  }

  var listed = List<Text>()
  for count in reverse 1..=found.size {
    for i, name in found {
      is_first = found[..i].all(it => it.letters != name.letters)
      if is_first and found.count(it => it.letters == name.letters) == count {
        listed.push("{name.text} {count} {visit.shared(name).join(" ")}")
      }
    }
  }

  Shown { kept, listed, netted: netted.keys().sorted() }
}

test "the table, the spellings found and the net are as a plain model has them" (visit: Visit) {
  expect shown(visit) == modeled(visit)
}

test "a ruling takes nothing out of the net" (visit: Visit) {
  netted = shown(visit).netted
  expect shown(Visit { ..visit, ruled_out: [] }).netted.all(it => netted.has(it))
}

test "one more spelling, wherever it's typed, takes nothing out of the table" (
  visit: Visit,
  name: Name,
  at: u8,
) {
  // One that's typed in front of ten others pushes the last out, so the places aren't filled here.
  fewer = Visit { ..visit, crowd: 0 }
  var more = copy fewer
  more.also.insert(at % (visit.also.size + 1), name)
  kept = shown(more).kept
  expect shown(fewer).kept.all(line => kept.has(line))
}

test "one more spelling at the end takes nothing out of the table, however full the list is" (
  visit: Visit,
  name: Name,
) {
  kept = shown(Visit { ..visit, also: visit.also + [name] }).kept
  expect shown(visit).kept.all(line => kept.has(line))
}
