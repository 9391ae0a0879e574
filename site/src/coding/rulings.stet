// Rules out the surnames of other families, apart from any that was typed and is being searched
// for. A short form wasn't typed, so it can be ruled out though it's searched.
import ./letters { read_as }
import ./search { Hit }
import ./surnames { Surname }

// `waiting` is a surname that was ruled out, but is typed now.
pub type Status = kept | ruled_out | typed | waiting

// Both sets hold what the names are read as.
pub type Rulings { made: Set<Text>, typed: Set<Text> }

pub fn Rulings.new(ruled_out: [Text], typed: [Text]) -> Rulings {
  claim every letters: Text {
    result.hides(letters) == is_ruled_out(letters, ruled_out, typed)
  }

  claim never panics

  Rulings {
    made: Set.of(ruled_out.map(name => read_as(name))),
    typed: Set.of(typed.map(name => read_as(name))),
  }
}

// Only a ruling on these very letters counts, and not while they're typed.
pub spec fn is_ruled_out(letters: Text, ruled_out: [Text], typed: [Text]) -> Bool {
  (any name in ruled_out { read_as(name) == letters })
    and every name in typed { read_as(name) != letters }
}

pub fn Rulings.status(self, letters: Text) -> Status {
  match (@made.has(letters), @typed.has(letters)) {
    (false, false) => :kept
    (true, false) => :ruled_out
    (false, true) => :typed
    (true, true) => :waiting
  }
}

pub fn Rulings.hides(self, letters: Text) -> Bool { @status(letters) == :ruled_out }

// The entries that go in the table.
pub fn Rulings.kept(self, hits: [Hit]) -> List<Hit> { hits.filter(hit => not @hides(hit.letters)) }

// The rulings on surnames that weren't found, which are listed so that they can be brought back.
pub fn unfound(ruled_out: [Text], found: [Surname]) -> List<Surname> {
  // No ruling is out of sight, and no surname is listed twice.
  claim every name in ruled_out {
    read_as(name) == "" or is_listed(read_as(name), found) or is_listed(read_as(name), result)
  }

  claim result.all_distinct(surname => surname.letters)
  claim every surname in result {
    surname.entries == 0 and not is_listed(surname.letters, found)
  }

  claim never panics

  var listed = Set.of(found.map(surname => surname.letters))
  var surnames = List<Surname>()
  for written in ruled_out {
    invariant every it: Text {
      listed.has(it) == (is_listed(it, found) or is_listed(it, surnames))
    }

    letters = read_as(written)
    if letters.is_empty() or listed.has(letters) { continue }

    listed.add(letters)
    surnames.push(Surname { letters, written, entries: 0, codes: [] })
  }

  surnames
}

spec fn is_listed(letters: Text, surnames: [Surname]) -> Bool {
  any it in surnames { it.letters == letters }
}

// With no rulings, the table has all that was found.
pub proof fn no_ruling_hides_nothing(hits: [Hit], typed: [Text]) {
  claim Rulings([], typed).kept(hits) == hits
}
