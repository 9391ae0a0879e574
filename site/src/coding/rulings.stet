// Rules out the surnames of other families, apart from any that's being searched for.
import ./letters { read_as }
import ./search { Hit }
import ./surnames { Surname }

// `waiting` is a surname that was ruled out, but is being searched for now.
pub type Status = kept | ruled_out | searched | waiting

// Both sets hold what the names are read as.
pub type Rulings { made: Set<Text>, searched: Set<Text> }

pub fn Rulings.new(ruled_out: [Text], searched: [Text]) -> Rulings {
  Rulings {
    made: Set.of(ruled_out.map(name => read_as(name))),
    searched: Set.of(searched.map(name => read_as(name))),
  }
}

pub fn Rulings.status(self, letters: Text) -> Status {
  match (@made.has(letters), @searched.has(letters)) {
    (false, false) => :kept
    (true, false) => :ruled_out
    (false, true) => :searched
    (true, true) => :waiting
  }
}

pub fn Rulings.hides(self, letters: Text) -> Bool { @status(letters) == :ruled_out }

// The entries that go in the table.
pub fn Rulings.kept(self, hits: [Hit]) -> List<Hit> { hits.filter(hit => not @hides(hit.letters)) }

// The rulings on surnames that weren't found, which are listed so that they can be brought back.
pub fn unfound(ruled_out: [Text], found: [Surname]) -> List<Surname> {
  var listed = Set.of(found.map(surname => surname.letters))
  var surnames = List<Surname>()
  for written in ruled_out {
    letters = read_as(written)
    if letters.is_empty() or listed.has(letters) { continue }

    listed.add(letters)
    surnames.push(Surname { letters, written, entries: 0, codes: [] })
  }

  surnames
}
