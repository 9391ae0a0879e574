// The surnames among the entries that were found.
import ./branches { distinct }
import ./matching { Method }
import ./search { Hit }

// `written` is how the index first writes it, and `codes` are those that it shares.
pub data Surname { key letters: Text, written: Text, entries: Size, codes: List<Text> }

// The largest count comes first, and ties keep the index's order.
pub fn surnames_found(hits: [Hit]) -> List<Surname> {
  hits.group_by(hit => hit.letters).values().map(surname_of).sorted_by(it => -it.entries)
}

// Entries with the same letters share the same codes, so the first speaks for them all.
fn surname_of(hits: [Hit]) -> Surname {
  require hits.size > 0

  first = hits[0]
  codes = Method.all.flat_map(
    method => first.evidence.filter(it => it.method == method).flat_map(it => it.found.codes)
  )
  Surname {
    letters: first.letters,
    written: first.entry.surname,
    entries: hits.size,
    codes: distinct(codes),
  }
}
