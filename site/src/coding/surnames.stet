// The surnames among the entries that were found.
import ./lists { distinct }
import ./search { Hit }

// `written` is how the index first writes it, and `codes` are those that it shares.
pub data Surname { key letters: Text, written: Text, entries: Size, codes: List<Text> }

// The largest count comes first, and ties keep the index's order.
pub fn surnames_found(hits: [Hit]) -> List<Surname> {
  // Each surname is there once, with the number of its entries, so the counts add up to them all.
  claim result.all_distinct(surname => surname.letters)
  claim every hit in hits {
    any surname in result { surname.letters == hit.letters }
  }

  claim every surname in result {
    own = hits.filter(hit => hit.letters == surname.letters)
    surname.entries == own.size > 0 and surname.written == own[0].entry.surname
  }

  claim result.sum(surname => surname.entries) == hits.size
  claim every i in 1..result.size { result[i - 1].entries >= result[i].entries }
  claim never panics

  groups = hits.group_by(hit => hit.letters)
  surnames = groups.values().map(surname_of)

  // Each hit is in one group, and each group gives one surname.
  proof sum_by_groups(hits, hit => hit.letters, groups, _ => 1)
  prove groups.entry_list().sum(it => it.value.size) == hits.size

  prove every i, it in groups.entry_list() {
    surnames[i].letters == it.key and surnames[i].entries == it.value.size
  }

  prove every hit in hits {
    any surname in surnames { surname.letters == hit.letters }
  }

  prove surnames.sum(surname => surname.entries) == hits.size
  surnames.sorted_by(surname => -surname.entries)
}

// Entries with the same letters share the same codes, so the first speaks for them all.
fn surname_of(hits: [Hit]) -> Surname {
  require hits.size > 0
  claim result.letters == hits[0].letters and result.written == hits[0].entry.surname
  claim result.entries == hits.size
  claim every code: Text {
    result.codes.has(code) == any it in hits[0].evidence { it.found.codes.has(code) }
  }

  first = hits[0]
  codes = first.evidence.sorted_by(it => Int(it.method)).flat_map(it => it.found.codes)
  Surname {
    letters: first.letters,
    written: first.entry.surname,
    entries: hits.size,
    codes: distinct(codes),
  }
}
