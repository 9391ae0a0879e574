// Proofs about the search as a whole, from what's typed to the entries in the table. The net's own
// is in net.stet.
import ./added { one_more_keeps_the_rest, read_added, read_pieces }
import ./comparison { Both }
import ./letters { letters_of, read_as }
import ./matching { Method, trail_of }
import ./rulings { Rulings, is_ruled_out }
import ./search { CodedEntry, Hit, Target, added_targets, has_code, is_sought, search }
import ./sound_rules { Rule }

// An entry that shares a code is in the table just when its own surname isn't ruled out. The others
// that share one are as many as the search found beyond the table, which is the summary's count.
pub proof fn each_entry_is_kept_or_counted(
  index: [CodedEntry],
  targets: [Target],
  rulings: Rulings,
) {
  spec hits = search(index, targets)
  spec sought = index.filter(it => is_sought(it, targets))
  claim rulings.kept(hits).map(hit => hit.entry)
    == sought.filter(it => not rulings.hides(it.letters)).map(it => it.entry)
  claim hits.size - rulings.kept(hits).size == sought.count(it => rulings.hides(it.letters))

  keeps_alike(hits, sought, rulings)
}

proof fn keeps_alike(hits: [Hit], sought: [CodedEntry], rulings: Rulings) {
  require hits.size == sought.size
  require every i, hit in hits {
    hit.entry == sought[i].entry and hit.letters == sought[i].letters
  }

  claim hits.filter(it => not rulings.hides(it.letters)).map(it => it.entry)
    == sought.filter(it => not rulings.hides(it.letters)).map(it => it.entry)

  if hits.size > 0 {
    keeps_alike(hits[..hits.size - 1], sought[..hits.size - 1], rulings)
  }
}

// An entry that shares a code with a searched short form is found, with that code under that short
// form. It's then in the table, unless its own surname is ruled out, when it's counted as above.
pub proof fn short_forms_miss_nothing(
  index: [CodedEntry],
  field: Str,
  names: Both<Text>,
  rules: [Rule],
  targets: [Target],
  ruled_out: [Text],
  coded: CodedEntry,
  short: Text,
  method: Method,
  code: Text,
) {
  spec added = read_added(field, names)
  spec hits = search(index, targets)
  spec typed = added.typed(names)
  spec kept = Rulings(ruled_out, typed).kept(hits)

  require every target in added_targets(added.searched(), rules) { targets.has(target) }
  require added.short_forms.has(short) and index.has(coded) and has_code(coded, method, code)
  require trail_of(letters_of(short), method, rules) is some(trail) and trail.codes.has(code)

  claim any hit in hits {
    hit.entry == coded.entry
      and hit.letters == coded.letters
      and is_shown_under(hit, short, method, code)
  }

  claim every hit in hits {
    kept.has(hit) == not is_ruled_out(hit.letters, ruled_out, typed)
  }

  prove added.searched().has(short)
  prove any target in targets {
    target.source is :added(_, name)
      and name == short
      and target.method == method
      and target.trail.codes.has(code)
  }
}

pub spec fn is_shown_under(hit: Hit, spelling: Text, method: Method, code: Text) -> Bool {
  any it in hit.evidence {
    it.source is :added(_, name)
      and name == spelling
      and it.method == method
      and it.found.codes.has(code)
  }
}

// Searching for more spellings, and so for more codes, never takes an entry out of the table.
pub proof fn more_spellings_lose_nothing(
  index: [CodedEntry],
  ruled_out: [Text],
  typed: [Text],
  targets: [Target],
  more_typed: [Text],
  more_targets: [Target],
) {
  require every name in typed { more_typed.any(it => read_as(it) == read_as(name)) }
  require every target in targets {
    more_targets.any(it => it.method == target.method and it.trail == target.trail)
  }

  spec rulings = Rulings(ruled_out, typed)
  spec more_rulings = Rulings(ruled_out, more_typed)
  spec hits = search(index, targets)
  spec more_hits = search(index, more_targets)
  claim every hit in rulings.kept(hits) {
    any it in more_rulings.kept(more_hits) { it.entry == hit.entry }
  }

  // No ruling comes into force, and each entry that was found still is.
  prove every letters: Text {
    if more_rulings.hides(letters) { rulings.hides(letters) }
  }

  prove every hit in hits {
    any coded in index {
      is_sought(coded, targets) and coded.entry == hit.entry and coded.letters == hit.letters
    }
  }

  prove every hit in hits {
    any it in more_hits { it.entry == hit.entry and it.letters == hit.letters }
  }
}

// Adding a spelling at the end of the list never takes an entry out of the table, however full the
// list is. `compared` has the codes of the first two spellings.
pub proof fn one_more_spelling_loses_nothing(
  index: [CodedEntry],
  ruled_out: [Text],
  names: Both<Text>,
  rules: [Rule],
  compared: [Target],
  spellings: [Text],
  longer: [Text],
  targets: [Target],
  more_targets: [Target],
) {
  spec before = read_pieces(spellings, names)
  spec after = read_pieces(longer, names)
  spec added = added_targets(before.searched(), rules)
  spec more_added = added_targets(after.searched(), rules)

  require longer.size == spellings.size + 1 and longer[..spellings.size] == spellings
  require targets == compared + added
  require more_targets == compared + more_added

  spec rulings = Rulings(ruled_out, before.typed(names))
  spec more_rulings = Rulings(ruled_out, after.typed(names))
  spec hits = search(index, targets)
  spec more_hits = search(index, more_targets)
  claim every hit in rulings.kept(hits) {
    any it in more_rulings.kept(more_hits) { it.entry == hit.entry }
  }

  one_more_keeps_the_rest(spellings, longer, names)

  // Each spelling's letters are still searched, and so are its codes, which depend on those alone.
  prove every name in before.searched() {
    any it in after.searched() { letters_of(it) == letters_of(name) }
  }

  prove every target in added {
    any name in before.searched() {
      trail_of(letters_of(name), target.method, rules) == target.trail
    }
  }

  prove every target in added {
    any name in after.searched() {
      trail_of(letters_of(name), target.method, rules) == target.trail
    }
  }

  prove every target in added {
    any it in more_added { it.method == target.method and it.trail == target.trail }
  }

  more_spellings_lose_nothing(
    index,
    ruled_out,
    before.typed(names),
    targets,
    after.typed(names),
    more_targets,
  )
}
