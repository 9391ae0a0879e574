// Searches an index for every code that any spelling has, by either method.
import ./branches { Trail }
import ./comparison { Both, Comparison, Side }
import ./index { Entry, entries_in }
import ./layouts { Layout, is_dittoed, surname_cell }
import ./letters { letters_of, read_as, text_of }
import ./lists { distinct }
import ./matching { Match, Method, match_between, trail_of }
import ./sound_rules { Rule }

// An entry is coded once, and can then be searched again at each keystroke in a spelling.
// `letters` is what its surname is read as.
pub data CodedEntry { entry: Entry, letters: Text, soundex: Trail?, sound_rules: Trail? }

// A spelling that's searched for: one of the two that are compared, or one that was added to them.
pub type Source = compared(Side) | added(position: Size, name: Text)

// The order in which they stand on the page.
pub fn Source.rank(self) -> Int {
  match self {
    :compared(side) => Int(side)
    :added(position, _) => 2 + position
  }
}

// One spelling's codes by one method.
pub data Target { source: Source, method: Method, trail: Trail }

// The codes that an entry shares with one spelling, by one method.
pub data Evidence { source: Source, method: Method, found: Match }

pub data Hit { entry: Entry, letters: Text, evidence: List<Evidence> } where evidence.size > 0

// The match to step through. It's with the earliest spelling that has one, and by the sound rules
// if they match that spelling, since they have more to show.
pub fn Hit.leading_evidence(self) -> Evidence {
  claim @evidence.has(result)
  claim every it in @evidence { result.source.rank() <= it.source.rank() }
  claim never panics

  @evidence.min_by(it => (it.source.rank(), it.method != :sound_rules))
    else panic("a hit has evidence")
}

pub fn code_entry(entry: Entry, rules: [Rule]) -> CodedEntry {
  // An entry's codes are its surname's, and no other part of its line has a say in them.
  claim result.entry == entry and result.letters == read_as(entry.surname)
  claim every method: Method {
    result.trail(method) == trail_of(letters_of(entry.surname), method, rules)
  }

  claim never panics
  claim terminates

  letters = letters_of(entry.surname)
  soundex = trail_of(letters, :soundex, rules)
  sound_rules = trail_of(letters, :sound_rules, rules)
  CodedEntry { entry, letters: text_of(letters), soundex, sound_rules }
}

pub fn CodedEntry.trail(self, method: Method) -> read Trail? {
  match method {
    :soundex => @soundex
    :sound_rules => @sound_rules
  }
}

// Someone has to look over such an entry by eye, since a method gave it no code to search.
pub fn CodedEntry.is_unsearchable(self) -> Bool {
  claim result == not (has_any_code(@soundex) and has_any_code(@sound_rules))
  claim never panics

  Method.all.any(method => (@trail(method)?.codes.size else 0) == 0)
}

pub spec fn has_any_code(trail: Trail?) -> Bool { trail is some(it) and not it.codes.is_empty() }

pub fn targets_in(comparisons: [Comparison]) -> List<Target> {
  // Nothing is searched for but a spelling's own codes, under its own side and method.
  claim every target in result {
    any comparison in comparisons {
      comparison.method == target.method and match target.source {
        :compared(:first) => comparison.trails.first == target.trail
        :compared(:second) => comparison.trails.second == target.trail
        :added(_, _) => false
      }
    }
  }

  // No spelling is missed, and none is searched for twice.
  claim every comparison in comparisons {
    every side: Side {
      if comparison.trails.of(side) is some(trail) {
        any target in result {
          target.source == :compared(side)
            and target.method == comparison.method
            and target.trail == trail
        }
      }
    }
  }

  claim result.size == comparisons.sum(comparison => coded_spellings(comparison))
  claim never panics

  var targets = List<Target>()
  for comparison in comparisons {
    for side in Side.all {
      trail = comparison.trails.of(side) else continue
      targets.push(Target { source: :compared(side), method: comparison.method, trail })
    }
  }

  targets
}

pub spec fn coded_spellings(comparison: Comparison) -> Int {
  (if comparison.trails.first is none { 0 } else { 1 })
    + (if comparison.trails.second is none { 0 } else { 1 })
}

// A spelling that the sound rules refuse is still searched for by Soundex.
pub fn added_targets(added: [Text], rules: [Rule]) -> List<Target> {
  // Nothing is searched for but a spelling's own codes, under its own name and method.
  claim every target in result {
    target.source is :added(position, name)
      and added.get(position) == name
      and trail_of(letters_of(name), target.method, rules) == target.trail
  }

  // No spelling is missed, by either method.
  claim every position, name in added {
    every method: Method {
      if trail_of(letters_of(name), method, rules) is some(trail) {
        any target in result {
          target.source == :added(position, name)
            and target.method == method
            and target.trail == trail
        }
      }
    }
  }

  claim never panics

  var targets = List<Target>()
  for position, name in added {
    for method in Method.all {
      trail = trail_of(letters_of(name), method, rules) else continue
      targets.push(Target { source: :added(position, name), method, trail })
    }
  }

  targets
}

pub fn sought_codes(targets: [Target], method: Method) -> List<Text> {
  claim result.all_distinct(code => code)
  claim every code: Text {
    result.has(code) == any it in targets { it.method == method and it.trail.codes.has(code) }
  }

  distinct(targets.filter(it => it.method == method).flat_map(it => it.trail.codes))
}

pub fn search(index: [CodedEntry], targets: [Target]) -> List<Hit> {
  // An entry is listed only with codes that it really shares.
  claim every hit in result {
    any coded in index { is_earned(hit, coded, targets) }
  }

  // No ancestor is missed: each code that an entry shares is listed with that entry.
  claim every coded in index {
    every target in targets {
      every code in target.trail.codes {
        if has_code(coded, target.method, code) {
          any hit in result {
            hit.entry == coded.entry
              and hit.letters == coded.letters
              and shows(hit.evidence, target, code)
          }
        }
      }
    }
  }

  // Each entry that shares a code is listed once, in the index's order, so the total is right.
  claim result.map(hit => (hit.entry, hit.letters))
    == index.filter(coded => is_sought(coded, targets)).map(coded => (coded.entry, coded.letters))

  // Under each code that's sought, as many entries are listed as the index has.
  claim every target in targets {
    every code in target.trail.codes {
      result.count(hit => is_listed_under(hit, target.method, code))
        == index.count(coded => has_code(coded, target.method, code))
    }
  }

  claim never panics

  soundex = Set.of(sought_codes(targets, :soundex))
  sound_rules = Set.of(sought_codes(targets, :sound_rules))
  var hits = List<Hit>()
  for coded in index {
    invariant every hit in hits {
      any it in index { is_earned(hit, it, targets) }
    }

    if hit_for(coded, targets, soundex, sound_rules) is some(hit) { hits.push(hit) }
  }

  hits
}

fn has_one_of(trail: Trail?, codes: Set<Text>) -> Bool {
  trail is some(it) and it.codes.any(code => codes.has(code))
}

pub spec fn has_code(coded: CodedEntry, method: Method, code: Text) -> Bool {
  (if method == :soundex { coded.soundex } else { coded.sound_rules }) is some(trail)
    and trail.codes.has(code)
}

pub spec fn is_sought(coded: CodedEntry, targets: [Target]) -> Bool {
  any target in targets {
    any code in target.trail.codes { has_code(coded, target.method, code) }
  }
}

pub spec fn is_earned(hit: Hit, coded: CodedEntry, targets: [Target]) -> Bool {
  hit.entry == coded.entry
    and hit.letters == coded.letters
    and not hit.evidence.is_empty()
    and every evidence in hit.evidence {
      any target in targets { is_shared(evidence, coded, target) }
    }
}

pub spec fn is_shared(evidence: Evidence, coded: CodedEntry, target: Target) -> Bool {
  evidence.source == target.source
    and evidence.method == target.method
    and every code in evidence.found.codes {
      target.trail.codes.has(code) and has_code(coded, target.method, code)
    }
}

pub spec fn shows(evidence: [Evidence], target: Target, code: Text) -> Bool {
  any it in evidence {
    it.source == target.source and it.method == target.method and it.found.codes.has(code)
  }
}

pub spec fn is_listed_under(hit: Hit, method: Method, code: Text) -> Bool {
  any evidence in hit.evidence { evidence.method == method and evidence.found.codes.has(code) }
}

// The two sets have the targets' codes by each method.
fn hit_for(
  coded: CodedEntry,
  targets: [Target],
  soundex: Set<Text>,
  sound_rules: Set<Text>,
) -> Hit? {
  proved require every target in targets {
    every code in target.trail.codes {
      if target.method == :soundex { soundex.has(code) } else { sound_rules.has(code) }
    }
  }

  claim (result is not none) == is_sought(coded, targets)
  claim if result is some(hit) { is_earned(hit, coded, targets) }
  claim every target in targets {
    every code in target.trail.codes {
      if has_code(coded, target.method, code) {
        result is some(hit) and shows(hit.evidence, target, code)
      }
    }
  }

  claim every target in targets {
    every code in target.trail.codes {
      has_code(coded, target.method, code)
        == (result is some(hit) and is_listed_under(hit, target.method, code))
    }
  }

  // Most entries share nothing, and needn't be tried against each spelling.
  if not (has_one_of(coded.soundex, soundex) or has_one_of(coded.sound_rules, sound_rules)) {
    return none
  }

  evidence = targets.filter_map(target => evidence_for(coded, target))
  if evidence.is_empty() {
    none
  } else {
    Hit { entry: coded.entry, letters: coded.letters, evidence }
  }
}

fn evidence_for(coded: CodedEntry, target: Target) -> Evidence? {
  found = try match_between(target.trail, try coded.trail(target.method))
  Evidence { source: target.source, method: target.method, found }
}

// A code to look under, which of the compared spellings have it, and how many of the hits do.
pub data Tally { key code: Text, belongs_to: Both<Bool>, entries: Int }

pub fn tallies(method: Method, targets: [Target], hits: [Hit]) -> List<Tally> {
  // Each code of any spelling is there once, and no other.
  claim result.all_distinct(tally => tally.code)
  claim every code: Text {
    (any tally in result { tally.code == code })
      == any target in targets { target.method == method and target.trail.codes.has(code) }
  }

  claim every tally in result {
    tally.belongs_to.first == is_code_of(:first, method, targets, tally.code)
      and tally.belongs_to.second == is_code_of(:second, method, targets, tally.code)
      and tally.entries == hits.count(hit => is_listed_under(hit, method, tally.code))
  }

  claim never panics

  own = targets.filter(target => target.method == method)
  sought_codes(targets, method).map(code => Tally {
    code,
    belongs_to: Both {
      first: own.any(it => it.source == :compared(:first) and it.trail.codes.has(code)),
      second: own.any(it => it.source == :compared(:second) and it.trail.codes.has(code)),
    },
    entries: hits.count(
      hit => hit.evidence.any(it => it.method == method and it.found.codes.has(code))
    ),
  })
}

pub spec fn is_code_of(side: Side, method: Method, targets: [Target], code: Text) -> Bool {
  any it in targets {
    it.source == :compared(side) and it.method == method and it.trail.codes.has(code)
  }
}

// The count beside a code is the number of entries in the whole index that have that code by that
// method, however many spellings or methods found them.
pub proof fn counts_are_true(index: [CodedEntry], targets: [Target], method: Method) {
  claim every tally in tallies(method, targets, search(index, targets)) {
    tally.entries == index.count(coded => has_code(coded, method, tally.code))
  }
}

// A dittoed entry is found by just the spellings that find the entry above it, and with the same
// codes. With no entry above, it has no surname.
pub proof fn dittos_follow_the_entry_above(index: Str, layout: Layout, rules: [Rule], at: Size) {
  spec entries = entries_in(index, layout)

  require at < entries.size
  require is_dittoed(surname_cell(index.lines()[entries[at].line - 1], layout), layout)

  spec dittoed = code_entry(entries[at], rules)
  claim if at > 0 {
    every method: Method {
      every code: Text {
        has_code(dittoed, method, code)
          == has_code(code_entry(entries[at - 1], rules), method, code)
      }
    }
  }

  claim if at == 0 { dittoed.entry.surname == "" }
}
