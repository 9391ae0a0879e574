// Follows every reading of every step, to find all the codes that a name can have.
import ./lists { distinct }
import ./steps { Step, spells, ways_to_read }

// Each fork can double the codes, so a name has to stop somewhere before the page freezes. One
// that has more is refused outright, since a list that was cut short would hide matches.
pub const max_codes = 500

// A name's steps, and the codes that they lead to. A name that's silent throughout has none.
pub type Trail { pub readonly steps: List<Step>, pub readonly codes: List<Text> }
  claim every code: Text { @codes.has(code) == (code != "" and spells(@steps, code)) }
  claim @codes.all_distinct(code => code)
  claim not outgrows_limit(@steps)

// Whether there are more than 500 different codes after some of the steps. The number is written
// again here, so that a slip in `max_codes` can't change what's claimed too.
pub spec fn outgrows_limit(steps: [Step]) -> Bool {
  any count in 0..=steps.size { has_too_many_codes(steps[..count]) }
}

pub spec fn has_too_many_codes(steps: [Step]) -> Bool {
  any codes: List<Text> { codes.size > 500 and are_codes_of(codes, steps) }
}

pub spec fn are_codes_of(codes: [Text], steps: [Step]) -> Bool {
  codes.all_distinct(code => code) and every code in codes { code != "" and spells(steps, code) }
}

// Returns none if there are too many codes.
pub fn Trail.of(steps: [Step]) -> Trail? {
  claim if result is some(trail) { trail.steps == steps }
  claim if result is none { ways_to_read(steps) > max_codes }
  claim (result is none) == outgrows_limit(steps)

  codes = try codes_after(steps)
  Trail { steps, codes: codes.filter(code => code != "") }
}

// The codes as they stand after the first `count` steps, which may include an empty one.
pub fn Trail.codes_so_far(self, count: Size) -> List<Text> {
  require count <= @steps.size
  claim every code: Text { result.has(code) == spells(@steps[..count], code) }
  claim result.all_distinct(code => code)
  claim never panics

  codes_after(@steps[..count]) else panic("a trail's first steps have no more codes than it has")
}

// Codes to look for, with all that they begin with, so that a branch can be judged in one look.
pub type Sought { pub readonly codes: List<Text>, beginnings: Set<Text> }
  claim every code: Text { @beginnings.has(code) == begins_any(@codes, code) }

pub fn Sought.new(codes: [Text]) -> Sought {
  claim result.codes == codes

  Sought { codes, beginnings: Set.of(codes.flat_map(beginnings_of)) }
}

fn beginnings_of(code: Text) -> List<Text> {
  claim every start: Text { result.has(start) == code.starts_with(start) }

  List.filled_by(code.size + 1, size => Text(code.first_bytes(size)))
}

// Those of `sought` that the steps can spell. It drops a branch as soon as that can't become one of
// them, so it's quick, and never has to refuse a name for having too many codes.
pub fn codes_among(sought: Sought, steps: [Step]) -> List<Text> {
  claim every code: Text {
    result.has(code) == (sought.codes.has(code) and spells(steps, code))
  }

  var codes: List<Text> = [""]
  for done, step in steps {
    // Only branches that lead nowhere have been dropped.
    invariant are_beginnings(codes, sought.codes, steps[..done])

    longer = if codes.is_empty() { [] } else { branch(codes, step.readings) }
    kept = longer.filter(code => sought.beginnings.has(code))
    proof one_more_step_toward(sought.codes, steps[..done + 1], codes, longer, kept)
    codes = kept
  }

  if codes.is_empty() { [] } else { sought.codes.filter(code => codes.has(code)) }
}

spec fn begins_any(sought: [Text], code: Text) -> Bool { sought.any(it => it.starts_with(code)) }

// The steps spell each of these codes, and none that could become one that's sought is missing.
spec fn are_beginnings(codes: [Text], sought: [Text], steps: [Step]) -> Bool {
  (every code in codes { spells(steps, code) }) and every code: Text {
    if spells(steps, code) and begins_any(sought, code) { codes.has(code) }
  }
}

proof fn one_more_step_toward(
  sought: [Text],
  steps: [Step],
  codes: [Text],
  longer: [Text],
  kept: [Text],
) {
  require steps.size > 0 and are_beginnings(codes, sought, steps[..steps.size - 1])
  require is_branched(codes, steps[steps.size - 1].readings, longer)
  require every code: Text {
    kept.has(code) == (longer.has(code) and begins_any(sought, code))
  }

  claim are_beginnings(kept, sought, steps)
}

fn codes_after(steps: [Step]) -> List<Text>? {
  claim if result is some(codes) {
    codes.all_distinct(code => code) and every code: Text { codes.has(code) == spells(steps, code) }
  }

  claim if result is none { ways_to_read(steps) > max_codes }
  claim (result is none) == outgrows_limit(steps)

  var codes: List<Text> = [""]
  proof counts_every_code(steps[..0], codes)
  for done, step in steps {
    // The codes are just those that the steps so far can spell.
    invariant every code: Text { codes.has(code) == spells(steps[..done], code) }
    invariant codes.size <= ways_to_read(steps[..done]) and codes.all_distinct(code => code)

    // No earlier step had too many, which is why `codes_so_far` can go back to any of them.
    invariant every count in 0..=done { not has_too_many_codes(steps[..count]) }

    longer = branch(codes, step.readings)
    proof one_more_step(steps[..done + 1], codes, longer)
    codes = longer
    proof counts_every_code(steps[..done + 1], codes)
    if codes.count(code => code != "") > max_codes { return none }
  }

  codes
}

proof fn one_more_step(steps: [Step], codes: [Text], longer: [Text]) {
  require steps.size > 0
  require every code: Text { codes.has(code) == spells(steps[..steps.size - 1], code) }
  require is_branched(codes, steps[steps.size - 1].readings, longer)
  claim every code: Text { longer.has(code) == spells(steps, code) }
}

proof fn counts_every_code(steps: [Step], codes: List<Text>) {
  require codes.all_distinct(code => code)
  require every code: Text { codes.has(code) == spells(steps, code) }
  claim has_too_many_codes(steps) == (codes.count(code => code != "") > max_codes)

  spec audible = codes.filter(code => code != "")
  prove are_codes_of(audible, steps)
  prove every others: List<Text> {
    if are_codes_of(others, steps) { others.size <= audible.size }
  } by {
    pigeonhole(others, code => code, audible)
  }
}

spec fn is_branched(codes: [Text], readings: [Text], longer: [Text]) -> Bool {
  (every code in codes {
    every reading in readings { longer.has(code + reading) }
  })
    and every made in longer {
      any code in codes {
        any reading in readings { made == code + reading }
      }
    }
}

// Adds each reading to each code. Branches that arrive at the same code become one.
fn branch(codes: [Text], readings: [Text]) -> List<Text> {
  claim is_branched(codes, readings, result)
  claim result.size <= codes.size * readings.size and result.all_distinct(code => code)

  var longer = List<Text>()
  for done, code in codes {
    invariant longer.size == done * readings.size

    longer.append(readings.map(reading => code + reading))
  }

  distinct(longer)
}
