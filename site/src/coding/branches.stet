// Follows every reading of every step, to find all the codes that a name can have.
import ./steps { Step, spells, ways_to_read }

// Each fork can double the codes, so a name has to stop somewhere before the page freezes. One
// that has more is refused outright, since a list that was cut short would hide matches.
pub const max_codes = 500

// A name's steps, and the codes that they lead to. A name that's silent throughout has none.
pub type Trail { pub readonly steps: List<Step>, pub readonly codes: List<Text> }
  claim every code: Text { @codes.has(code) == (code != "" and spells(@steps, code)) }

// Returns none if there are too many codes.
pub fn Trail.of(steps: [Step]) -> Trail? {
  claim if result is some(trail) { trail.steps == steps }
  claim if result is none { ways_to_read(steps) > max_codes }

  codes = try codes_after(steps)
  Trail { steps, codes: codes.filter(code => code != "") }
}

// The codes as they stand after the first `count` steps, which may include an empty one.
pub fn Trail.codes_so_far(self, count: Size) -> List<Text> {
  require count <= @steps.size
  claim every code: Text { result.has(code) == spells(@steps[..count], code) }

  codes_after(@steps[..count]) else panic("a trail's first steps have no more codes than it has")
}

fn codes_after(steps: [Step]) -> List<Text>? {
  claim if result is some(codes) {
    every code: Text { codes.has(code) == spells(steps, code) }
  }

  claim if result is none { ways_to_read(steps) > max_codes }

  var codes: List<Text> = [""]
  for done, step in steps {
    // The codes are just those that the steps so far can spell.
    invariant every code: Text { codes.has(code) == spells(steps[..done], code) }
    invariant codes.size <= ways_to_read(steps[..done])

    longer = branch(codes, step.readings)
    proof one_more_step(steps[..done + 1], codes, longer)
    codes = longer
    if codes.count(code => code != "") > max_codes { return none }
  }

  codes
}

proof fn one_more_step(steps: [Step], codes: [Text], longer: [Text]) {
  require steps.size > 0
  require every code: Text { codes.has(code) == spells(steps[..steps.size - 1], code) }
  require is_branched(codes, steps[steps.size - 1].readings, longer)
  claim every code: Text { longer.has(code) == spells(steps, code) }
}

spec fn is_branched(codes: [Text], readings: [Text], longer: [Text]) -> Bool {
  (every code in codes {
    every reading in readings { longer.has(code + reading) }
  })
    and every made in longer {
      any code in codes {
        any reading in readings { made == code + reading }
      }
    }
}

// Adds each reading to each code. Branches that arrive at the same code become one.
fn branch(codes: [Text], readings: [Text]) -> List<Text> {
  claim is_branched(codes, readings, result)
  claim result.size <= codes.size * readings.size

  var longer = List<Text>()
  for done, code in codes {
    invariant longer.size == done * readings.size

    longer.append(readings.map(reading => code + reading))
  }

  distinct(longer)
}

pub fn distinct(codes: [Text]) -> List<Text> {
  claim every code: Text { result.has(code) == codes.has(code) }
  claim result.size <= codes.size and result.all_distinct(code => code)

  Set.of(codes).keys()
}
