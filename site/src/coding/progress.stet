// How far a name has been read, and whether two half-read names can still come to the same code.
import ./branches { Trail }
import ./steps { Step, spells }

// `taken` counts the steps, and `codes` are the codes as they stand after those.
pub data Progress { taken: Size, codes: List<Text>, is_finished: Bool }

pub fn progress_on(trail: Trail, taken: Size) -> Progress {
  require taken <= trail.steps.size
  claim result.taken == taken and is_on(result, trail)

  Progress { taken, codes: trail.codes_so_far(taken), is_finished: taken == trail.steps.size }
}

pub spec fn is_on(progress: Progress, trail: Trail) -> Bool {
  progress.taken <= trail.steps.size
    and progress.is_finished == (progress.taken == trail.steps.size)
    and progress.codes.all_distinct(code => code)
    and every code: Text {
      progress.codes.has(code) == spells(trail.steps[..progress.taken], code)
    }
}

// Whether the two have a code in common so far.
pub fn Progress.is_level_with(self, other: Progress) -> Bool {
  @codes.any(code => other.codes.has(code))
}

// Whether this name's remaining letters might bring it up to one of the other's codes.
pub fn Progress.may_catch_up_with(self, other: Progress) -> Bool {
  not @is_finished and @codes.any(code => other.codes.any(ahead => ahead.starts_with(code)))
}

pub fn have_parted(first: Progress, second: Progress) -> Bool {
  claim result == not may_yet_match(first, second)

  if first.has_ended_silent() or second.has_ended_silent() { return true }
  if first.is_finished and second.is_finished {
    return not first.codes.any(code => code != "" and second.codes.has(code))
  }

  // Two names that have written nothing yet could still come to any code.
  prove every side in [first, second] {
    if side.codes.has("") and not side.is_finished { may_end_as(side, "A") }
  }

  not first.may_catch_up_with(second) and not second.may_catch_up_with(first)
}

fn Progress.has_ended_silent(self) -> Bool { @is_finished and @codes.all(code => code == "") }

// Whether the two could still share a code, going only by what has been read so far.
pub spec fn may_yet_match(first: Progress, second: Progress) -> Bool {
  any code: Text {
    code != "" and may_end_as(first, code) and may_end_as(second, code)
  }
}

pub spec fn may_end_as(progress: Progress, code: Text) -> Bool {
  if progress.is_finished { return progress.codes.has(code) }
  any start in progress.codes { code.starts_with(start) }
}

pub spec fn share_a_code(first: Trail, second: Trail) -> Bool {
  any code in first.codes { second.codes.has(code) }
}

// Names that are said to have parted never turn out to match, and those that reach their ends
// without parting do.
pub proof fn parting_is_final(first: Trail, second: Trail, one: Progress, other: Progress) {
  require is_on(one, first) and is_on(other, second)
  claim if have_parted(one, other) { not share_a_code(first, second) }
  claim if one.is_finished and other.is_finished and not have_parted(one, other) {
    share_a_code(first, second)
  }

  if first.codes.first_where(code => second.codes.has(code)) is some(shared) {
    codes_only_grow(first.steps, one.taken, shared)
    codes_only_grow(second.steps, other.taken, shared)
  }
}

// Reading on never opens up a code that had been ruled out.
pub proof fn reading_only_narrows(trail: Trail, earlier: Progress, later: Progress) {
  require is_on(earlier, trail) and is_on(later, trail) and earlier.taken <= later.taken
  claim every code: Text {
    if may_end_as(later, code) { may_end_as(earlier, code) }
  }

  prove every code in later.codes {
    any start in earlier.codes { code.starts_with(start) }
  } by {
    codes_only_grow(trail.steps[..later.taken], earlier.taken, code)
  }
}

proof fn codes_only_grow(steps: [Step], taken: Size, code: Text) {
  require taken <= steps.size and spells(steps, code)
  claim any start: Text { spells(steps[..taken], start) and code.starts_with(start) }

  if taken < steps.size {
    spec earlier = steps[..steps.size - 1]
    prove every before: Text {
      if spells(earlier, before) {
        any start: Text {
          spells(earlier[..taken], start) and before.starts_with(start)
        }
      }
    } by {
      codes_only_grow(earlier, taken, before)
    }
  }
}
