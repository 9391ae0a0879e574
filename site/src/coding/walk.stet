// Takes two names through their steps side by side, so that steps which write the same part of the
// code are taken in the same turn.
import ./branches { Trail }
import ./comparison { Both, Side }
import ./progress { Progress, have_parted, is_on, parting_is_final, progress_on, share_a_code }
import ./steps { Step }

// How the two names stand after a turn.
pub type Standing =
  | starting
  | alone    // There's no second name to compare with.
  | alike    // They have a code in common so far, and the turn read the same letters in each.
  | meeting  // They have a code in common so far, though the turn read different letters.
  | uneven   // One is ahead, and the other may yet catch up.
  | parting  // From this turn on, they can't come to the same code.
  | apart

// A turn takes a step in one name, or in both.
pub data Turn { steps: Both<Step?>, progress: Both<Progress>, standing: Standing }

// The first turn is the start, at which nothing has been read.
pub fn walk(trails: Both<Trail>) -> List<Turn> {
  claim result.size > 0
  claim result[result.size - 1].is_last()
  claim every turn in result { is_truthful(turn, trails) }

  progress = Both { first: progress_on(trails.first, 0), second: progress_on(trails.second, 0) }
  var turn = Turn { steps: Both { first: none, second: none }, progress, standing: :starting }
  var turns = List<Turn>()
  while not turn.is_last() {
    turns.push(turn)
    turn = turn_after(turn, trails)
  }

  turns.push(turn)
  turns
}

// A turn has all the codes so far, and never says that names which match have parted.
pub spec fn is_truthful(turn: Turn, trails: Both<Trail>) -> Bool {
  is_on(turn.progress.first, trails.first)
    and is_on(turn.progress.second, trails.second)
    and not (turn.standing.is_parted() and share_a_code(trails.first, trails.second))
}

pub fn Turn.is_last(self) -> Bool { @progress.first.is_finished and @progress.second.is_finished }

pub fn Standing.is_parted(self) -> Bool { self is :parting | :apart }

fn turn_after(before: Turn, trails: Both<Trail>) -> Turn {
  proved require is_truthful(before, trails)
  claim is_truthful(result, trails)

  steps = steps_to_take(before.progress, trails)
  first = advance(before.progress.first, trails.first, steps.first)
  second = advance(before.progress.second, trails.second, steps.second)
  progress = Both { first, second }
  proof parting_is_final(trails.first, trails.second, progress.first, progress.second)

  is_alone = trails.first.steps.is_empty() or trails.second.steps.is_empty()
  standing = if is_alone { Standing.alone } else { standing_of(steps, progress, before.standing) }
  Turn { steps, progress, standing }
}

fn advance(progress: Progress, trail: Trail, step: Step?) -> Progress {
  if step is none { progress } else { progress_on(trail, progress.taken + 1) }
}

fn standing_of(steps: Both<Step?>, progress: Both<Progress>, before: Standing) -> Standing {
  if have_parted(progress.first, progress.second) {
    return if before.is_parted() { :apart } else { :parting }
  }

  if not progress.first.is_level_with(progress.second) { return :uneven }
  if steps.first?.letters == steps.second?.letters { :alike } else { :meeting }
}

fn steps_to_take(progress: Both<Progress>, trails: Both<Trail>) -> Both<Step?> {
  first: Step? = copy trails.first.steps.get(progress.first.taken)
  second: Step? = copy trails.second.steps.get(progress.second.taken)
  if first is some(one) and second is some(other) {
    match goes_alone(Both { first: one, second: other }, progress) {
      some(:first) => return Both { first, second: none }
      some(:second) => return Both { first: none, second }
      none => {}
    }
  }

  Both { first, second }
}

// One name steps alone to catch up, or to pass letters that the other has nothing to match.
fn goes_alone(next: Both<Step>, progress: Both<Progress>) -> Side? {
  if not progress.first.is_level_with(progress.second) {
    if progress.first.may_catch_up_with(progress.second) { return :first }
    if progress.second.may_catch_up_with(progress.first) { return :second }
  }

  if next.first.readings == next.second.readings { return none }
  if next.first.readings == [""] { return :first }
  if next.second.readings == [""] { return :second }
  if next.first.readings.any(reading => next.second.readings.has(reading)) { return none }
  if next.first.readings.has("") { return :first }
  if next.second.readings.has("") { return :second }
  none
}
