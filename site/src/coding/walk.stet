// Takes two names through their steps side by side, so that steps which write the same part of the
// code are taken in the same turn.
import ./branches { Trail }
import ./comparison { Both, Side }
import ./progress {
  Progress, have_parted, is_on, may_yet_match, parting_is_final, progress_on, reading_only_narrows,
  share_a_code,
}
import ./steps { Step, are_plain }

// How the two names stand after a turn.
pub type Standing =
  | starting
  | alone    // There's no second name to compare with.
  | alike    // They have a code in common so far, and the turn read the same letters in each.
  | meeting  // They have a code in common so far, though the turn read different letters.
  | uneven   // One is ahead, and the other may yet catch up.
  | parting  // From this turn on, they can't come to the same code.
  | apart

// A turn takes a step in one name, or in both.
pub data Turn { steps: Both<Step?>, progress: Both<Progress>, standing: Standing }

// Whatever tells the story of a walk relies on these, and has no trails to check them against.
pub type Walk { pub readonly turns: List<Turn> }
  claim @turns.size > 0 and @turns[0].is_start()
  claim every turn in @turns {
    are_plain(turn.progress.first.codes) and are_plain(turn.progress.second.codes)
  }
  claim every turn in @turns { turn.standing == :starting or turn.takes_a_step() }
  claim every turn in @turns {
    if turn.standing == :apart {
      any other in @turns { other.standing == :parting }
    }
  }

// The first turn is the start, at which nothing has been read.
pub fn walk(trails: Both<Trail>) -> Walk {
  claim result.turns[result.turns.size - 1].is_last()
  claim every turn in result.turns { is_truthful(turn, trails) }

  // Each turn takes the next step of one name or both, so no step is skipped or taken twice.
  claim every i in 1..result.turns.size { follows(result.turns[i], result.turns[i - 1], trails) }

  // The parting is marked at the first turn at which no code could be shared, and at no other.
  claim if is_pair(trails) {
    every i, turn in result.turns {
      (turn.standing == :parting)
        == (is_hopeless(turn) and every earlier in 0..i { not is_hopeless(result.turns[earlier]) })
    }
  }

  // So there's a parting to rewind to whenever two names don't match.
  claim (any turn in result.turns { turn.standing == :parting })
    == (is_pair(trails) and not share_a_code(trails.first, trails.second))

  claim never panics
  claim terminates

  progress = Both { first: progress_on(trails.first, 0), second: progress_on(trails.second, 0) }
  var turn = Turn { steps: Both { first: none, second: none }, progress, standing: :starting }
  var turns = List<Turn>()
  while not turn.is_last() {
    decreases trails.first.steps.size
      + trails.second.steps.size
      - turn.progress.first.taken
      - turn.progress.second.taken
    invariant is_walk_so_far(turns + [turn], trails)

    turns.push(turn)
    turn = turn_after(turn, trails)
  }

  proof parting_is_final(trails.first, trails.second, turn.progress.first, turn.progress.second)
  turns.push(turn)
  proof parts_once(turns, trails)
  Walk { turns }
}

pub spec fn is_pair(trails: Both<Trail>) -> Bool {
  not trails.first.steps.is_empty() and not trails.second.steps.is_empty()
}

pub spec fn is_hopeless(turn: Turn) -> Bool {
  not may_yet_match(turn.progress.first, turn.progress.second)
}

pub spec fn Turn.is_start(self) -> Bool {
  @standing == :starting
    and @steps.first is none
    and @steps.second is none
    and @progress.first.taken == 0
    and @progress.second.taken == 0
}

pub spec fn Turn.takes_a_step(self) -> Bool {
  @steps.first is not none or @steps.second is not none
}

pub spec fn follows(turn: Turn, before: Turn, trails: Both<Trail>) -> Bool {
  turn.takes_a_step()
    and moves_on(turn.steps.first, before.progress.first, turn.progress.first, trails.first)
    and moves_on(turn.steps.second, before.progress.second, turn.progress.second, trails.second)
    and is_described(turn, before, trails)
}

pub spec fn moves_on(step: Step?, from: Progress, to: Progress, trail: Trail) -> Bool {
  if step is none { return to.taken == from.taken }
  to.taken == from.taken + 1 and trail.steps.get(from.taken) == step
}

// What each standing means, after the start.
pub spec fn is_described(turn: Turn, before: Turn, trails: Both<Trail>) -> Bool {
  if not is_pair(trails) { return turn.standing == :alone }

  is_level = any code in turn.progress.first.codes { turn.progress.second.codes.has(code) }
  reads_the_same = turn.steps.first?.letters == turn.steps.second?.letters
  match turn.standing {
    :starting | :alone => false
    :alike => not is_hopeless(turn) and is_level and reads_the_same
    :meeting => not is_hopeless(turn) and is_level and not reads_the_same
    :uneven => not is_hopeless(turn) and not is_level
    :parting => is_hopeless(turn) and not before.standing.is_parted()
    :apart => is_hopeless(turn) and before.standing.is_parted()
  }
}

// A turn has all the codes so far, and never says that names which match have parted.
pub spec fn is_truthful(turn: Turn, trails: Both<Trail>) -> Bool {
  is_on(turn.progress.first, trails.first)
    and is_on(turn.progress.second, trails.second)
    and not (turn.standing.is_parted() and share_a_code(trails.first, trails.second))
}

pub fn Turn.is_last(self) -> Bool { @progress.first.is_finished and @progress.second.is_finished }

pub fn Standing.is_parted(self) -> Bool { self is :parting | :apart }

fn turn_after(before: Turn, trails: Both<Trail>) -> Turn {
  proved require is_truthful(before, trails)
  proved require not before.is_last()
  claim is_truthful(result, trails) and follows(result, before, trails)

  steps = steps_to_take(before.progress, trails)
  first = advance(before.progress.first, trails.first, steps.first)
  second = advance(before.progress.second, trails.second, steps.second)
  progress = Both { first, second }
  proof parting_is_final(trails.first, trails.second, progress.first, progress.second)

  is_alone = trails.first.steps.is_empty() or trails.second.steps.is_empty()
  standing = if is_alone { Standing.alone } else { standing_of(steps, progress, before.standing) }
  Turn { steps, progress, standing }
}

fn advance(progress: Progress, trail: Trail, step: Step?) -> Progress {
  if step is none { progress } else { progress_on(trail, progress.taken + 1) }
}

fn standing_of(steps: Both<Step?>, progress: Both<Progress>, before: Standing) -> Standing {
  if have_parted(progress.first, progress.second) {
    return if before.is_parted() { :apart } else { :parting }
  }

  if not progress.first.is_level_with(progress.second) { return :uneven }
  if steps.first?.letters == steps.second?.letters { :alike } else { :meeting }
}

fn steps_to_take(progress: Both<Progress>, trails: Both<Trail>) -> Both<Step?> {
  first: Step? = copy trails.first.steps.get(progress.first.taken)
  second: Step? = copy trails.second.steps.get(progress.second.taken)
  if first is some(one) and second is some(other) {
    match goes_alone(Both { first: one, second: other }, progress) {
      some(:first) => return Both { first, second: none }
      some(:second) => return Both { first: none, second }
      none => {}
    }
  }

  Both { first, second }
}

// One name steps alone to catch up, or to pass letters that the other has nothing to match.
fn goes_alone(next: Both<Step>, progress: Both<Progress>) -> Side? {
  if not progress.first.is_level_with(progress.second) {
    if progress.first.may_catch_up_with(progress.second) { return :first }
    if progress.second.may_catch_up_with(progress.first) { return :second }
  }

  if next.first.readings == next.second.readings { return none }
  if next.first.readings == [""] { return :first }
  if next.second.readings == [""] { return :second }
  if next.first.readings.any(reading => next.second.readings.has(reading)) { return none }
  if next.first.readings.has("") { return :first }
  if next.second.readings.has("") { return :second }
  none
}

spec fn is_walk_so_far(turns: [Turn], trails: Both<Trail>) -> Bool {
  turns.size > 0
    and turns[0].is_start()
    and (every turn in turns { is_truthful(turn, trails) })
    and every i in 1..turns.size { follows(turns[i], turns[i - 1], trails) }
}

// Names that have parted stay apart, so the standings run from not parted to parted just once.
proof fn parts_once(turns: [Turn], trails: Both<Trail>) {
  require is_walk_so_far(turns, trails)
  claim if is_pair(trails) {
    every turn in turns { turn.standing.is_parted() == is_hopeless(turn) }
  }

  claim every i, turn in turns {
    if turn.standing.is_parted() {
      any j in 0..=i { turns[j].standing == :parting }
    }
  }

  claim every i, turn in turns {
    if not turn.standing.is_parted() {
      every j in 0..i { not turns[j].standing.is_parted() }
    }
  }

  spec last = turns[turns.size - 1].progress
  if turns.size == 1 {
    prove if is_pair(trails) {
      last.first.codes.has("")
        and last.second.codes.has("")
        and not have_parted(last.first, last.second)
    }
  } else {
    spec before = turns[turns.size - 2].progress
    parts_once(turns[..turns.size - 1], trails)
    reading_only_narrows(trails.first, before.first, last.first)
    reading_only_narrows(trails.second, before.second, last.second)
  }
}
