// The sentences that say what a step did, and how the two names stand.
import ../coding/comparison { Both }
import ../coding/letters { letters_of }
import ../coding/rule_book { group_text }
import ../coding/sound_rules { Rule }
import ../coding/soundex { digit_of }
import ../coding/steps { SoundexReason, Step }
import ../coding/walk { Turn, Walk }

pub fn explain_step(step: Step, name: Str, rules: [Rule]) -> Text {
  match step.reason {
    :soundex(reason) => explain_soundex(step, reason)
    :rule(index) => explain_rule(rules[index], name, step.at, rules)
    :no_rule => "No rule fits {step.letters} here, so it stands for itself."
  }
}

fn explain_soundex(step: Step, reason: SoundexReason) -> Text {
  letter = step.letters
  digit = letters_of(letter).filter_map(digit_of).map(it => Char(it)).first() else '0'
  match reason {
    :initial => "{letter} is the initial, so it's kept as it is."
    :new_digit => "{letter} has the digit {digit}, which is written down."
    :same_digit => "{letter} has the digit {digit}, like the letter before it, so it adds nothing."
    :same_digit_across_h_or_w =>
      "{letter} has the digit {digit}, like the letter before the H or W, so it adds nothing."
    :vowel => "{letter} counts as a vowel. It has no digit, but it lets one be repeated."
    :h_or_w => "{letter} is skipped, as H and W are after the initial."
    :code_is_full => "The code has its three digits, so {letter} is ignored."
    :padding => "The name has run out, so the code is filled up to three digits with zeros."
  }
}

fn explain_rule(applied: Rule, name: Str, at: Size, rules: [Rule]) -> Text {
  letters = letters_of(name)
  rivals = rules.filter(rule => rule != applied and rule.fits(letters, at))
  (shorter, as_long) = (
    rivals.filter(rule => rule.group.size < applied.group.size),
    rivals.filter(rule => rule.group.size == applied.group.size),
  )

  var sentences = List<Text>()
  if rivals.is_empty() { sentences.push("It's the only rule that fits here.") }
  if not shorter.is_empty() {
    sentences.push("It's longer than {groups(shorter)}, so it applies first.")
  }

  if not as_long.is_empty() {
    sentences.push("A rule for the {applied.place.name} of a name comes before {groups(as_long)}.")
  }

  match applied.readings.size {
    1 => {}
    2 => sentences.push("Both readings are followed.")
    else => sentences.push("All {applied.readings.size} readings are followed.")
  }

  sentences.join(" ")
}

fn groups(rules: [Rule]) -> Text { rules.map(group_text).join(" and ") }

pub fn explain_turn(walk: Walk, position: Int, names: Both<Text>) -> Text {
  require 0 <= position < walk.turns.size
  claim never panics

  turns = walk.turns
  turn = turns[position]
  match turn.standing {
    :starting => "Nothing has been read yet. Step forward, or press Play."
    :alone => "Type the other spelling to see where the two meet or part."
    :alike | :meeting if turn.is_last() => "They end together, with a code in common."
    :alike => "They run together, with a code in common so far."
    :meeting => "They meet: {contrast(turn, names)}, but they have a code in common so far."
    :uneven => "One code is ahead, but the other may yet catch up."
    :parting => "They part here: {contrast(turn, names)}, and no code can now be shared."
    :apart => {
      parting = turns.find_where(it => it.standing == :parting) else panic("apart follows parting")
      "They parted at step {parting}, where {contrast(turns[parting], names)}."
    }
  }
}

fn contrast(turn: Turn, names: Both<Text>) -> Text {
  (one, other) = (names.first.trim(), names.second.trim())
  match (turn.steps.first, turn.steps.second) {
    (some(first), some(second)) => "{one} {deed(first)} and {other} {deed(second)}"
    (some(first), none) => "only {one} {deed(first)}"
    (none, some(second)) => "only {other} {deed(second)}"
    (none, none) => panic("only the start takes no step")
  }
}

fn deed(step: Step) -> Text {
  if step.letters.is_empty() { "runs out" } else { "has {step.letters}" }
}
