import ../coding/helpers { Piece, name_from, starter_rules, trails }
import ../coding/matching { Method }
import ../coding/rule_book { starter_text }
import ../coding/walk { walk }

fn story(first: Text, second: Text, book: Str = starter_text) -> List<Text> {
  walked = walk(trails(first, second, :sound_rules, rules: book))
  List.filled_by(walked.turns.size, turn => explain_turn(walked, turn, Both { first, second }))
}

test "a name that's behind isn't said to have parted" {
  expect story("Dixon", "Dickson")[3] == "One code is ahead, but the other may yet catch up."
}

test "a parting names whichever spelling took the step" {
  expect story("Mills", "Mill")[4]
    == "They part here: only Mills has S, and no code can now be shared."
  expect story("Alt", "Ault", book: "-AULT = silent")[4]
    == "They parted at step 1, where only Ault has AULT."
}

// A step points into its name and the rules, and no claim says that it's explained with the same.
test "every step is explained, though the name as typed is longer or shorter than its letters" (
  pieces: List<Piece>,
  method: Method,
) {
  name = "{each("", "O'", "ß", "É-")}{name_from(pieces)}"
  for step in trails(name, "", method).first.steps {
    sentence = explain_step(step, name, starter_rules)
    expect sentence.ends_with(".") and not sentence.contains("anywhere")
    expect sentence.contains("readings are followed") == (step.readings.size > 1)
  }
}
