// Both methods work through a name in steps, and a step has the same form in each.

// Why a Soundex step writes what it does.
pub type SoundexReason =
  | initial
  | new_digit
  | same_digit
  | same_digit_across_h_or_w
  | vowel
  | h_or_w
  | code_is_full
  | padding

// `rule` holds the rule's position among the rules.
pub type Reason = soundex(SoundexReason) | rule(Size) | no_rule

// A step reads `letters`, which begin at position `at` in the name, and adds one of its `readings`
// to the code. An empty reading adds nothing.
pub data Step { at: Size, letters: Text, readings: List<Text>, reason: Reason }
  where readings.size > 0 and are_plain(readings)

// The map gives each byte of a code a station, so a symbol mustn't take more than one.
pub fn are_plain(codes: [Text]) -> Bool { codes.all(code => code.bytes.is_ascii()) }

// Whether taking one reading from each step, in order, can write this code.
pub spec fn spells(steps: [Step], code: Text) -> Bool {
  claim if result { code.bytes.is_ascii() }

  last = steps.last() else return code == ""
  any before: Text {
    spells(steps[..steps.size - 1], before)
      and any reading in last.readings { code == before + reading }
  }
}

// How many ways there are to take one reading from each step.
pub spec fn ways_to_read(steps: [Step]) -> Int {
  claim result >= 1

  last = steps.last() else return 1
  ways_to_read(steps[..steps.size - 1]) * last.readings.size
}
