// Both methods work through a name in steps, and a step has the same form in each.

// Why a Soundex step writes what it does.
pub type SoundexReason =
  | initial
  | new_digit
  | same_digit
  | same_digit_across_h_or_w
  | vowel
  | h_or_w
  | code_is_full
  | padding

// `rule` holds the rule's position among the rules.
pub type Reason = soundex(SoundexReason) | rule(Size) | no_rule

// A step reads `letters`, which begin at position `at` in the name, and adds one of its `readings`
// to the code. An empty reading adds nothing.
pub data Step { at: Size, letters: Text, readings: List<Text>, reason: Reason }
