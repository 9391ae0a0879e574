// American Soundex, as the U.S. National Archives describes it for the census indexes.
import ./letters { Letter, text_of }
import ./steps { SoundexReason, Step, spells, ways_to_read }

const code_size = 4

// Every Soundex code is exactly one letter and three digits.
pub type Code = Text
  where it.size == 4 and 'A' <= it[0] <= 'Z' and every i in 1..4 { '0' <= it[i] <= '6' }

pub type Digit = Ascii where '1' <= it <= '6'

// A code, and the steps that wrote it.
pub data Working { steps: List<Step>, code: Code }

pub table digit_of(letter: Letter) -> Digit? {
  'B' or 'F' or 'P' or 'V' => '1'
  'C' or 'G' or 'J' or 'K' or 'Q' or 'S' or 'X' or 'Z' => '2'
  'D' or 'T'               => '3'
  'L'                      => '4'
  'M' or 'N'               => '5'
  'R'                      => '6'
  else                     => none
}

// There's a step for each letter, and one more if the code has to be filled up with zeros.
pub fn work_out(name: [Letter]) -> Working? {
  claim (result is none) == name.is_empty()
  claim if result is some(working) { working.code[0] == name[0] }
  claim if result is some(working) { writes_only(working.steps, working.code) }
  claim if result is some(working) {
    working.code.bytes == ([name[0]] + digits_in(name) + "000")[..4]
  }

  // The steps show each letter of the name once, in order.
  claim if result is some(working) { working.steps.flat_map(step => step.letters.bytes) == name }

  // This makes the shape of a Code a proved fact, and not just a test that's run on each one.
  claim never panics

  initial = try name.first()
  var draft = Draft {}, last_digit = digit_of(initial)
  draft.write(0, text_of([initial]), text_of([initial]), :initial)
  for at in 1..name.size {
    invariant every i in 1..draft.code.size { '0' <= draft.code[i] <= '6' }
    invariant draft.code.bytes == [name[0]] + digits_in(name[..at]).first_items(3)
    invariant (last_digit else '0') == sound_at_end(name[..at])

    letter = name[at]
    is_full = draft.code.size == code_size
    reason = if is_full {
      SoundexReason.code_is_full
    } else {
      reason_for(letter, name[at - 1], last_digit)
    }

    var written = ""
    if reason == :new_digit and digit_of(letter) is some(digit) { written.push(digit) }
    draft.write(at, text_of([letter]), written, reason)
    if not is_h_or_w(letter) { last_digit = digit_of(letter) }
  }

  zeros = "0".repeat(code_size - draft.code.size)
  if not zeros.is_empty() { draft.write(name.size, "", zeros, :padding) }
  Working { steps: draft.steps, code: draft.code }
}

// The digits that follow the initial, however many there are. A letter adds its digit unless the
// sound before it has the same one.
pub spec fn digits_in(name: [Letter]) -> [u8] {
  if name.size <= 1 { return [] }

  before = name[..name.size - 1]
  sound = sound_of(name[name.size - 1])
  digits_in(before)
    + if '1' <= sound <= '6' and sound != sound_at_end(before) { [sound] } else { [] }
}

// H and W are passed over, so they don't separate two letters with the same digit.
pub spec fn sound_at_end(name: [Letter]) -> u8 {
  last = name.last() else return '0'
  if sound_of(last) == '-' { sound_at_end(name[..name.size - 1]) } else { sound_of(last) }
}

// The Archives' table again, from A to Z. A vowel is 0, and H and W are a dash.
pub spec fn sound_of(letter: Letter) -> u8 { "0123012-02245501262301-202"[letter - 'A'] }

// The steps never fork, and they write this code.
pub spec fn writes_only(steps: [Step], code: Text) -> Bool {
  ways_to_read(steps) == 1 and every written: Text { spells(steps, written) == (written == code) }
}

// `last_digit` belongs to the latest letter other than H or W, so it's none after a vowel.
fn reason_for(letter: Letter, previous: Letter, last_digit: Digit?) -> SoundexReason {
  if is_h_or_w(letter) { return :h_or_w }
  digit = digit_of(letter) else return :vowel
  if last_digit != digit { return :new_digit }
  if is_h_or_w(previous) { :same_digit_across_h_or_w } else { :same_digit }
}

fn is_h_or_w(letter: Letter) -> Bool { letter is 'H' | 'W' }

type Draft { steps: List<Step> = [], code: Text = "" }
  claim writes_only(@steps, @code)

fn Draft.write(edit self, at: Size, letters: Str, written: Text, reason: SoundexReason) {
  require written.bytes.is_ascii()
  claim @code == old @code + written
  claim @steps.flat_map(step => step.letters.bytes)
    == (old @steps).flat_map(step => step.letters.bytes) + letters.bytes

  @steps.push(Step { at, letters, readings: [written], reason: :soundex(reason) })
  @code.add(written)
  prove @steps[..@steps.size - 1] == old @steps and spells(old @steps, old @code)
}
