// American Soundex, as the U.S. National Archives describes it for the census indexes.
import ./letters { Letter, text_of }
import ./steps { SoundexReason, Step, spells, ways_to_read }

const code_size = 4

// Every Soundex code is exactly one letter and three digits.
pub type Code = Text
  where it.size == 4 and 'A' <= it[0] <= 'Z' and every i in 1..4 { '0' <= it[i] <= '6' }

pub type Digit = Ascii where '1' <= it <= '6'

// A code, and the steps that wrote it.
pub data Working { steps: List<Step>, code: Code }

pub table digit_of(letter: Letter) -> Digit? {
  'B' or 'F' or 'P' or 'V' => '1'
  'C' or 'G' or 'J' or 'K' or 'Q' or 'S' or 'X' or 'Z' => '2'
  'D' or 'T'               => '3'
  'L'                      => '4'
  'M' or 'N'               => '5'
  'R'                      => '6'
  else                     => none
}

// There's a step for each letter, and one more if the code has to be filled up with zeros.
pub fn work_out(name: [Letter]) -> Working? {
  claim (result is none) == name.is_empty()
  claim if result is some(working) { working.code[0] == name[0] }
  claim if result is some(working) { writes_only(working.steps, working.code) }

  // This makes the shape of a Code a proved fact, and not just a test that's run on each one.
  claim never panics

  initial = try name.first()
  var draft = Draft {}, last_digit = digit_of(initial)
  draft.write(0, text_of([initial]), text_of([initial]), :initial)
  for at in 1..name.size {
    invariant every i in 1..draft.code.size { '0' <= draft.code[i] <= '6' }

    letter = name[at]
    is_full = draft.code.size == code_size
    reason = if is_full {
      SoundexReason.code_is_full
    } else {
      reason_for(letter, name[at - 1], last_digit)
    }

    var written = ""
    if reason == :new_digit and digit_of(letter) is some(digit) { written.push(digit) }
    draft.write(at, text_of([letter]), written, reason)
    if not is_h_or_w(letter) { last_digit = digit_of(letter) }
  }

  zeros = "0".repeat(code_size - draft.code.size)
  if not zeros.is_empty() { draft.write(name.size, "", zeros, :padding) }
  Working { steps: draft.steps, code: draft.code }
}

// The steps never fork, and they write this code.
pub spec fn writes_only(steps: [Step], code: Text) -> Bool {
  ways_to_read(steps) == 1 and every written: Text { spells(steps, written) == (written == code) }
}

// `last_digit` belongs to the latest letter other than H or W, so it's none after a vowel.
fn reason_for(letter: Letter, previous: Letter, last_digit: Digit?) -> SoundexReason {
  if is_h_or_w(letter) { return :h_or_w }
  digit = digit_of(letter) else return :vowel
  if last_digit != digit { return :new_digit }
  if is_h_or_w(previous) { :same_digit_across_h_or_w } else { :same_digit }
}

fn is_h_or_w(letter: Letter) -> Bool { letter is 'H' | 'W' }

type Draft { steps: List<Step> = [], code: Text = "" }
  claim writes_only(@steps, @code)

fn Draft.write(edit self, at: Size, letters: Str, written: Text, reason: SoundexReason) {
  require written.bytes.is_ascii()
  claim @code == old @code + written

  @steps.push(Step { at, letters, readings: [written], reason: :soundex(reason) })
  @code.add(written)
  prove @steps[..@steps.size - 1] == old @steps and spells(old @steps, old @code)
}
