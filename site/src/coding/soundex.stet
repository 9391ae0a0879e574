// American Soundex, as the U.S. National Archives describes it for the census indexes.
import ./letters { Letter, text_of }
import ./steps { SoundexReason, Step }

const code_size = 4

// Every Soundex code is exactly one letter and three digits.
pub type Code = Text
  where it.size == 4 and 'A' <= it[0] <= 'Z' and every i in 1..4 { '0' <= it[i] <= '6' }

pub type Digit = Ascii where '1' <= it <= '6'

// A code, and the steps that wrote it.
pub data Working { steps: List<Step>, code: Code }

pub table digit_of(letter: Letter) -> Digit? {
  'B' or 'F' or 'P' or 'V' => '1'
  'C' or 'G' or 'J' or 'K' or 'Q' or 'S' or 'X' or 'Z' => '2'
  'D' or 'T'               => '3'
  'L'                      => '4'
  'M' or 'N'               => '5'
  'R'                      => '6'
  else                     => none
}

// There's a step for each letter, and one more if the code has to be filled up with zeros.
pub fn work_out(name: [Letter]) -> Working? {
  claim (result is none) == name.is_empty()
  claim if result is some(working) { working.code[0] == name[0] }

  // So the shape of a Code is proved, and isn't just tested when one is made.
  claim never panics

  initial = try name.first()
  var code = text_of([initial]), last_digit = digit_of(initial)
  var steps = [step(0, code, code, :initial)].list()
  for at in 1..name.size {
    letter = name[at]
    reason = if code.size == code_size {
      SoundexReason.code_is_full
    } else {
      reason_for(letter, name[at - 1], last_digit)
    }

    var written = ""
    if reason == :new_digit and digit_of(letter) is some(digit) { written.push(digit) }
    steps.push(step(at, text_of([letter]), written, reason))
    code.add(written)
    if not is_h_or_w(letter) { last_digit = digit_of(letter) }
  }

  zeros = "0".repeat(code_size - code.size)
  if not zeros.is_empty() { steps.push(step(name.size, "", zeros, :padding)) }
  Working { steps, code: code + zeros }
}

// `last_digit` belongs to the latest letter other than H or W, so it's none after a vowel.
fn reason_for(letter: Letter, previous: Letter, last_digit: Digit?) -> SoundexReason {
  if is_h_or_w(letter) { return :h_or_w }
  digit = digit_of(letter) else return :vowel
  if last_digit != digit { return :new_digit }
  if is_h_or_w(previous) { :same_digit_across_h_or_w } else { :same_digit }
}

fn is_h_or_w(letter: Letter) -> Bool { letter is 'H' | 'W' }

fn step(at: Size, letters: Str, written: Str, reason: SoundexReason) -> Step {
  Step { at, letters, readings: [written], reason: :soundex(reason) }
}
