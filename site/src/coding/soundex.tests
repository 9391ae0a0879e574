import ./letters { Letters, letters_of }

fn code_of(name: Str) -> Text { work_out(letters_of(name))?.code else "none" }

fn steps_of(name: Str) -> List<Step> { work_out(letters_of(name))?.steps else [] }

test "the National Archives' examples" {
  expect code_of("Washington") == "W252"
  expect code_of("Lee") == "L000"
  expect code_of("Gutierrez") == "G362"
  expect code_of("Pfister") == "P236"
  expect code_of("Jackson") == "J250"
  expect code_of("Tymczak") == "T522"
  expect code_of("VanDeusen") == "V532"
  expect code_of("Ashcraft") == "A261"
}

test "a name may be one letter, or begin with a letter that has no digit" {
  expect code_of("O") == "O000"
  expect code_of("Honeyman") == "H555"
  expect code_of("Wright") == "W623"
}

test "a name with no letters has no code" {
  expect code_of("") == "none"
  expect code_of("1850?") == "none"
}

test "each step says why it wrote what it did" {
  expect steps_of("Ashcrafts").map(step => step.reason) == [
    :soundex(:initial),
    :soundex(:new_digit),
    :soundex(:h_or_w),
    :soundex(:same_digit_across_h_or_w),
    :soundex(:new_digit),
    :soundex(:vowel),
    :soundex(:new_digit),
    :soundex(:code_is_full),
    :soundex(:code_is_full),
  ]
  expect steps_of("Lloyd").map(step => step.readings[0]) == ["L", "", "", "", "3", "00"]
  expect steps_of("Lloyd")[1].reason == :soundex(:same_digit)
  expect steps_of("Ashcroftshaw")[7..].all(step => step.reason == :soundex(:code_is_full))
}

// Soundex as a clerk does it on paper, striking things out of the whole name.
fn by_striking_out(name: [Letter]) -> Text {
  digits = name.map(letter => "0123012-02245501262301-202"[letter - 'A'])
  runs = digits.filter(digit => digit != '-').chunks_by(digit => digit).map(run => run[0])
  after_initial = if digits[0] == '-' { runs[..] } else { runs[1..] }
  kept = after_initial.filter(digit => digit != '0').utf8_lossy()
  "{Char(name[0])}{kept}000".first_bytes(4)
}

test "it agrees with the paper method" (name: Letters) {
  working = work_out(name) else return
  expect working.code == by_striking_out(name)
  expect working.steps.map(step => step.readings[0]).join("") == working.code
  expect working.steps.map(step => step.letters).join("") == text_of(name)
}

test "it agrees on every short run of the letters that interact" {
  name = letters_of([0; 5].map(_ => Text(each("A", "H", "S", "K", "T"))).join(""))
  expect work_out(name)?.code == by_striking_out(name)
}
