// Reads the sound rules from the text that volunteers edit, which has lines such as these:
//
//     CH = K or SH       two readings
//     KN- = N            only at the start of a name
//     -MB = M            only at the end
//     A, E, I = silent   several groups that read alike
import ./letters { Letter, text_of }
import ./lists { distinct }
import ./sound_rules { Place, Rule, are_alike, has_no_repeats }
import ./steps { are_plain }

pub const starter_text: Str = embed "starter_rules.txt"

pub type Mistake =
  | no_equals_sign
  | no_group
  | bad_group(Text)
  | no_reading
  | bad_reading(Text)
  | no_or
  | repeated(group: Text, first_line: Size)

pub data Problem { line: Size, mistake: Mistake }

// A line that has a mistake is left out, so that the others keep working while it's being typed.
pub type RuleBook { pub readonly rules: List<Rule> = [], pub readonly problems: List<Problem> = [] }
  claim has_no_repeats(@rules)

pub fn read_rule_book(text: Str) -> RuleBook {
  spec lines = text.lines()

  // Each rule and each problem comes from the line that it names.
  claim every rule in result.rules { is_written_in(rule, lines) }
  claim every problem in result.problems { is_true_of(problem, lines, result.rules) }

  // Nothing is dropped without a word, and a mistake never costs another line its rules.
  claim every index, written in lines { accounts_for(result, written, index + 1) }

  // The text is saved as it's typed, so a panic here would come back at every reload.
  claim never panics
  claim terminates

  var book = RuleBook {}
  for index, written in text.lines() {
    invariant every rule in book.rules { is_written_in(rule, lines) }
    invariant every problem in book.problems { is_true_of(problem, lines, book.rules) }

    // A line only adds to the book, so those above it stay accounted for.
    invariant every done in 0..index { accounts_for(book, lines[done], done + 1) }

    book.add_line(written, index + 1)
  }

  book
}

pub spec fn is_written_in(rule: Rule, lines: [Str]) -> Bool {
  1 <= rule.line <= lines.size
    and read_line(lines[rule.line - 1], rule.line) returns rules
    and rules.has(rule)
}

pub spec fn is_true_of(problem: Problem, lines: [Str], kept: [Rule]) -> Bool {
  1 <= problem.line <= lines.size and is_true_of_line(problem, lines[problem.line - 1], kept)
}

pub spec fn is_true_of_line(problem: Problem, written: Str, kept: [Rule]) -> Bool {
  (read_line(written, problem.line) fails mistake and mistake == problem.mistake)
    or (read_line(written, problem.line) returns rules
      and any rule in rules { is_repeat(problem, rule, kept) })
}

pub spec fn is_repeat(problem: Problem, rule: Rule, kept: [Rule]) -> Bool {
  problem.line == rule.line
    and problem.mistake is :repeated(_, first_line)
    and any first in kept { first.line == first_line and are_alike(first, rule) }
}

pub spec fn accounts_for(book: RuleBook, written: Str, line: Size) -> Bool {
  (if read_line(written, line) fails mistake { book.problems.has(Problem { line, mistake }) })
    and if read_line(written, line) returns rules {
      every rule in rules { is_kept_or_reported(rule, book) }
    }
}

pub spec fn is_kept_or_reported(rule: Rule, book: RuleBook) -> Bool {
  book.rules.has(rule) or any problem in book.problems { is_repeat(problem, rule, book.rules) }
}

fn RuleBook.add_line(edit self, written: Str, line: Size) {
  claim (old @rules).is_prefix_of(@rules) and (old @problems).is_prefix_of(@problems)
  claim every rule in @rules {
    (old @rules).has(rule) or (read_line(written, line) returns rules and rules.has(rule))
  }

  claim every problem in @problems {
    (old @problems).has(problem)
      or (problem.line == line and is_true_of_line(problem, written, @rules))
  }

  claim accounts_for(self, written, line)

  // Each rule is dealt with once, so none is both kept and reported as a repeat of itself.
  claim if read_line(written, line) returns given {
    @rules.size + @problems.size == old @rules.size + old @problems.size + given.size
  }

  rules = read_line(written, line) catch mistake {
    @problems.push(Problem { line, mistake })
    return
  }

  for done, rule in rules {
    invariant every added in rules[..done] { is_kept_or_reported(added, self) }

    @add(rule)
  }
}

fn RuleBook.add(edit self, rule: Rule) {
  claim (old @rules).is_prefix_of(@rules) and (old @problems).is_prefix_of(@problems)
  claim every kept in @rules { (old @rules).has(kept) or kept == rule }
  claim every problem in @problems {
    (old @problems).has(problem) or is_repeat(problem, rule, @rules)
  }

  claim is_kept_or_reported(rule, self)
  claim @rules.size + @problems.size == old @rules.size + old @problems.size + 1

  // A rule is reported as a repeat only if there's one like it already, which stays as it is.
  claim if any kept in old @rules { are_alike(kept, rule) } {
    @rules == old @rules
  } else {
    @problems == old @problems
  }

  if @rules.first_where(it => it.group == rule.group and it.place == rule.place) is some(first) {
    @problems.push(Problem { line: rule.line, mistake: :repeated(group_text(rule), first.line) })
  } else {
    @rules.push(rule)
  }
}

fn read_line(written: Str, line: Size) -> List<Rule> fails Mistake {
  spec said = written.cut('#').0.upper_ascii()
  claim succeeds == (said.is_blank() or is_well_written(said))
  claim if succeeds and said.is_blank() { result.is_empty() }
  claim if succeeds {
    every rule in result { rule.line == line }
  }

  // There's a rule for each group before the =, and each has all the readings after it.
  claim if succeeds and not said.is_blank() {
    said.bytes.cut('=') is (groups, some(right))
      and result.size == groups.parts(',').size
      and every i, rule in result {
        as_written(rule) == groups.parts(',')[i].trim() and are_readings_in(rule.readings, right)
      }
  }

  claim never panics
  claim terminates

  content = written.cut('#').0.upper_ascii()
  if content.is_blank() { return [] }
  (groups, some(right)) = content.cut('=') else fail Mistake.no_equals_sign

  readings = read_readings(right)
  groups.split(',').list().map(group => read_rule(group.trim(), readings, line))
}

fn read_rule(written: Str, readings: [Text], line: Size) -> Rule fails Mistake {
  require readings.size > 0 and are_plain(readings)
  claim succeeds == is_group(written)
  claim if succeeds {
    as_written(result) == written.bytes and result.readings == readings and result.line == line
  }

  if written.is_empty() { fail Mistake.no_group }
  (group, place) = without_hyphen(written)
  if group.is_empty() { fail Mistake.bad_group(written) }

  letters = group.bytes.map(byte => Letter.of(byte) else fail Mistake.bad_group(written))
  Rule { line, group: letters, place, readings }
}

fn without_hyphen(written: Str) -> (Str, Place) {
  if written.strip_suffix("-") is some(group) { return (group, :start) }
  if written.strip_prefix("-") is some(group) { return (group, :end) }
  (written, :anywhere)
}

// Readings and the word "or" take turns, so OR can be a reading too.
fn read_readings(written: Str) -> List<Text> fails Mistake {
  claim succeeds == are_readings(written)
  claim if succeeds {
    result.size > 0 and are_plain(result) and are_readings_in(result, written)
  }

  if written.has(',') { fail Mistake.no_or }
  words = written.words().list()
  var readings = List<Text>()
  for position, word in words {
    invariant readings.size == (position + 1) / 2
    invariant every i, reading in readings { reading.bytes == sound_of(words[2 * i]) }

    if position % 2 == 0 {
      readings.push(read_reading(word))
    } else if word != "OR" {
      fail Mistake.no_or
    }
  }

  if words.size % 2 == 0 { fail Mistake.no_reading }
  prove every i, word in words {
    if i % 2 == 0 { readings[i / 2].bytes == sound_of(word) }
  }

  prove readings.has(readings[0]) and are_readings_in(readings, written)
  distinct(readings)
}

fn read_reading(word: Str) -> Text fails Mistake {
  if word == "SILENT" { return "" }
  if not word.bytes.all(byte => byte is 'A'..='Z' | '0'..='9') { fail Mistake.bad_reading(word) }
  word
}

// How a line is written, once its note is taken off and it's in capitals.
spec fn is_well_written(line: [u8]) -> Bool {
  line.cut('=') is (groups, some(right))
    and are_readings(right)
    and every group in groups.parts(',') { is_group(group.trim()) }
}

spec fn is_group(written: [u8]) -> Bool {
  are_letters(written)
    or (written.ends_with("-") and are_letters(written[..written.size - 1]))
    or (written.starts_with("-") and are_letters(written[1..]))
}

spec fn are_letters(written: [u8]) -> Bool {
  written.size > 0 and every byte in written { 'A' <= byte <= 'Z' }
}

spec fn are_readings(written: [u8]) -> Bool {
  words = written.word_list()
  not written.has(',') and words.size % 2 == 1 and every i, word in words {
    if i % 2 == 1 { word == "OR" } else { is_reading(word) }
  }
}

spec fn is_reading(word: [u8]) -> Bool {
  every byte in word { 'A' <= byte <= 'Z' or '0' <= byte <= '9' }
}

spec fn as_written(rule: Rule) -> [u8] {
  match rule.place {
    :anywhere => rule.group
    :start => rule.group + "-"
    :end => "-" + rule.group
  }
}

// The readings are just the first word, the third and so on.
spec fn are_readings_in(readings: [Text], written: [u8]) -> Bool {
  words = written.word_list()
  (every i, word in words {
    if i % 2 == 0 {
      any reading in readings { reading.bytes == sound_of(word) }
    }
  })
    and every reading in readings {
      any i, word in words { i % 2 == 0 and reading.bytes == sound_of(word) }
    }
}

spec fn sound_of(word: [u8]) -> [u8] {
  if word == "SILENT" { [] } else { word }
}

pub fn rule_text(rule: Rule) -> Text { "{group_text(rule)} = {readings_text(rule.readings)}" }

pub fn group_text(rule: Rule) -> Text {
  claim result.bytes == as_written(rule)

  letters = text_of(rule.group)
  match rule.place {
    :anywhere => letters
    :start => "{letters}-"
    :end => "-{letters}"
  }
}

pub fn readings_text(readings: [Text]) -> Text {
  readings.map(reading => if reading.is_empty() { "silent" } else { reading }).join(" or ")
}

pub fn Mistake.advice(self) -> Text {
  match self {
    :no_equals_sign => "Put = between the letters and how they sound, as in PH = F."
    :no_group => "Some letters are missing before the = or beside a comma."
    :bad_group(group) => "“{group}” must be letters from A to Z, with a hyphen at one end at most."
    :no_reading => "A reading is missing. For no sound, write “silent”."
    :bad_reading(reading) => "“{reading}” must be letters from A to Z, digits or “silent”."
    :no_or => "Put “or” between the readings, as in CH = K or SH."
    :repeated(group, line) => "{group} already has a rule on line {line}. Add the reading there."
  }
}
