// Reads the sound rules from the text that volunteers edit, which has lines such as these:
//
//     CH = K or SH       two readings
//     KN- = N            only at the start of a name
//     -MB = M            only at the end
//     A, E, I = silent   several groups that read alike
import ./branches { distinct }
import ./letters { letters_of, text_of }
import ./sound_rules { Place, Rule }

pub const starter_text: Str = embed "starter_rules.txt"

const letter_bytes = ascii_set_where(c => c is 'A'..='Z')
const code_bytes = ascii_set_where(c => c is 'A'..='Z' | '0'..='9')

pub type Mistake =
  | no_equals_sign
  | no_group
  | bad_group(Text)
  | no_reading
  | bad_reading(Text)
  | no_or
  | repeated(group: Text, first_line: Size)

pub data Problem { line: Size, mistake: Mistake }

// A line that has a mistake is left out, so that the others keep working while it's being typed.
pub data RuleBook { rules: List<Rule> = [], problems: List<Problem> = [] }

pub fn read_rule_book(text: Str) -> RuleBook {
  var book = RuleBook {}
  for index, written in text.lines() {
    line = index + 1
    rules = read_line(written, line) catch mistake {
      book.problems.push(Problem { line, mistake })
      continue
    }

    for rule in rules { book.add(rule) }
  }

  book
}

fn RuleBook.add(edit self, rule: Rule) {
  if @rules.first_where(it => it.group == rule.group and it.place == rule.place) is some(first) {
    @problems.push(Problem { line: rule.line, mistake: :repeated(group_text(rule), first.line) })
  } else {
    @rules.push(rule)
  }
}

fn read_line(written: Str, line: Size) -> List<Rule> fails Mistake {
  content = written.cut('#').0.upper_ascii()
  if content.is_blank() { return [] }
  (groups, some(right)) = content.cut('=') else fail Mistake.no_equals_sign

  readings = read_readings(right)
  groups.split(',').list().map(group => read_rule(group.trim(), readings, line))
}

fn read_rule(written: Str, readings: [Text], line: Size) -> Rule fails Mistake {
  if written.is_empty() { fail Mistake.no_group }
  (group, place) = without_hyphen(written)
  if group.is_empty() or not group.bytes.all(byte => letter_bytes.has(byte)) {
    fail Mistake.bad_group(written)
  }

  Rule { line, group: letters_of(group), place, readings }
}

fn without_hyphen(written: Str) -> (Str, Place) {
  if written.strip_suffix("-") is some(group) { return (group, :start) }
  if written.strip_prefix("-") is some(group) { return (group, :end) }
  (written, :anywhere)
}

// Readings and the word "or" take turns, so OR can be a reading too.
fn read_readings(written: Str) -> List<Text> fails Mistake {
  if written.has(',') { fail Mistake.no_or }
  words = written.words().list()
  var readings = List<Text>()
  for position, word in words {
    if position % 2 == 0 {
      readings.push(read_reading(word))
    } else if word != "OR" {
      fail Mistake.no_or
    }
  }

  if words.size % 2 == 0 { fail Mistake.no_reading }
  distinct(readings)
}

fn read_reading(word: Str) -> Text fails Mistake {
  if word == "SILENT" { return "" }
  if not word.bytes.all(byte => code_bytes.has(byte)) { fail Mistake.bad_reading(word) }
  word
}

pub fn rule_text(rule: Rule) -> Text { "{group_text(rule)} = {readings_text(rule.readings)}" }

pub fn group_text(rule: Rule) -> Text {
  letters = text_of(rule.group)
  match rule.place {
    :anywhere => letters
    :start => "{letters}-"
    :end => "-{letters}"
  }
}

pub fn readings_text(readings: [Text]) -> Text {
  readings.map(reading => if reading.is_empty() { "silent" } else { reading }).join(" or ")
}

pub fn Mistake.advice(self) -> Text {
  match self {
    :no_equals_sign => "Put = between the letters and how they sound, as in PH = F."
    :no_group => "Some letters are missing before the = or beside a comma."
    :bad_group(group) => "“{group}” must be letters from A to Z, with a hyphen at one end at most."
    :no_reading => "A reading is missing. For no sound, write “silent”."
    :bad_reading(reading) => "“{reading}” must be letters from A to Z, digits or “silent”."
    :no_or => "Put “or” between the readings, as in CH = K or SH."
    :repeated(group, line) => "{group} already has a rule on line {line}. Add the reading there."
  }
}
