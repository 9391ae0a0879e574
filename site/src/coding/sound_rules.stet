// The society's own method, which reads a name from left to right by the longest rule that fits.
import ./letters { Letter, Letters, text_of }
import ./steps { Step, are_plain }

// Where in a name a rule applies. Between two rules of one length, the later case here wins.
pub type Place = anywhere | end | start

// `line` is where the rule is written in the rule book. An empty reading is a silent one.
pub data Rule { line: Size, group: Letters, place: Place, readings: List<Text> }
  where group.size > 0 and readings.size > 0 and are_plain(readings)

// Splits a name into steps. A letter that no rule fits stands for itself.
pub fn steps_for(name: [Letter], rules: [Rule]) -> List<Step> {
  // Every letter is read once, in order.
  claim result.flat_map(step => step.letters.bytes) == name
  claim every i, step in result { step.at == result[..i].sum(earlier => earlier.letters.size) }
  claim every step in result { follows_longest_rule(step, name, rules) }
  claim every step in result { settles_ties(step, name, rules) }
  claim terminates
  claim never panics

  var steps = List<Step>(), at: Size = 0
  while at < name.size {
    invariant at == steps.sum(step => step.letters.size)

    step = step_at(name, at, rules)
    at += step.letters.size
    steps.push(step)
  }

  steps
}

// No rule that matches at the step is longer than what it read, and it has every reading of a rule
// that matches there.
pub spec fn follows_longest_rule(step: Step, name: [Letter], rules: [Rule]) -> Bool {
  match step.reason {
    :rule(chosen) => chosen < rules.size
      and matches(rules[chosen], name, step.at)
      and step.letters.bytes == rules[chosen].group
      and step.readings == rules[chosen].readings
      and every rule in rules {
        if matches(rule, name, step.at) { rule.group.size <= step.letters.size }
      }
    :no_rule => step.letters.size == 1
      and step.readings == [step.letters]
      and every rule in rules { not matches(rule, name, step.at) }
    :soundex(_) => false
  }
}

// Between rules of one length, one for the start wins, and then one for the end.
pub spec fn settles_ties(step: Step, name: [Letter], rules: [Rule]) -> Bool {
  :rule(chosen) = step.reason else return true
  chosen < rules.size and every rival in rules {
    if matches(rival, name, step.at) { keeps_tie(rules[chosen], rival) }
  }
}

pub spec fn keeps_tie(chosen: Rule, rival: Rule) -> Bool {
  if rival.group.size != chosen.group.size { return true }
  match rival.place {
    :start => chosen.place == :start
    :end => chosen.place != :anywhere
    :anywhere => true
  }
}

pub spec fn matches(rule: Rule, name: [Letter], at: Size) -> Bool {
  at + rule.group.size <= name.size
    and name[at..at + rule.group.size] == rule.group
    and (rule.place != :start or at == 0)
    and (rule.place != :end or at + rule.group.size == name.size)
}

fn step_at(name: [Letter], at: Size, rules: [Rule]) -> Step {
  require at < name.size
  claim result.at == at and 0 < result.letters.size <= name.size - at
  claim result.letters.bytes == name[at..at + result.letters.size]
  claim follows_longest_rule(result, name, rules) and settles_ties(result, name, rules)

  if best_rule(name, at, rules) is some(chosen) {
    rule = rules[chosen]
    return Step { at, letters: text_of(rule.group), readings: rule.readings, reason: :rule(chosen) }
  }

  letter = text_of([name[at]])
  Step { at, letters: letter, readings: [letter], reason: :no_rule }
}

fn best_rule(name: [Letter], at: Size, rules: [Rule]) -> Size? {
  require at < name.size
  claim if result is some(best) { best < rules.size and matches(rules[best], name, at) }
  claim every rule in rules {
    if matches(rule, name, at) {
      result is some(best)
        and rule.group.size <= rules[best].group.size
        and keeps_tie(rules[best], rule)
    }
  }

  var best: Size? = none
  for index, rule in rules {
    if not rule.fits(name, at) { continue }
    if best is some(so_far) and not rule.beats(rules[so_far]) { continue }
    best = index
  }

  best
}

pub fn Rule.fits(self, name: [Letter], at: Size) -> Bool {
  require at < name.size
  claim result == matches(self, name, at)

  rest = name[at..]
  match @place {
    :anywhere => rest.starts_with(@group)
    :start => at == 0 and rest.starts_with(@group)
    :end => rest == @group
  }
}

fn Rule.beats(self, other: Rule) -> Bool {
  if @group.size != other.group.size { return @group.size > other.group.size }
  Int(@place) > Int(other.place)
}

pub spec fn are_alike(one: Rule, other: Rule) -> Bool {
  one.group == other.group and one.place == other.place
}

pub spec fn has_no_repeats(rules: [Rule]) -> Bool {
  every later in 0..rules.size {
    every earlier in 0..later { not are_alike(rules[earlier], rules[later]) }
  }
}

// The order of the rule book's lines never settles a tie, since only one rule can win at a step.
pub proof fn only_one_rule_wins(one: Step, other: Step, name: [Letter], rules: [Rule]) {
  require has_no_repeats(rules) and one.at == other.at
  require follows_longest_rule(one, name, rules) and settles_ties(one, name, rules)
  require follows_longest_rule(other, name, rules) and settles_ties(other, name, rules)
  claim one.reason == other.reason
}
