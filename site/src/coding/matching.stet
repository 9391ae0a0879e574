// Codes a name by either method, and decides whether two names match.
import ./branches { Trail, max_codes, outgrows_limit }
import ./letters { Letter }
import ./sound_rules { Rule, steps_for }
import ./soundex
import ./steps { Step, spells, ways_to_read }

pub table Method | title: Str {
  soundex        | "Soundex"
  sound_rules    | "Sound rules"
}

// Whether a method gives a name this code.
pub spec fn gives(method: Method, rules: [Rule], name: [Letter], code: Text) -> Bool {
  match method {
    :soundex => soundex.work_out(name) is some(working) and code == working.code
    :sound_rules => code != "" and spells(steps_for(name, rules), code)
  }
}

// Returns none if the name has too many codes, which Soundex can't give it.
pub fn trail_of(name: [Letter], method: Method, rules: [Rule]) -> Trail? {
  claim if result is some(trail) {
    every code: Text { trail.codes.has(code) == gives(method, rules, name, code) }
  }

  claim if method == :soundex and soundex.work_out(name) is some(working) {
    result is some(trail)
      and trail.steps == working.steps
      and every code: Text { trail.codes.has(code) == (code == working.code) }
  }

  // A name with no letters has no steps and no code, and any other name has steps.
  claim if name.is_empty() { result is some(trail) and trail.codes.is_empty() }
  claim if result is some(trail) { trail.steps.is_empty() == name.is_empty() }

  claim if method == :sound_rules and result is some(trail) {
    trail.steps == steps_for(name, rules)
  }

  claim if result is none {
    ways_to_read(steps_for(name, rules)) > max_codes and method == :sound_rules
  }

  claim (result is none) == (method == :sound_rules and outgrows_limit(steps_for(name, rules)))

  Trail.of(steps_by(method, rules, name))
}

pub fn steps_by(method: Method, rules: [Rule], name: [Letter]) -> List<Step> {
  claim every code: Text {
    (code != "" and spells(result, code)) == gives(method, rules, name, code)
  }

  match method {
    :soundex => soundex.work_out(name)?.steps else []
    :sound_rules => steps_for(name, rules)
  }
}

// A match carries its evidence, so that whatever offers one has the codes to show.
pub type Match { pub readonly codes: List<Text> }
  claim not @codes.is_empty() and @codes.all_distinct(code => code)

// Two names match just when they share a code, and the match has all that they share.
pub fn match_between(first: Trail, second: Trail) -> Match? {
  claim (result is none) == every code in first.codes { not second.codes.has(code) }
  claim if result is some(found) {
    every code: Text {
      found.codes.has(code) == (first.codes.has(code) and second.codes.has(code))
    }
  }

  // Nobody is told that two names match because nothing could be made of either.
  claim if result is some(found) { not found.codes.has("") }

  codes = first.codes.filter(code => second.codes.has(code))
  if codes.is_empty() { none } else { Match { codes } }
}
