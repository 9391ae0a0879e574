import ./letters { letters_of }

fn rule(group: Str, readings: List<Text>, place: Place = :anywhere) -> Rule {
  Rule { line: 1, group: letters_of(group), place, readings }
}

// Writes each step as its letters and its readings, as in "CH=K/SH".
fn worked(name: Str, rules: [Rule]) -> Text {
  steps = steps_for(letters_of(name), rules)
  steps.map(step => "{step.letters}={step.readings.join("/")}").join(" ")
}

test "the longest rule applies, wherever it's written" {
  rules = [rule("S", ["Z"]), rule("SCH", ["SH", "SK"]), rule("SC", ["X"])]
  expect worked("Schosc", rules) == "SCH=SH/SK O=O SC=X"
  expect worked("Schosc", rules.reversed()) == "SCH=SH/SK O=O SC=X"
}

test "a name is read from the left, though a longer rule begins further on" {
  expect worked("Atsch", [rule("AT", ["D"]), rule("TSCH", ["X"])]) == "AT=D S=S C=C H=H"
}

test "a rule for the start or the end applies only there" {
  rules = [rule("KN", ["N"], place: :start), rule("MB", ["M"], place: :end)]
  expect worked("Knmbknmb", rules) == "KN=N M=M B=B K=K N=N MB=M"
}

test "between rules of one length, the start wins, then the end, then anywhere" {
  rules = [rule("A", [""]), rule("A", ["2"], place: :end), rule("A", ["1"], place: :start)]
  expect worked("Aaa", rules) == "A=1 A= A=2"
  expect worked("Aaa", rules.reversed()) == "A=1 A= A=2"
  expect worked("A", rules) == "A=1"
}

test "a longer rule beats a shorter one for the start" {
  expect worked("Au", [rule("A", ["1"], place: :start), rule("AU", ["2"])]) == "AU=2"
}

test "with no rules, each letter stands for itself" {
  expect worked("Lee", []) == "L=L E=E E=E"
  expect worked("", []) == ""
}
