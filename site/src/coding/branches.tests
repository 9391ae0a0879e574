fn steps_with(choices: [List<Text>]) -> List<Step> {
  choices.map(readings => Step { at: 0, letters: "A", readings, reason: :no_rule })
}

fn codes_of(choices: [List<Text>]) -> List<Text>? { Trail.of(steps_with(choices))?.codes }

test "every reading of every step is followed" {
  expect codes_of([["S", "SK"], ["M"], ["T", "D", ""]])
    == ["SMT", "SMD", "SM", "SKMT", "SKMD", "SKM"]
}

test "branches that arrive at the same code become one" {
  expect codes_of([["T", ""], ["TS", "S"]]) == ["TTS", "TS", "S"]
}

test "silence isn't a code" {
  expect codes_of([["H", ""], [""]]) == ["H"]
  expect codes_of([[""]]) == []
  expect codes_of([]) == []
}

test "the codes so far are those of the first steps" {
  trail = Trail.of(steps_with([["K", ""], ["N"], ["S", "Z"]])) else panic("there are four codes")
  expect trail.codes_so_far(0) == [""]
  expect trail.codes_so_far(1) == ["K", ""]
  expect trail.codes_so_far(2) == ["KN", "N"]
}

test "a name with too many codes is refused, and never cut short" {
  expect codes_of([List.filled_by(max_codes, n => "{n}")])?.size == max_codes
  expect codes_of([List.filled_by(max_codes + 1, n => "{n}")]) is none
  expect codes_of(List.filled(200, ["A", "B"])) is none
}

test "silence isn't counted toward the limit, since it isn't a code" {
  expect codes_of([List.filled_by(max_codes, n => "{n}") + [""]])?.size == max_codes
  expect codes_of([List.filled_by(max_codes, n => "{n}") + [""], ["A"]]) is none
}

test "many forks are fine if they lead to few codes" {
  expect codes_of(List.filled(40, ["A", ""]))?.size == 40
}
