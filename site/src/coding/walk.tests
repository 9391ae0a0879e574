import ./helpers { Piece, name_from, trails }
import ./matching { Method, match_between }

// Writes each turn as the letters that it reads in each name, and how the names then stand.
fn told(pair: Both<Trail>) -> Text {
  turns = walk(pair).turns[1..].map(turn => {
    "{turn.steps.first?.letters else "."}/{turn.steps.second?.letters else "."} {turn.standing.name}"
  })

  turns.join(", ")
}

test "letters that write the same digit are read together" {
  expect told(trails("Schmidt", "Smith", :soundex))
    == "S/S alike, C/. meeting, H/. meeting, M/M alike, I/I alike, D/T meeting, T/H meeting, / alike"
}

test "names part at the first digit that differs" {
  expect told(trails("Leighton", "Layton", :soundex))
    == "L/L alike, E/A meeting, I/Y meeting, G/T parting, H/O apart, T/N apart, O/. apart, N/ apart"
  expect told(trails("Kohn", "Cohn", :soundex)).starts_with("K/C parting, O/O apart")
}

test "a group that may be silent is read alone" {
  expect told(trails("Leighton", "Layton", :sound_rules))
    == "L/L alike, E/A meeting, I/Y meeting, GH/. meeting, T/T alike, O/O alike, N/N alike"
}

test "a group that may be silent waits for letters that sound like it" {
  expect told(trails("Nowik", "Novik", :sound_rules))
    == "N/N alike, ./O meeting, OW/V meeting, I/I alike, K/K alike"
}

test "a name that falls behind catches up" {
  expect told(trails("Dixon", "Dickson", :sound_rules))
    == "D/D alike, I/I alike, X/CK uneven, ./S meeting, O/O alike, N/N alike"
}

test "a name that runs on parts from one that has ended" {
  expect told(trails("Mill", "Mills", :sound_rules))
    == "M/M alike, I/I alike, LL/LL alike, ./S parting"
}

test "names that are silent throughout part at their ends" {
  expect told(trails("Ha", "Ha", :sound_rules, rules: "H, A = silent")) == "H/H alike, A/A parting"
}

test "a name that ends with no code parts there, though the other has written nothing yet" {
  expect told(trails("Ault", "Alt", :sound_rules, rules: "-AULT = silent"))
    == "AULT/. parting, ./A apart, ./L apart, ./T apart"
  expect told(trails("Alt", "Ault", :sound_rules, rules: "-AULT = silent"))
    .starts_with("./AULT parting, A/. apart")
}

test "one name can be walked alone, and so can none" {
  expect told(trails("", "Ng", :sound_rules)) == "./N alone, ./G alone"
  expect told(trails("", "", :soundex)) == ""
}

test "a walk takes each step once, and parts once unless the names match" (
  first: List<Piece>,
  second: List<Piece>,
  method: Method,
) {
  pair = trails(name_from(first), name_from(second), method)
  turns = walk(pair).turns
  expect turns.filter_map(turn => turn.steps.first) == pair.first.steps
  expect turns.filter_map(turn => turn.steps.second) == pair.second.steps
  if first.is_empty() or second.is_empty() { return }

  partings = turns.count(turn => turn.standing == :parting)
  expect partings == if match_between(pair.first, pair.second) is none { 1 } else { 0 }
  expect turns.map(turn => turn.standing.is_parted()).is_sorted()
}
