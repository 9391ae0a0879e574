import ./helpers { starter_rules }
import ./rule_book { read_rule_book }

fn compared(first: Text, second: Text, method: Method) -> Comparison {
  compare(Both { first, second }, method, starter_rules)
}

test "each side has the codes of its own spelling" {
  by_soundex = compared("Kohn", "Cohn", :soundex).trails
  expect by_soundex.first?.codes == ["K500"] and by_soundex.second?.codes == ["C500"]
  by_rules = compared("Bach", "Pak", :sound_rules).trails
  expect by_rules.first?.codes == ["BK", "BSH"] and by_rules.second?.codes == ["PK"]
}

test "a verdict is withheld whichever spelling is blank, or has too many codes" {
  (odd, verdict) = each(("?", Verdict.needs_two_names), ("Cha".repeat(9), Verdict.too_many_codes))
  expect compared(odd, "Lee", :sound_rules).verdict() == verdict
  expect compared("Lee", odd, :sound_rules).verdict() == verdict
}

test "a name that's silent throughout is still a name, which matches nothing" {
  names = Both { first: Text("Ault"), second: Text("Ault") }
  expect compare(names, :sound_rules, read_rule_book("-AULT = silent").rules).verdict()
    == :unmatched
}
