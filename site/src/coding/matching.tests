import ./helpers { Piece, name_from, starter_rules, trail }
import ./letters { text_of }

fn shared(first: Str, second: Str, method: Method) -> List<Text> {
  match_between(trail(first, method), trail(second, method))?.codes else []
}

test "the two methods can disagree either way" {
  expect shared("Leighton", "Layton", :soundex) == []
  expect shared("Leighton", "Layton", :sound_rules) == ["LTN"]
  expect shared("Washington", "Wiggins", :soundex) == ["W252"]
  expect shared("Washington", "Wiggins", :sound_rules) == []
}

test "a match has every shared code, and no other" {
  expect trail("Jaeger", :sound_rules).codes == ["JGR", "JJR", "YGR", "YJR"]
  expect trail("Yeager", :sound_rules).codes == ["YGR", "YJR", "AGR", "AJR"]
  expect shared("Jaeger", "Yeager", :sound_rules) == ["YGR", "YJR"]
}

test "two names with no letters don't match" {
  expect shared("?", "?", each(Method.soundex, Method.sound_rules)) == []
}

test "the starter rules join well-known variants" {
  variants = `Schmidt Smith,Schneider Snyder,Müller Miller,Knowles Noles,Thompson Tomson`
    + `,Schwarz Swartz,Kowalski Covalsky,Nowicki Novitsky,Rodgers Rogers,Romanov Romanoff`
    + `,McCormick MacCormack,Pfeiffer Fifer,Wright Rite,Gough Goff,Dixon Dickson,Hanson Anson`
    + `,Thibodeaux Tibodo,Matthews Mathis,Holcomb Holcum,Owen Oen,Fischer Fisher`
  for pair in variants.split(',') {
    (first, some(second)) = pair.cut(' ') else panic("each pair has a space")
    expect (pair, shared(first, second, :sound_rules).is_empty()) == (pair, false)
  }
}

test "by the starter rules, AULT may be sounded or silent" {
  (first, second) =
    each(("Ault", "Ault"), ("Ault", "Alt"), ("Gault", "Galt"), ("Thibault", "Thibeau"))
  expect not shared(first, second, :sound_rules).is_empty()
}

// Only the rules' own groups can be silent, so these are the names that could lose every letter.
test "by the starter rules, every name matches itself" {
  groups = starter_rules.map(rule => rule.group)
  names = groups + groups.flat_map(first => groups.map(second => first + second))
  unmatched = names.filter(name => {
    trail_of(name, :sound_rules, starter_rules) is not some(it) or match_between(it, it) is none
  })

  expect unmatched.map(name => text_of(name)) == []
}

test "by the starter rules, a name in AULT matches both its spellings in ALT and EAU" (
  start: List<Piece>,
) {
  stem = "B{name_from(start)}r"
  expect not shared("{stem}ault", "{stem}alt", :sound_rules).is_empty()
  expect not shared("{stem}ault", "{stem}eau", :sound_rules).is_empty()
}
