fn added(typed: Str) -> Added { read_added(typed, Both { first: "Byrne", second: "Beirne" }) }

const ten = "Adams, Clark, Davis, Evans, Fox, Gray, Hall, Lee, Moore, Owen"

test "a spelling with no letters, or the letters of an earlier one, is ignored" {
  expect added("O'Byrne, Burns, BYRNE, 12,, Иванов,béirne , obyrne,\u{a0}van Buren ")
    == Added { searched: ["O'Byrne", "Burns", "van Buren"], too_long: [], too_many: [] }
  expect added("") == Added { searched: [], too_long: [], too_many: [] }
}

test "the first ten are searched, and each of the rest is named once" {
  expect added(ten).searched.join(", ") == ten and added(ten).too_many == []
  result = added("12, Byrne, {ten}, Burns, fox, BURNS, Byrnes")
  expect result.searched.join(", ") == ten and result.too_many == ["Burns", "Byrnes"]
}

test "a spelling may have 60 characters, however many bytes they take" {
  (fits, long) = ("é".repeat(60), "a".repeat(61))
  expect added("  {fits}  , {long}, {long}")
    == Added { searched: [fits], too_long: [long], too_many: [] }
}

test "one that's too long takes no place, and doesn't keep out a shorter way of writing it" {
  long = "Fox{"-".repeat(60)}"
  result = added("{long}, {ten}, Owen{"-".repeat(60)}")
  expect result.searched.join(", ") == ten and result.too_long == [long] and result.too_many == []
}
