test "a word ends at anything but a letter, an apostrophe or a square bracket" {
  expect words_in(`Ann-Lee/Ng(Orr)12Yu.Li "Bo"&Cy` + "\u{a0}Di")
    == ["Ann", "Lee", "Ng", "Orr", "Yu", "Li", "Bo", "Cy", "Di"]
  expect words_in("O'Neill d’Arcy Sm[i]th Müller Mu\u{308}ller")
    == ["O'Neill", "d’Arcy", "Sm[i]th", "Müller", "Mu\u{308}ller"]
}

test "the marks round a word are left off, unless they pair with one inside it" {
  expect words_in("[Smith] 'Bo' [or Smyth?] [S]mith Smit[h]")
    == ["Smith", "Bo", "or", "Smyth", "[S]mith", "Smit[h]"]
}

test "Jr, dittos and single letters don't count" {
  expect words_in(`Jr jr. [JR] do. DO. [Do.] ditto Ditto. " ” M M.D. [M] O' ß É []`) == []
  expect words_in("E\u{301}") == []
}

test "a word that's only like Jr or a ditto counts, and so does any other suffix" {
  expect words_in("Do Orlando. Dittos Jrs Sr. Sen")
    == ["Do", "Orlando", "Dittos", "Jrs", "Sr", "Sen"]
}
