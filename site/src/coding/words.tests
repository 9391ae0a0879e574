test "a word ends at anything but a letter, an apostrophe or a square bracket" {
  expect words_in(`Ann-Lee/Ng(Orr)12Yu.Li "Bo"&Cy` + "\u{a0}Di")
    == ["Ann", "Lee", "Ng", "Orr", "NgOrr", "Yu", "Li", "Bo", "Cy", "Di"]
  expect words_in("O'Neill d’Arcy Sm[i]th Müller Mu\u{308}ller")
    == ["O'Neill", "d’Arcy", "Sm[i]th", "Smith", "Smth", "Müller", "Mu\u{308}ller"]
}

test "the marks round a word are left off, unless they pair with one inside it" {
  expect words_in("[Smith] 'Bo' [or Smyth?] [S]mith Smit[h]")
    == ["Smith", "Bo", "or", "Smyth", "[S]mith", "mith", "Smit[h]", "Smit"]
}

test "Jr, dittos and single letters don't count" {
  expect words_in(`Jr jr. [JR] do. DO. [Do.] ditto Ditto. " ” M M.D. [M] O' ß É []`) == []
  expect words_in("E\u{301}") == []
}

test "a word that's only like Jr or a ditto counts, and so does any other suffix" {
  expect words_in("Do Orlando. Dittos Jrs Sr. Sen")
    == ["Do", "Orlando", "Dittos", "Jrs", "Sr", "Sen"]
}

test "letters in brackets that touch a letter are all put in, and all left out" {
  expect words_in("Johns(t)on Bo") == ["Johns", "on", "Johnston", "Johnson", "Bo"]
  expect words_in("Smith[sic]") == ["Smith[sic]", "Smithsic", "Smith"]
  expect words_in("(Mc)Don[n]el(l)") == ["Mc", "Don[n]el", "McDonnell", "Donel"]
  expect words_in("(O'Br(i)en)") == ["O'Br", "en", "O'Brien", "O'Bren"]
  expect words_in("Rene\u{301}(e\u{301})") == ["Rene\u{301}", "Rene\u{301}e\u{301}"]
}

test "any other brackets give no more words" {
  cell = each(
    "Johns (t) on",
    "Johns(t on",
    "Johns(t]on",
    "Johns(t?)on",
    "Johns(t t)on",
    "Johns((t))on",
    "Johns()on",
    "Johns[]on",
    "O'(Brien)",
    "(O')Brien",
  )
  expect words_in(cell) == words_as_written(cell)
}

test "Jr, dittos and single letters don't count, though brackets make them" {
  expect words_in("J(r) d(itt)o. O(h)") == ["itt", "Oh"]
}
