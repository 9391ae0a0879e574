// Finds the words in a cell that could be a surname.
import unicode

// A word is a run of letters, which may have apostrophes and square brackets in it. Jr, dittos and
// single letters don't count.
pub fn words_in(cell: Str) -> List<Text> {
  var words = List<Text>()
  for part in unicode.split_where(cell, char => not is_in_word(char) and char != '.') {
    // Each run keeps its full stop for now, since that tells do. from the surname Do.
    for run in part.split_inclusive('.') {
      word = without_outer_marks(run.trim_suffix("."))
      if word.chars.list().count(unicode.is_letter) < 2 or is_ditto_word(run) { continue }
      if not without_marks(word).equals_no_case_ascii("jr") { words.push(word) }
    }
  }

  words
}

fn is_ditto_word(word: Str) -> Bool {
  lower = word.lower_ascii()
  without_marks(lower) == "ditto" or (without_marks(lower) == "do" and lower.contains("do."))
}

fn is_in_word(char: Char) -> Bool {
  is_letter_or_accent(char) or is_apostrophe(char) or is_bracket(char)
}

// [Smith] is Smith, but [S]mith needs its first bracket.
fn without_outer_marks(run: Str) -> Str {
  inner = without_marks(run)
  if inner.chars.any(is_bracket) { unicode.trim_where(run, is_apostrophe) } else { inner }
}

fn without_marks(word: Str) -> Str {
  unicode.trim_where(word, char => not is_letter_or_accent(char))
}

fn is_letter_or_accent(char: Char) -> Bool {
  unicode.is_letter(char) or unicode.mark_category(char) is not none
}

fn is_apostrophe(char: Char) -> Bool { char is '\'' | '‘' | '’' }

fn is_bracket(char: Char) -> Bool { char is '[' | ']' }
