// Finds the words in a cell that could be a surname.
import unicode
import ./characters {
  is_apostrophe, is_in_word, is_letter_or_accent, is_square_bracket, trim_to_letters,
}
import ./dittos { begins_with_ditto }
import ./lists { distinct }

// Indexers write two spellings at once as Johns(t)on, so such a word is also tried as each of them.
pub fn words_in(cell: Str) -> List<Text> {
  if not cell.has('(') and not cell.has('[') { return words_as_written(cell) }

  parts = unicode.split_where(cell, char => not is_in_word(char) and char is not '.' | '(' | ')')
  distinct(parts.flat_map(part => {
    (put_in, left_out) = read_both_ways(part)
    words_as_written(part) + words_as_written(put_in) + words_as_written(left_out)
  }))
}

// Returns the text with all of its optional letters put in, and with them all left out.
fn read_both_ways(text: Str) -> (Text, Text) {
  chars = text.char_list()
  var put_in = List<Char>(), left_out = List<Char>(), at: Size = 0
  while at < chars.size {
    if optional_letters(chars, at) is some(letters) {
      put_in.extend(letters)
      at += letters.size + 2
    } else {
      put_in.push(chars[at])
      left_out.push(chars[at])
      at += 1
    }
  }

  (Text.from_chars(put_in), Text.from_chars(left_out))
}

// Returns none unless a pair of brackets opens here that holds only letters and touches another.
fn optional_letters(chars: [Char], at: Size) -> [Char]? {
  closing = try closing_bracket(chars[at])
  end = at + 1 + try chars[at + 1..].find_where(char => not is_letter_or_accent(char))
  touches_letter = [chars[..at].last(), chars.get(end + 1)].any(
    outside => outside is some(char) and is_letter_or_accent(char)
  )

  if end > at + 1 and chars[end] == closing and touches_letter { chars[at + 1..end] } else { none }
}

table closing_bracket(opening: Char) -> Char? {
  '('  => ')'
  '['  => ']'
  else => none
}

// A word is a run of letters, which may have apostrophes and square brackets in it. Jr, dittos and
// single letters don't count.
fn words_as_written(cell: Str) -> List<Text> {
  var words = List<Text>()
  for part in unicode.split_where(cell, char => not is_in_word(char) and char != '.') {
    // Each run keeps its full stop for now, since that tells do. from the surname Do.
    for run in part.split_inclusive('.') {
      word = without_outer_marks(run.trim_suffix("."))
      if word.chars.list().count(unicode.is_letter) < 2 or begins_with_ditto(run) { continue }
      if not trim_to_letters(word).equals_no_case_ascii("jr") { words.push(word) }
    }
  }

  words
}

// [Smith] is Smith, but [S]mith needs its first bracket.
fn without_outer_marks(run: Str) -> Str {
  inner = trim_to_letters(run)
  if inner.chars.any(is_square_bracket) { unicode.trim_where(run, is_apostrophe) } else { inner }
}
