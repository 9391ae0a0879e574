// What a word of an index is made of, and the two ways of trimming the marks from round one.
import unicode

pub fn is_in_word(char: Char) -> Bool {
  is_letter_or_accent(char) or is_apostrophe(char) or is_square_bracket(char)
}

pub fn is_letter_or_accent(char: Char) -> Bool {
  unicode.is_letter(char) or unicode.mark_category(char) is not none
}

pub fn is_apostrophe(char: Char) -> Bool { char is '\'' | '‘' | '’' }

pub fn is_square_bracket(char: Char) -> Bool { char is '[' | ']' }

pub fn has_capital(word: Str) -> Bool { word.chars.any(unicode.is_upper) }

pub fn trim_to_letters(text: Str) -> Str {
  unicode.trim_where(text, char => not is_letter_or_accent(char))
}

pub fn trim_to_letters_or_digits(text: Str) -> Str {
  unicode.trim_where(text, char => not unicode.is_word_char(char))
}

expect trim_to_letters("[O'Neill2?]") == "O'Neill"
expect trim_to_letters_or_digits("[O'Neill2?]") == "O'Neill2"
