// Turns a name as someone typed it into the letters A to Z, which are all that either method reads.
import text_search

pub type Letter = Ascii where 'A' <= it <= 'Z'
pub type Letters = List<Letter>

// Accents are dropped and ligatures are spelled out, so Müller is MULLER and Weiß is WEISS. Spaces
// and punctuation are skipped, so O'Neill is ONEILL.
pub fn letters_of(name: Str) -> Letters {
  var letters = Letters()
  for byte in without_accents(name).upper_ascii().bytes {
    if Letter.of(byte) is some(letter) { letters.push(letter) }
  }

  letters
}

pub fn text_of(letters: [Letter]) -> Text {
  claim result.bytes == letters

  var text = ""
  for letter in letters { text.push(letter) }
  text
}

// Two spellings are the same just when this is.
pub fn read_as(name: Str) -> Text { text_of(letters_of(name)) }

// If not, the page says how it read the name.
pub fn is_read_as_written(name: Str) -> Bool { read_as(name) == name.trim().upper_ascii() }

// The library leaves thorn as it is, but old records and Icelandic names use it for TH.
fn without_accents(name: Str) -> Text { text_search.fold(name).replace("þ", "th") }

expect text_of(letters_of("O'Neill")) == "ONEILL"
expect text_of(letters_of(" van der Berg-Smit 2")) == "VANDERBERGSMIT"
expect text_of(letters_of("Müller Weiß Łoś Þór Sæther Roſs")) == "MULLERWEISSLOSTHORSAETHERROSS"
expect text_of(letters_of("Mu\u{308}ller")) == "MULLER"
expect letters_of("Иванов ?").is_empty()
