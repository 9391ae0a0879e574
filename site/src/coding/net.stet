// The safety net. No rule can always pick the surname, so an entry that isn't found is still listed
// to check by eye if any word in its surname's cell shares a code with a spelling. So is one that's
// ruled out, unless that word is ruled out too.
import unicode
import ./branches { Sought, codes_among }
import ./index { Entry }
import ./letters { letters_of, text_of }
import ./lists { distinct }
import ./matching { Method, gives, steps_by }
import ./rulings { Rulings }
import ./search { Hit, Target, sought_codes }
import ./sound_rules { Rule }
import ./steps { Step, spells }

// An entry without its words, which would be slow to copy under each one of them.
pub data Listing { key line: Size, text: Text }

pub fn listing_of(entry: Entry) -> Listing { Listing { line: entry.line, text: entry.text } }

// A word as it's first written in the index, and the entries that have it. Its `id` is the same
// whatever its capitals. It's read once, and can then be searched at each keystroke in a spelling.
pub data CodedWord {
  id: Text,
  text: Text,
  letters: Text,
  soundex: List<Step>,
  sound_rules: List<Step>,
  entries: List<Listing>,
}

// The entries to check by eye under one word, and the codes that the word shares.
pub data Group { key id: Text, word: Text, codes: List<Text>, entries: List<Listing> }

pub fn code_words(entries: [Entry], rules: [Rule]) -> List<CodedWord> {
  // Each word of each entry is there, with that entry.
  claim every entry in entries {
    every word in entry.words {
      any coded in result {
        coded.id == unicode.name_key(word) and coded.entries.has(listing_of(entry))
      }
    }
  }

  claim every coded in result { is_true_to(coded, entries, rules) }
  claim result.all_distinct(coded => coded.id)

  // The index is saved as it's pasted, so a panic here would come back at every reload.
  claim never panics

  var words = Map<Text, CodedWord>()
  for entries_done, entry in entries {
    invariant are_filed(words, entries, rules)
    invariant every earlier in entries[..entries_done] {
      every word in earlier.words { is_filed_under(word, listing_of(earlier), words) }
    }

    for words_done, word in entry.words {
      invariant are_filed(words, entries, rules)
      invariant every earlier in entries[..entries_done] {
        every it in earlier.words { is_filed_under(it, listing_of(earlier), words) }
      }

      invariant every it in entry.words[..words_done] {
        is_filed_under(it, listing_of(entry), words)
      }

      file_under(word, entry, edit words, rules)
    }
  }

  words.values()
}

fn file_under(word: Text, entry: Entry, edit words: Map<Text, CodedWord>, rules: [Rule]) {
  claim is_filed_under(word, listing_of(entry), words)
  claim every other: Text {
    every listing: Listing {
      if is_filed_under(other, listing, old words) { is_filed_under(other, listing, words) }
    }
  }

  claim every entries: List<Entry> {
    if entries.has(entry) and entry.words.has(word) and are_filed(old words, entries, rules) {
      are_filed(words, entries, rules)
    }
  }

  id = unicode.name_key(word)
  if not words.has(id) { words[id] = code_word(id, word, rules) }
  edit coded = words[id]
  listing = listing_of(entry)
  if coded.entries.last() != listing { coded.entries.push(listing) }
}

spec fn is_filed_under(word: Text, listing: Listing, words: Map<Text, CodedWord>) -> Bool {
  words.get(unicode.name_key(word)) is some(coded) and coded.entries.has(listing)
}

spec fn are_filed(words: Map<Text, CodedWord>, entries: [Entry], rules: [Rule]) -> Bool {
  every id, coded in words { id == coded.id and is_true_to(coded, entries, rules) }
}

// The word has its own letters and steps, and only entries that it's in.
pub spec fn is_true_to(coded: CodedWord, entries: [Entry], rules: [Rule]) -> Bool {
  (every method: Method {
    coded.steps(method) == steps_by(method, rules, letters_of(coded.id))
  })
    and coded.letters.bytes == letters_of(coded.id)
    and every listing in coded.entries {
      any entry in entries {
        listing == listing_of(entry)
          and any word in entry.words { coded.id == unicode.name_key(word) }
      }
    }
}

fn code_word(id: Text, text: Text, rules: [Rule]) -> CodedWord {
  letters = letters_of(id)
  CodedWord {
    id,
    text,
    letters: text_of(letters),
    soundex: steps_by(:soundex, rules, letters),
    sound_rules: steps_by(:sound_rules, rules, letters),
    entries: [],
  }
}

pub fn CodedWord.steps(self, method: Method) -> [Step] {
  match method {
    :soundex => @soundex
    :sound_rules => @sound_rules
  }
}

pub fn cast_net(
  words: [CodedWord],
  targets: [Target],
  hits: [Hit],
  rulings: Rulings,
) -> List<Group> {
  // Each code that a word shares is shown, over each of that word's entries that isn't settled.
  claim every word in words {
    every entry in word.entries {
      every code: Text {
        if shares(word, targets, code) and not is_settled(entry.line, word.letters, hits, rulings) {
          any group in result {
            group.id == word.id and group.codes.has(code) and group.entries.has(entry)
          }
        }
      }
    }
  }

  claim every group in result {
    any word in words { is_group_of(group, word, targets, hits, rulings) }
  }

  claim never panics

  found = Set.of(hits.map(hit => hit.entry.line))
  kept =
    Set.of(hits.filter_map(hit => if rulings.hides(hit.letters) { none } else { hit.entry.line }))

  // The spellings' codes are pooled, so that a word is followed just once by each method.
  pool = Pool {
    soundex: Sought(sought_codes(targets, :soundex)),
    sound_rules: Sought(sought_codes(targets, :sound_rules)),
  }

  prove every line: Size {
    every word: Text {
      is_settled(line, word, hits, rulings)
        == if rulings.hides(word) { found.has(line) } else { kept.has(line) }
    }
  }

  prove every word in words {
    every code: Text { pool.is_shared(word, code) == shares(word, targets, code) }
  }

  words.filter_map(
    word => group_for(word, pool, if rulings.hides(word.letters) { found } else { kept })
  )
}

data Pool { soundex: Sought, sound_rules: Sought }

spec fn Pool.is_shared(self, word: CodedWord, code: Text) -> Bool {
  (@soundex.codes.has(code) and spells(word.soundex, code))
    or (@sound_rules.codes.has(code) and spells(word.sound_rules, code))
}

pub spec fn shares(word: CodedWord, targets: [Target], code: Text) -> Bool {
  any target in targets {
    target.trail.codes.has(code) and spells(word.steps(target.method), code)
  }
}

// An entry needn't be listed under a word if it's in the table, or if both it and that word are
// ruled out.
pub spec fn is_settled(line: Size, word: Text, hits: [Hit], rulings: Rulings) -> Bool {
  any hit in hits {
    hit.entry.line == line and (not rulings.hides(hit.letters) or rulings.hides(word))
  }
}

// A group has just the codes that its word shares, and just its entries that aren't settled.
pub spec fn is_group_of(
  group: Group,
  word: CodedWord,
  targets: [Target],
  hits: [Hit],
  rulings: Rulings,
) -> Bool {
  group.id == word.id
    and group.word == word.text
    and not group.codes.is_empty()
    and not group.entries.is_empty()
    and (every code: Text { group.codes.has(code) == shares(word, targets, code) })
    and every entry: Listing {
      group.entries.has(entry)
        == (word.entries.has(entry) and not is_settled(entry.line, word.letters, hits, rulings))
    }
}

fn group_for(word: CodedWord, pool: Pool, settled: Set<Size>) -> Group? {
  claim (result is none)
    == (word.entries.all(entry => settled.has(entry.line))
      or every code: Text { not pool.is_shared(word, code) })
  claim if result is some(group) {
    group.id == word.id
      and group.word == word.text
      and not group.codes.is_empty()
      and not group.entries.is_empty()
      and (every code: Text { group.codes.has(code) == pool.is_shared(word, code) })
      and every entry: Listing {
        group.entries.has(entry) == (word.entries.has(entry) and not settled.has(entry.line))
      }
  }

  codes = codes_among(pool.soundex, word.soundex) + codes_among(pool.sound_rules, word.sound_rules)
  if codes.is_empty() { return none }

  entries = word.entries.filter(entry => not settled.has(entry.line))
  if entries.is_empty() {
    none
  } else {
    Group { id: word.id, word: word.text, codes: distinct(codes), entries }
  }
}

// No entry is left out in silence. If a word in its surname's cell has a code that a spelling has,
// the entry is in the table, or is ruled out along with that word, or is listed under that word
// with that code.
pub proof fn nothing_is_missed(
  entries: [Entry],
  rules: [Rule],
  targets: [Target],
  hits: [Hit],
  rulings: Rulings,
  entry: Entry,
  word: Text,
  letters: Text,
  target: Target,
  code: Text,
) {
  require entries.has(entry) and entry.words.has(word) and targets.has(target)
  require letters.bytes == letters_of(unicode.name_key(word))
  require target.trail.codes.has(code)
  require gives(target.method, rules, letters_of(unicode.name_key(word)), code)
  claim if cast_net(code_words(entries, rules), targets, hits, rulings) returns groups {
    is_settled(entry.line, letters, hits, rulings) or any group in groups {
      group.id == unicode.name_key(word)
        and group.codes.has(code)
        and group.entries.has(listing_of(entry))
    }
  }

  prove every coded in code_words(entries, rules) {
    if coded.id == unicode.name_key(word) {
      shares(coded, targets, code) and coded.letters == letters
    }
  }
}
