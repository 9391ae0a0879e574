// The safety net. No rule can always pick the surname, so an entry that isn't found is still listed
// to check by eye if any word in its surname's cell shares a code with a spelling.
import unicode
import ./branches { codes_among, distinct }
import ./index { Entry }
import ./letters { letters_of }
import ./matching { Method, steps_by }
import ./search { Hit, Target }
import ./sound_rules { Rule }
import ./steps { Step }

// A word as it's first written in the index, and the entries that have it in any capitals. It's
// read once, and can then be searched again at each keystroke in a spelling.
pub data CodedWord {
  text: Text,
  soundex: List<Step>,
  sound_rules: List<Step>,
  entries: List<Entry>,
}

// The entries to check by eye under one word, and the codes that the word shares.
pub data Group { key word: Text, codes: List<Text>, entries: List<Entry> }

pub fn code_words(entries: [Entry], rules: [Rule]) -> List<CodedWord> {
  var words = Map<Text, CodedWord>()
  for entry in entries {
    for word in entry.words {
      key = unicode.name_key(word)
      if not words.has(key) { words[key] = code_word(word, rules) }
      edit coded = words[key]
      if coded.entries.last()?.line != entry.line { coded.entries.push(entry) }
    }
  }

  words.values()
}

fn code_word(word: Text, rules: [Rule]) -> CodedWord {
  letters = letters_of(word)
  CodedWord {
    text: word,
    soundex: steps_by(:soundex, rules, letters),
    sound_rules: steps_by(:sound_rules, rules, letters),
    entries: [],
  }
}

fn CodedWord.steps(self, method: Method) -> [Step] {
  match method {
    :soundex => @soundex
    :sound_rules => @sound_rules
  }
}

pub fn cast_net(words: [CodedWord], targets: [Target], hits: [Hit]) -> List<Group> {
  found = Set.of(hits.map(hit => hit.entry.line))
  words.filter_map(word => group_for(word, targets, found))
}

fn group_for(word: CodedWord, targets: [Target], found: Set<Size>) -> Group? {
  codes = targets.flat_map(target => codes_among(target.trail.codes, word.steps(target.method)))
  if codes.is_empty() { return none }

  entries = word.entries.filter(entry => not found.has(entry.line))
  if entries.is_empty() { none } else { Group { word: word.text, codes: distinct(codes), entries } }
}
