// Reads the spellings that are searched for as well as the two that are compared.
import unicode
import ./comparison { Both }
import ./letters { read_as }
import ./lists { distinct }
import ./prefixes { short_form }

pub const max_added = 10
pub const max_characters = 60

// A space isn't one of these, because of van der Berg.
const separators = ascii_set(",;/\t")

// `placed` are the field's spellings that have one of the ten places, and the short forms take
// none. Each is as it was typed, and each list is in that order.
pub data Added {
  placed: List<Text> = [],
  short_forms: List<Text> = [],
  too_long: List<Text> = [],
  too_many: List<Text> = [],
  no_letters: List<Text> = [],
}

// All that's searched as well as the first two spellings.
pub fn Added.searched(self) -> List<Text> { @placed + @short_forms }

// The searched spellings that someone typed, which are the ones that can't be ruled out.
pub fn Added.typed(self, names: Both<Text>) -> List<Text> { [names.first, names.second] + @placed }

pub fn read_added(field: Str, names: Both<Text>) -> Added {
  read_pieces(field.split_in(separators).map(piece => Text(unicode.trim(piece))), names)
}

// `spellings` are the field's pieces, without the spaces at their ends.
pub fn read_pieces(spellings: [Text], names: Both<Text>) -> Added {
  spec without = sort_out(spellings, names)

  // A short form takes no typed spelling's place, and with no prefix nothing changes at all.
  claim result.searched() == placed(spellings, names) + result.short_forms
  claim result.typed(names) == [names.first, names.second] + placed(spellings, names)
  claim every name in without.placed { spellings.has(name) }
  claim if [names.first, names.second].all(it => short_form(it) is none)
      and spellings.all(it => short_form(it) is none) {
    result == without
  }

  // The limits are on what's typed, and nothing is searched twice or wrongly named as left out.
  claim is_within_limits(without, names) and result.too_long == without.too_long
  claim result.searched().all_distinct(name => read_as(name))
  claim every name in result.too_many {
    without.too_many.has(name) and not has_reading(result.short_forms, read_as(name))
  }

  // No spelling is left out in silence, and the short form of one that's searched always is too.
  claim every name in spellings { is_accounted_for(name, names, result) }
  claim every short in short_forms_of(spellings, names) {
    not is_new(short, names) or has_reading(result.searched(), read_as(short))
  }

  // Nothing else is searched, and no short form is passed off as typed, so each can be ruled out.
  claim every short in result.short_forms { short_forms_of(spellings, names).has(short) }
  claim every short in result.short_forms { not has_reading(result.typed(names), read_as(short)) }
  claim never panics

  sorted = sort_out(spellings, names)
  letters = readings_of(sorted.typed(names))
  short_forms = without_repeats(offered_short_forms(spellings, names, letters), letters)
  Added { ..sorted, short_forms, too_many: without_readings_of(short_forms, sorted.too_many) }
}

// `letters` are what the searched spellings are read as. A repeat of one gives its short form too,
// or typing Delong in front of DeLong would lose the Longs.
fn offered_short_forms(spellings: [Text], names: Both<Text>, letters: Set<Text>) -> List<Text> {
  proved require every it: Text {
    letters.has(it)
      == (it == read_as(names.first)
        or it == read_as(names.second)
        or has_reading(placed(spellings, names), it))
  }

  claim result == short_forms_of(spellings, names)
  claim if not result.is_empty() {
    any name in [names.first, names.second] + spellings { short_form(name) == result[0] }
  }

  givers = [names.first, names.second]
    + spellings.filter(it => it.char_count() <= max_characters and letters.has(read_as(it)))

  prove givers
    == [names.first, names.second] + spellings.filter(it => is_searched(it, spellings, names))
  givers.filter_map(name => short_form(name))
}

// One that's typed past the tenth place isn't left out if it's searched as a short form.
fn without_readings_of(short_forms: [Text], too_many: [Text]) -> List<Text> {
  claim every name: Text {
    result.has(name) == (too_many.has(name) and not has_reading(short_forms, read_as(name)))
  }

  claim if short_forms.is_empty() { result == too_many }

  letters = readings_of(short_forms)
  too_many.filter(name => not letters.has(read_as(name)))
}

// Leaves out any that repeats an earlier one, or has letters that are searched already.
fn without_repeats(spellings: [Text], searched: Set<Text>) -> List<Text> {
  claim result.all_distinct(name => read_as(name)) and result.size <= spellings.size
  claim every name in result { spellings.has(name) }
  claim every name in result { not searched.has(read_as(name)) }
  claim every name in spellings {
    searched.has(read_as(name)) or has_reading(result, read_as(name))
  }

  var kept = List<Text>(), seen = copy searched
  for spelling in spellings {
    invariant every it: Text { seen.has(it) == (searched.has(it) or has_reading(kept, it)) }

    letters = read_as(spelling)
    if seen.has(letters) { continue }

    seen.add(letters)
    kept.push(spelling)
  }

  kept
}

// Gives the places out, and names the rest. It finds no short forms.
fn sort_out(spellings: [Text], names: Both<Text>) -> Added {
  claim is_within_limits(result, names)
  claim result.placed == placed(spellings, names)
  claim every name in result.placed { spellings.has(name) }
  claim every name in spellings { is_accounted_for(name, names, result) }
  claim result.short_forms.is_empty()
  claim never panics

  no_letters = distinct(spellings.filter(it => it != "" and read_as(it) == ""))
  var added = Added { no_letters }
  var ignored = Set.of([Text(""), read_as(names.first), read_as(names.second)])

  // These are kept apart, so that a shorter way of writing one is still searched.
  var overlong = Set<Text>()
  for done, spelling in spellings {
    invariant is_within_limits(added, names)
    invariant added.placed == placed(spellings[..done], names)
    invariant every name in spellings[..done] { is_accounted_for(name, names, added) }

    invariant every it: Text {
      ignored.has(it)
        == (it == ""
          or it == read_as(names.first)
          or it == read_as(names.second)
          or has_reading(added.placed, it)
          or has_reading(added.too_many, it))
    }

    invariant every it in overlong { has_reading(added.too_long, it) }

    letters = read_as(spelling)
    if ignored.has(letters) { continue }

    if spelling.char_count() > max_characters {
      if not overlong.has(letters) { added.too_long.push(spelling) }
      overlong.add(letters)
    } else {
      edit list = if added.placed.size < max_added { added.placed } else { added.too_many }
      list.push(spelling)
      ignored.add(letters)
    }
  }

  added
}

fn readings_of(spellings: [Text]) -> Set<Text> {
  claim every letters: Text { result.has(letters) == has_reading(spellings, letters) }

  Set.of(spellings.map(name => read_as(name)))
}

// The limits are kept, and no spelling is left out for one that it's within. The numbers are
// written again here, so that a slip in a limit can't change what's claimed too.
spec fn is_within_limits(added: Added, names: Both<Text>) -> Bool {
  added.placed.size <= 10
    and added.placed.all_distinct(name => read_as(name))
    and (every name in added.placed { name.char_count() <= 60 and is_new(name, names) })
    and (every name in added.too_long { name.char_count() > 60 })
    and (added.too_many.is_empty() or added.placed.size == 10)
}

// The places go to the earliest, so a later spelling has no say in who gets one.
spec fn placed(spellings: [Text], names: Both<Text>) -> [Text] {
  last = spellings.last() else return []
  earlier = placed(spellings[..spellings.size - 1], names)
  fits = earlier.size < 10 and last.char_count() <= 60
  if fits and is_new(last, names) and not has_reading(earlier, read_as(last)) {
    earlier + [last]
  } else {
    earlier
  }
}

// With no letters to go by, a piece repeats another only if it's written the same.
spec fn is_accounted_for(name: Text, names: Both<Text>, added: Added) -> Bool {
  if read_as(name) == "" {
    name == "" or added.no_letters.has(name)
  } else {
    not is_new(name, names)
      or has_reading(added.placed, read_as(name))
      or has_reading(added.short_forms, read_as(name))
      or has_reading(added.too_many, read_as(name))
      or has_reading(added.too_long, read_as(name))
  }
}

spec fn short_forms_of(spellings: [Text], names: Both<Text>) -> [Text] {
  searched = [names.first, names.second] + spellings.filter(it => is_searched(it, spellings, names))
  searched.filter_map(name => short_form(name))
}

// Whether one of the spellings is searched itself, or repeats one that is.
spec fn is_searched(name: Text, spellings: [Text], names: Both<Text>) -> Bool {
  name.char_count() <= 60
    and (read_as(name) == read_as(names.first)
      or read_as(name) == read_as(names.second)
      or has_reading(placed(spellings, names), read_as(name)))
}

spec fn is_new(name: Text, names: Both<Text>) -> Bool {
  read_as(name) != ""
    and read_as(name) != read_as(names.first)
    and read_as(name) != read_as(names.second)
}

spec fn has_reading(spellings: [Text], letters: Text) -> Bool {
  any name in spellings { read_as(name) == letters }
}

// With one more spelling at the end, all that was searched still is, and all that was typed.
pub proof fn one_more_keeps_the_rest(spellings: [Text], longer: [Text], names: Both<Text>) {
  require longer.size == spellings.size + 1 and longer[..spellings.size] == spellings

  spec before = read_pieces(spellings, names)
  spec after = read_pieces(longer, names)
  claim every name in before.typed(names) { after.typed(names).has(name) }
  claim every name in before.searched() { after.searched().any(it => read_as(it) == read_as(name)) }

  // Each spelling keeps its place, so it still gives its short form, and that's always searched.
  prove placed(spellings, names).is_prefix_of(placed(longer, names))
  prove every name in placed(spellings, names) { placed(longer, names).has(name) }
  prove every name in spellings { longer.has(name) }
  prove every name in spellings {
    if is_searched(name, spellings, names) { is_searched(name, longer, names) }
  }

  prove every short in short_forms_of(spellings, names) { short_forms_of(longer, names).has(short) }
  prove every short in before.short_forms { is_new(short, names) }
  prove every short in before.short_forms { has_reading(after.searched(), read_as(short)) }
}
