// Reads the spellings that are searched for as well as the two that are compared.
import unicode
import ./comparison { Both }
import ./letters { read_as }
import ./prefixes { short_form }

pub const max_added = 10
pub const max_characters = 60

// Each is as it was typed, and they're in that order. The short forms count as typed last, so
// they're the end of `searched`.
pub data Added {
  searched: List<Text>,
  short_forms: List<Text> = [],
  too_long: List<Text>,
  too_many: List<Text>,
}

// The searched spellings that someone typed, which are the ones that can't be ruled out.
pub fn Added.typed(self, names: Both<Text>) -> List<Text> {
  [names.first, names.second] + @searched.filter(name => not @short_forms.has(name))
}

pub fn read_added(typed: Str, names: Both<Text>) -> Added {
  with_short_forms(typed.split(',').list().map(part => Text(unicode.trim(part))), names)
}

fn with_short_forms(spellings: [Text], names: Both<Text>) -> Added {
  typed = sort_out(spellings, names, Added { searched: [], too_long: [], too_many: [] })

  // A repeat counts too, or typing Delong in front of DeLong would lose the Longs.
  letters = Set.of(typed.typed(names).map(name => read_as(name)))
  searched = [names.first, names.second]
    + spellings.filter(it => it.char_count() <= max_characters and letters.has(read_as(it)))

  added = sort_out(searched.filter_map(name => short_form(name)), names, typed)
  Added { ..added, short_forms: added.searched[typed.searched.size..] }
}

// Puts the spellings after those that were sorted out earlier.
fn sort_out(spellings: [Text], names: Both<Text>, earlier: Added) -> Added {
  // The numbers are written again here, so that a slip in a limit can't change what's claimed too.
  claim result.searched.size <= 10 and result.searched.all_distinct(name => read_as(name))
  claim every name in result.searched {
    spellings.has(name) and name.char_count() <= 60 and is_new(name, names)
  }

  // None is left out in silence, or for a limit that it's within.
  claim every name in spellings {
    if is_new(name, names) {
      has_reading(result.searched, read_as(name))
        or has_reading(result.too_many, read_as(name))
        or has_reading(result.too_long, read_as(name))
    }
  }

  claim every name in result.too_long { name.char_count() > 60 }
  claim result.too_many.is_empty() or result.searched.size == 10
  claim never panics

  var added = copy earlier
  var ignored = Set.of(
    ([Text(""), names.first, names.second] + added.searched + added.too_many).map(it => read_as(it))
  )

  // These are kept apart, so that a shorter way of writing one is still searched.
  var overlong = Set.of(added.too_long.map(it => read_as(it)))
  for spelling in spellings {
    invariant added.searched.all_distinct(name => read_as(name))

    invariant every it: Text {
      ignored.has(it)
        == (it == ""
          or it == read_as(names.first)
          or it == read_as(names.second)
          or has_reading(added.searched, it)
          or has_reading(added.too_many, it))
    }

    invariant every it in overlong { has_reading(added.too_long, it) }

    letters = read_as(spelling)
    if ignored.has(letters) { continue }

    if spelling.char_count() > max_characters {
      if not overlong.has(letters) { added.too_long.push(spelling) }
      overlong.add(letters)
    } else {
      edit list = if added.searched.size < max_added { added.searched } else { added.too_many }
      list.push(spelling)
      ignored.add(letters)
    }
  }

  added
}

spec fn is_new(name: Text, names: Both<Text>) -> Bool {
  read_as(name) != ""
    and read_as(name) != read_as(names.first)
    and read_as(name) != read_as(names.second)
}

spec fn has_reading(spellings: [Text], letters: Text) -> Bool {
  any name in spellings { read_as(name) == letters }
}
