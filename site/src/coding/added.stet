// Reads the spellings that are searched for as well as the two that are compared.
import unicode
import ./comparison { Both }
import ./letters { read_as }

pub const max_added = 10
pub const max_characters = 60

// Each is as it was typed, and they're in that order.
pub data Added { searched: List<Text>, too_long: List<Text>, too_many: List<Text> }

pub fn read_added(typed: Str, names: Both<Text>) -> Added {
  sort_out(typed.split(',').list().map(part => Text(unicode.trim(part))), names)
}

fn sort_out(spellings: [Text], names: Both<Text>) -> Added {
  // The numbers are written again here, so that a slip in a limit can't change what's claimed too.
  claim result.searched.size <= 10 and result.searched.all_distinct(name => read_as(name))
  claim every name in result.searched {
    spellings.has(name) and name.char_count() <= 60 and is_new(name, names)
  }

  // None is left out in silence, or for a limit that it's within.
  claim every name in spellings {
    if is_new(name, names) {
      has_reading(result.searched, read_as(name))
        or has_reading(result.too_many, read_as(name))
        or has_reading(result.too_long, read_as(name))
    }
  }

  claim every name in result.too_long { name.char_count() > 60 }
  claim result.too_many.is_empty() or result.searched.size == 10
  claim never panics

  var added = Added { searched: [], too_long: [], too_many: [] }
  var ignored = Set.of([Text(""), read_as(names.first), read_as(names.second)])

  // These are kept apart, so that a shorter way of writing one is still searched.
  var overlong = Set<Text>()
  for spelling in spellings {
    invariant added.searched.all_distinct(name => read_as(name))

    invariant every it: Text {
      ignored.has(it)
        == (it == ""
          or it == read_as(names.first)
          or it == read_as(names.second)
          or has_reading(added.searched, it)
          or has_reading(added.too_many, it))
    }

    invariant every it in overlong { has_reading(added.too_long, it) }

    letters = read_as(spelling)
    if ignored.has(letters) { continue }

    if spelling.char_count() > max_characters {
      if not overlong.has(letters) { added.too_long.push(spelling) }
      overlong.add(letters)
    } else {
      edit list = if added.searched.size < max_added { added.searched } else { added.too_many }
      list.push(spelling)
      ignored.add(letters)
    }
  }

  added
}

spec fn is_new(name: Text, names: Both<Text>) -> Bool {
  read_as(name) != ""
    and read_as(name) != read_as(names.first)
    and read_as(name) != read_as(names.second)
}

spec fn has_reading(spellings: [Text], letters: Text) -> Bool {
  any name in spellings { read_as(name) == letters }
}
