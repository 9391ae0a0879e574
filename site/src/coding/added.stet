// Reads the spellings that are searched for as well as the two that are compared.
import unicode
import ./comparison { Both }
import ./letters { read_as }

pub const max_added = 10
pub const max_characters = 60

// Each is as it was typed, and they're in that order.
pub data Added { searched: List<Text>, too_long: List<Text>, too_many: List<Text> }

pub fn read_added(typed: Str, names: Both<Text>) -> Added {
  sort_out(typed.split(',').list().map(part => Text(unicode.trim(part))), names)
}

fn sort_out(spellings: [Text], names: Both<Text>) -> Added {
  var added = Added { searched: [], too_long: [], too_many: [] }
  var ignored = Set.of([Text(""), read_as(names.first), read_as(names.second)])

  // These are kept apart, so that a shorter way of writing one is still searched.
  var overlong = Set<Text>()
  for spelling in spellings {
    letters = read_as(spelling)
    if ignored.has(letters) { continue }

    if spelling.char_count() > max_characters {
      if not overlong.has(letters) { added.too_long.push(spelling) }
      overlong.add(letters)
    } else {
      edit list = if added.searched.size < max_added { added.searched } else { added.too_many }
      list.push(spelling)
      ignored.add(letters)
    }
  }

  added
}
