// Reads a pasted index, which has an entry on each line.
import unicode
import ./layouts { Layout, is_dittoed, read_surname, surname_cell }
import ./words { words_in }

// `line` counts from 1, and `surname` is empty if none was found. `words` are those in the
// surname's cell, any of which may be the real surname.
pub data Entry { key line: Size, text: Text, surname: Text, words: List<Text> }

pub fn entries_in(index: Str, layout: Layout) -> List<Entry> {
  spec lines = index.lines()

  // Each line that isn't blank is one entry, which has all of that line and its number.
  claim every i in 1..result.size { result[i - 1].line < result[i].line }
  claim every entry in result {
    1 <= entry.line <= lines.size
      and entry.text == unicode.trim(lines[entry.line - 1])
      and entry.text != ""
      and entry.words == words_in(surname_cell(lines[entry.line - 1], layout).whole())
  }

  claim every position, line in lines {
    unicode.trim(line).is_empty() or any entry in result { entry.line == position + 1 }
  }

  // A ditto has the surname of the entry above it, if there is one. Any other entry has its own.
  claim every i, entry in result {
    entry.surname
      == if not is_dittoed(surname_cell(lines[entry.line - 1], layout), layout) {
        read_surname(surname_cell(lines[entry.line - 1], layout), layout)
      } else if i > 0 {
        result[i - 1].surname
      } else {
        ""
      }
  }

  // The index is saved as it's pasted, so a panic here would come back at every reload.
  claim never panics
  claim terminates

  var entries = List<Entry>()
  for position, line in index.lines() {
    text = unicode.trim(line)
    if text.is_empty() { continue }

    cell = surname_cell(line, layout)
    surname = if is_dittoed(cell, layout) {
      entries.last()?.surname else ""
    } else {
      read_surname(cell, layout)
    }

    entries.push(Entry { line: position + 1, text, surname, words: words_in(cell.whole()) })
  }

  entries
}
