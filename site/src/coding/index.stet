// Reads a pasted index, which has an entry on each line, and finds each entry's surname.
import unicode
import ./brackets { with_round_pairs_rewritten, with_whole_pairs }
import ./dittos { Quoting, is_first_word_ditto, is_last_word_ditto, with_ditto_marks_spelled }
import ./names { after_given_names, first_word_of_name, is_missing, surname_alone }
import ./words { words_in }

pub table Layout | label: Str {
  surname_first  | "Smith, John (before the first comma or tab)"
  first_word     | "Smith John (the first word)"
  last_word      | "John Smith (after the given names)"
  second_column  | "12, Smith, John (the second column)"
  third_column   | "12, John, Smith (the third column)"
}

// `line` counts from 1, and `surname` is empty if none was found. `words` are those in the
// surname's cell, any of which may be the real surname.
pub data Entry { key line: Size, text: Text, surname: Text, words: List<Text> }

pub fn entries_in(index: Str, layout: Layout) -> List<Entry> {
  spec lines = index.lines()

  // Each line that isn't blank is one entry, which has all of that line and its number.
  claim every i in 1..result.size { result[i - 1].line < result[i].line }
  claim every entry in result {
    1 <= entry.line <= lines.size
      and entry.text == unicode.trim(lines[entry.line - 1])
      and entry.text != ""
      and entry.words == words_in(surname_cell(lines[entry.line - 1], layout))
  }

  claim every position, line in lines {
    unicode.trim(line).is_empty() or any entry in result { entry.line == position + 1 }
  }

  // A ditto has the surname of the entry above it, if there is one. Any other entry has its own.
  claim every i, entry in result {
    entry.surname
      == if not is_dittoed(surname_cell(lines[entry.line - 1], layout), layout) {
        surname_in(lines[entry.line - 1], layout)
      } else if i > 0 {
        result[i - 1].surname
      } else {
        ""
      }
  }

  // The index is saved as it's pasted, so a panic here would come back at every reload.
  claim never panics
  claim terminates

  var entries = List<Entry>()
  for position, line in index.lines() {
    text = unicode.trim(line)
    if text.is_empty() { continue }

    cell = surname_cell(line, layout)
    surname = if is_dittoed(cell, layout) {
      entries.last()?.surname else ""
    } else {
      surname_in(line, layout)
    }

    entries.push(Entry { line: position + 1, text, surname, words: words_in(cell) })
  }

  entries
}

pub fn surname_in(line: Str, layout: Layout) -> Text {
  with_whole_pairs(cut_out_surname(line, layout), line)
}

fn cut_out_surname(line: Str, layout: Layout) -> Text {
  match layout {
    :surname_first => in_column(line, 0)
    :first_word => first_word_of_name(cells_of(line)[0])
    :last_word => {
      surname = after_given_names(cells_of(with_brackets_emptied(line))[0].replace("()", " "))
      if is_missing(surname) { "" } else { surname }
    }
    :second_column => in_column(line, 1)
    :third_column => {
      // A maiden name is passed over here too, but the surname itself may be in brackets.
      surname = in_column(with_brackets_emptied(line), 2)
      if is_missing(surname) { in_column(line, 2) } else { surname }
    }
  }
}

fn in_column(line: Str, position: Int) -> Text {
  surname_alone(cells_of(line).get(position) else return "")
}

// This comes before a line is split into cells, since "(Jones, widow)" has a comma in it.
fn with_brackets_emptied(line: Str) -> Text { with_round_pairs_rewritten(line, _ => "()") }

// Puts a space for each mark in closed round brackets that could have a say in where a cell ends.
fn with_brackets_unbroken(line: Str) -> Text {
  with_round_pairs_rewritten(
    line,
    pair => pair.replace(",", " ").replace(";", " ").replace(`"`, " "),
  )
}

// The cell is taken whole, so it runs on past a comma in round brackets.
pub fn surname_cell(line: Str, layout: Layout) -> Text {
  column = match layout {
    :surname_first | :first_word | :last_word => 0
    :second_column => 1
    :third_column => 2
  }

  cells_of(with_brackets_unbroken(line)).get(column) else (cells_of(line).get(column) else "")
}

// A spreadsheet pastes its cells with tabs between them, and then a comma is just part of a cell.
fn cells_of(line: Str) -> List<Text> {
  if line.has('\t') { return line.split('\t').list().map(cell => Text(cell)) }

  var cells = List<Text>(), start: Size = 0, quoting = Quoting.outside
  for at, byte in line.bytes {
    if byte == '"' {
      quoting = quoting.past_quote(line[start..at], line[at + 1..])
    }

    if byte is ',' | ';' and quoting != :inside {
      cells.push(line[start..at])
      (start, quoting) = (at + 1, :outside)
    }
  }

  cells.push(line[start..])
  cells
}

// Whether a ditto stands where the surname would.
pub fn is_dittoed(cell: Str, layout: Layout) -> Bool {
  spelled = with_ditto_marks_spelled(cell)
  match layout {
    :surname_first | :first_word | :second_column => is_first_word_ditto(spelled)
    :last_word => is_last_word_ditto(with_brackets_emptied(spelled).replace("()", " "))
    :third_column => {
      past_maiden_name = with_brackets_emptied(spelled)
      is_first_word_ditto(
        if is_missing(surname_alone(past_maiden_name)) { spelled } else { past_maiden_name }
      )
    }
  }
}
