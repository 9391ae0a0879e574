// Splits a line into its cells.
import ./brackets { with_round_pairs_rewritten }
import ./dittos { Quoting }

// One column of a line, which is found in two ways. `plain` is split at every comma or semicolon
// outside quotes, and is empty if the line is too short. `unbroken` runs on past those in closed
// round brackets, and is none if the line is then too short.
//
// So the second column of `12 (p. 3, col. 2), Smith` is `col. 2)` when it's plain, and `Smith` when
// it's unbroken.
pub data Cell { line: Str, plain: Text, unbroken: Text? }

pub fn cell_at(line: Str, column: Size) -> Cell {
  plain = in_column(line, column)
  unbroken = if line.has('(') { in_column(with_brackets_unbroken(line), column) } else { plain }
  Cell { line, plain: plain else "", unbroken }
}

// The cell with its brackets and notes, even where the brackets are round several cells.
pub fn Cell.whole(self) -> Str { @unbroken else @plain }

fn in_column(line: Str, column: Size) -> Text? { Text(try cells_of(line).get(column)) }

// These have a say in where a cell ends.
const cell_marks = ascii_set(`,;"`)

// Puts a space for each of those that's in closed round brackets.
fn with_brackets_unbroken(line: Str) -> Text {
  with_round_pairs_rewritten(line, pair => pair.split_in(cell_marks).join(" "))
}

// A spreadsheet pastes its cells with tabs between them, and then a comma is just part of a cell.
fn cells_of(line: Str) -> List<Str> {
  if line.has('\t') { return line.split('\t').list() }

  var cells = List<Str>(), start: Size = 0, quoting = Quoting.outside
  for at, byte in line.bytes {
    if byte == '"' {
      quoting = quoting.past_quote(line[start..at], line[at + 1..])
    }

    if byte is ',' | ';' and quoting != :inside {
      cells.push(line[start..at])
      (start, quoting) = (at + 1, :outside)
    }
  }

  cells.push(line[start..])
  cells
}
