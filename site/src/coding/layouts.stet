// Where each layout of an index has the surname, or a ditto in its place.
import ./brackets { with_round_pairs_rewritten, with_whole_pairs }
import ./cells { Cell, cell_at }
import ./dittos { is_first_word_ditto, is_last_word_ditto, with_ditto_marks_spelled }
import ./names { after_given_names, first_word_of_name, is_missing, surname_alone }

pub table Layout | label: Str {
  surname_first  | "Smith, John (before the first comma or tab)"
  first_word     | "Smith John (the first word)"
  last_word      | "John Smith (after the given names)"
  second_column  | "12, Smith, John (the second column)"
  third_column   | "12, John, Smith (the third column)"
}

table column_of(layout: Layout) -> Size {
  :surname_first or :first_word or :last_word => 0
  :second_column                              => 1
  :third_column                               => 2
}

pub fn surname_cell(line: Str, layout: Layout) -> Cell { cell_at(line, column_of(layout)) }

// A surname that follows the given names may have a maiden name before it, so it's read from the
// unbroken cell, since "(Jones, widow)" has a comma in it. Any other is read from the plain one.
pub fn read_surname(cell: Cell, layout: Layout) -> Text {
  surname = match layout {
    :surname_first | :second_column => surname_alone(cell.plain)
    :first_word => first_word_of_name(cell.plain)
    :last_word => {
      last = after_given_names(without_round_pairs(cell.unbroken else ""))
      if is_missing(last) { "" } else { last }
    }
    :third_column => past_maiden_name(cell.unbroken else "")?.surname else surname_alone(cell.plain)
  }

  with_whole_pairs(surname, cell.line)
}

// Whether a ditto stands where the surname would, in the whole cell.
pub fn is_dittoed(cell: Cell, layout: Layout) -> Bool {
  spelled = with_ditto_marks_spelled(cell.whole())
  match layout {
    :surname_first | :first_word | :second_column => is_first_word_ditto(spelled)
    :last_word => is_last_word_ditto(without_round_pairs(spelled))
    :third_column => is_first_word_ditto(past_maiden_name(spelled)?.text else spelled)
  }
}

fn without_round_pairs(cell: Str) -> Text { with_round_pairs_rewritten(cell, _ => " ") }

// A third column with its round brackets emptied. They stay, to end a surname that's before them.
data Emptied { text: Text, surname: Text }

// Returns none if that leaves no surname, since it's then the surname that was in brackets.
fn past_maiden_name(cell: Str) -> Emptied? {
  text = with_round_pairs_rewritten(cell, _ => "()")
  surname = surname_alone(text)
  if is_missing(surname) { none } else { Emptied { text, surname } }
}
