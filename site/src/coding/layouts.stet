// Where each layout of an index has the surname, or a ditto in its place.
import ./brackets { with_round_pairs_rewritten, with_whole_pairs }
import ./cells { Cell, cell_at }
import ./dittos { is_first_word_ditto, is_last_word_ditto, with_ditto_marks_spelled }
import ./names { after_given_names, first_word_of_name, is_missing, surname_alone }

pub table Layout | label: Str {
  surname_first  | "Smith, John (before the first comma or tab)"
  first_word     | "Smith John (the first word)"
  last_word      | "John Smith (after the given names)"
  second_column  | "12, Smith, John (the second column)"
  third_column   | "12, John, Smith (the third column)"
}

table column_of(layout: Layout) -> Size {
  :surname_first or :first_word or :last_word => 0
  :second_column                              => 1
  :third_column                               => 2
}

pub fn surname_cell(line: Str, layout: Layout) -> Cell { cell_at(line, column_of(layout)) }

// A maiden name is passed over in the unbroken cell, since "(Jones, widow)" has a comma in it. Any
// other surname is read from the plain one.
pub fn read_surname(cell: Cell, layout: Layout) -> Text {
  name = past_maiden_name(cell.unbroken else "", layout) else cell.plain
  surname = match layout {
    :surname_first | :second_column | :third_column => surname_alone(name)
    :first_word => first_word_of_name(name)
    :last_word => {
      last = after_given_names(name)
      if is_missing(last) { "" } else { last }
    }
  }

  with_whole_pairs(surname, cell.line)
}

// Whether a ditto stands where the surname would, in the whole cell.
pub fn is_dittoed(cell: Cell, layout: Layout) -> Bool {
  spelled = with_ditto_marks_spelled(cell.whole())
  name = past_maiden_name(spelled, layout) else spelled
  if layout == :last_word { is_last_word_ditto(name) } else { is_first_word_ditto(name) }
}

// Returns the cell without what's in its round brackets, or none if it's to be read as it stands.
// Only a surname that follows the given names can have a maiden name before it.
fn past_maiden_name(cell: Str, layout: Layout) -> Text? {
  match layout {
    :surname_first | :first_word | :second_column => none
    :last_word => with_round_pairs_rewritten(cell, _ => " ")
    :third_column => {
      // The brackets stay, to end a surname that comes before them.
      emptied = with_round_pairs_rewritten(cell, _ => "()")

      // If no surname is left, it was the surname that they held.
      if is_missing(surname_alone(emptied)) { none } else { emptied }
    }
  }
}
