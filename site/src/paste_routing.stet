// Decides whether a paste on the grid goes into its cells, or belongs in the paste dialog.
import extra/data_table/clipboard_text
import ./covers
import ./entry { Field }
import ./sheet { Sheet, are_of_a_list }

// Where the grid's cursor is. `room` is how many rows the grid has from there down.
pub data Target { is_on_names: Bool, is_editing: Bool, room: Int }

// The grid pastes by position, into the rows that it has. So rows that have their own names go to
// the dialog, which matches by name, and so does a list that the cells would refuse.
pub fn belongs_in_dialog(text: Str, target: Target) -> Bool {
  (target.is_on_names and has_several_columns(text))
    or (not target.is_editing and is_list_beyond(text, target.room))
}

// Any tab between two cells counts, even if one is blank. A comma may be part of a name.
pub fn has_several_columns(text: Str) -> Bool {
  clipboard_text.read(text).any(row => row.size > 1) or text.lines().any(is_whole_row)
}

// Whether a line is a whole row of a list, and not one name or number that has commas in it.
pub fn is_whole_row(line: Str) -> Bool {
  not Field.run.accepts(line) and Sheet(line).rows.any(row => are_of_a_list(row))
}

// Whether a text is a list of titles that's too long for the grid, or isn't laid out as it is. The
// grid only splits at tabs, so it can't take CSV.
fn is_list_beyond(text: Str, room: Int) -> Bool {
  sheet = Sheet(text)
  is_foreign = if sheet.is_csv {
    text.lines().any(is_whole_row)
  } else {
    sheet.seems_to_have_headings() or (sheet.width >= 3 and covers.has_sizes(sheet.rows, 1))
  }

  is_foreign or (sheet.width >= 3 and sheet.rows.size > room)
}
