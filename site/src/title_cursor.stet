// The title grid's cell cursor: which titles it's on, and what its edits do to the plan.
import extra/data_table
import extra/data_table/cells
import extra/data_table/grid
import ./desk
import ./entry { Field }
import ./plan { Entry }
import ./rows { Row }
import ./rows_in_view

pub live cursor = grid.cursor(
  rows_in_view.table,
  can_edit: (_, name) => Field.from_name(name) is not none,
  on.edit: save(value),
)

fn save(changes: [grid.Edit<Row>]) {
  for change in changes { rows_in_view.hold(change.before) }
  desk.enter(changes.flat_map(change => entries_in(change)))
}

fn entries_in(change: grid.Edit<Row>) -> List<Entry> {
  change.fields.filter_map(name => Entry {
    id: change.after.id,
    field: try Field.from_name(name),
    text: rows_in_view.table.cell_text(change.after, name),
  })
}

// The title whose row has the cell cursor.
pub live current = desk.outcome_of(try id_on_line((try @cursor.cell).line))

// The titles whose rows have a selected cell.
pub live selected_ids = if @cursor.block is some(block) {
  List
    .filled_by(block.bottom - block.top + 1, i => block.top + i)
    .filter_map(line => id_on_line(line))
} else {
  []
}

// Adds a blank title, and opens its name for typing.
pub action add_title() {
  queue if running

  desk.add_blank_title()
  await show_title(desk.titles.last()?.id else return)
  _ = @cursor.begin()
}

// Puts the cursor on a title, after clearing any search or filter that could hide it.
pub fn show_title(id: Int) {
  rows_in_view.table.show(rows_in_view.table.shown_query.unfiltered())

  // The grid sends its cursor back to the top when the search changes, so let that happen first.
  await next_draw()
  line = @cursor.lines.find_where(it => id_at(it) == id) else return
  @cursor.go_to(cells.Cell { line, column: 0 })
  Window.focus(@cursor.id)
}

fn id_at(line: data_table.Line) -> Int? {
  rows_in_view.table.row_at(try line.position())?.record.id
}

pub fn id_on_line(line: Size) -> Int? { id_at(try @cursor.lines.get(line)) }
