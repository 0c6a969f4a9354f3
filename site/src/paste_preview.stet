// The titles as they will be once a pasted list has been taken in.
import fields
import extra/data_table { Column, column }
import ./arrivals { Arrival }
import ./desk
import ./entry { Field }
import ./outcome
import ./rows { Row }
import ./warehouse { Warehouse }

data Line { number: Int, effect: Text, row: Row }
Line is fields.Fields

fn line_for(number: Int, arrival: Arrival, stock: Warehouse) -> Line {
  row = rows.row_for(outcome.work_out_alone(arrival.title, stock))
  Line { number, effect: if arrival.is_new { "New" } else { "Update" }, row }
}

// The grid's columns that a list can fill, and the one result that matters most. Each line is
// worked out by itself, so its row may show one space fewer once it shares.
fn columns(allows_sharing: Bool) -> List<Column> {
  var wanted =
    rows.columns().filter(it => Field.from_name(it.field) is not none or it.field == "floor_spaces")
  if allows_sharing { wanted[wanted.size - 1].label = "Spaces if alone" }
  [column("effect", "Effect", sortable: false, width: 64)]
    + wanted.map(it => Column { ..it, field: "row.{it.field}", sortable: false })
}

const most_problems = 4

pub view Preview(coming: List<Arrival>) {
  live lines = List.filled_by(coming.size, i => line_for(i, coming[i], desk.stock))
  live table =
    data_table.table(@lines, line => "{line.number}", columns(desk.allows_sharing), is_paged: false)
  live problems = coming.flat_map(
    it => it.unread.map(cell => "{it.title.label()}, {cell.field.label}: “{cell.text}”")
  )

  <data_table.Table
    table={@table}
    label="Preview"
    class="preview"
    cards={false}
    empty="There are no rows to take in so far."
  />
  if not @problems.is_empty() {
    <p class="notice problem" role="status">
      <strong>
        "{@problems.size.with_noun("cell", "cells")} can't be used, and will be left out."
      </strong>
      for i, problem in @problems[..min(@problems.size, most_problems)] key i {
        <span>{problem}</span>
      }
      if @problems.size > most_problems { <span>"…"</span> }
    </p>
  }
}
