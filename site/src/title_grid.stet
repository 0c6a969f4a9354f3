// The grid of titles, with what's entered on the left and the results on the right.
import extra/data_table
import extra/data_table/grid
import ./desk
import ./outcome { Status }
import ./rows { Row }

live table = data_table.table(
  desk.outcomes.map(rows.row_for),
  row => "{row.entered.id}",
  rows.columns(),
  is_paged: false,
)

live cursor = grid.cursor(
  @table,
  can_edit: (_, field) => rows.is_entered(field),
  on.edit: desk.update_titles(value.map(change => change.after.entered)),
)

pub view TitleGrid() {
  <grid.Grid table={@table} cursor={@cursor} label="Titles" class="titles pin-first">
    view cell(row, field) { <Cell row={row} field={field}/> }
  </grid.Grid>
}

view Cell(row: Row, field: Str) {
  entered = row.entered

  match field {
    "entered.gsm" => <Estimated
      given={entered.gsm?.with_commas()}
      estimate={row.usual_gsm?.with_commas()}
    />
    "entered.measured_mm" => <Estimated
      given={entered.measured_mm?.text()}
      estimate={row.estimated_mm?.text()}
    />
    "entered.measured_grams" => <Estimated
      given={entered.measured_grams?.with_commas()}
      estimate={row.estimated_grams?.with_commas()}
    />
    "status" => <span class="badge is-{row.status.name}">{row.status.label}</span>
    else => "{@table.cell_text(row, field)}"
  }
}

// A value that's been entered, or else the estimate that stands in for it.
view Estimated(given: Text?, estimate: Text?) {
  if given is some(text) {
    "{text}"
  } else if estimate is some(text) {
    <span class="estimate">"≈{text}"</span>
  }
}
