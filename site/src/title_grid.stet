// The grid of titles, with what's entered on the left and the results on the right.
import icons
import extra/data_table
import extra/data_table/grid
import ./desk
import ./entry { Field }
import ./plan { Entry }
import ./rows { Row }

live table = data_table.table(
  desk.outcomes.map(rows.row_for),
  row => "{row.id}",
  rows.columns(),
  is_paged: false,
)

live cursor = grid.cursor(
  @table,
  can_edit: (_, name) => Field.from_name(name) is not none,
  on.edit: desk.enter(value.flat_map(change => entries_in(change))),
)

// The title whose row has the cell cursor.
pub live current = desk.outcome_of(try id_on_line((try @cursor.cell).line))

fn id_on_line(line: Size) -> Int? {
  @table.row_at(try @cursor.lines.get(line)?.position())?.record.id
}

fn entries_in(change: grid.Edit<Row>) -> List<Entry> {
  change.fields.filter_map(name => Entry {
    id: change.after.id,
    field: try Field.from_name(name),
    text: @table.cell_text(change.after, name),
  })
}

pub view TitleGrid() {
  <section class="sheet" aria-label="Title grid">
    <grid.Grid table={@table} cursor={@cursor} label="Titles" class="titles pin-first">
      view cell(row, name) { <Cell row={row} name={name}/> }
    </grid.Grid>
  </section>
}

view Cell(row: Row, name: Str) {
  match name {
    "run" => <Number given={row.run}/>
    "gsm" => <Number given={row.gsm} estimate={row.estimated_gsm}/>
    "thickness" => <Number given={row.thickness} estimate={row.estimated_thickness}/>
    "weight" => <Number given={row.weight} estimate={row.estimated_weight}/>
    "carton" => {
      "{row.carton}"
      if row.is_chosen {
        <icons.Icon name={icons.pin} class="pin" aria-label="Chosen by hand"/>
      }
    }
    "status" => <span class="badge is-{row.status.name}">{row.status.label}</span>
    else => "{@table.cell_text(row, name)}"
  }
}

// A number that's been entered, or else the estimate that stands in for it.
view Number(given: Str, estimate: Str = "") {
  if not given.is_empty() {
    "{given.to_int()?.with_commas() else given}"
  } else if not estimate.is_empty() {
    <span class="estimate">"≈{estimate}"</span>
  }
}
