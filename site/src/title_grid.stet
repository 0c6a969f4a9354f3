// The grid of titles, with what's entered on the left and the results on the right.
import browser
import icons
import extra/data_table/grid
import ./controls { GridSection }
import ./paste_dialog
import ./paste_routing { Target }
import ./pressing
import ./rows { Row }
import ./rows_in_view
import ./title_cursor

fn offer_list(event: ClipboardEvent) {
  text = event.clipboard_data?.get_data("text/plain") else return
  target = Target {
    is_on_names: title_cursor.cursor.block?.left == 0,
    is_editing: title_cursor.cursor.editing is not none,
    room: title_cursor.cursor.lines.size - (title_cursor.cursor.block?.top else 0),
  }

  if paste_routing.belongs_in_dialog(text, target) {
    event.prevent_default()
    event.stop_propagation()
    title_cursor.cursor.cancel()
    paste_dialog.open(text)
  }
}

pub view TitleGrid() {
  <GridSection
    cursor={title_cursor.cursor}
    class="sheet"
    aria-label="Title grid"
    on.mount={
      // A paste is captured on its way down, since the grid acts as soon as it hears one.
      element.on_paste(paste => offer_list(paste), capture: true)
      pressing.watch(element)
    }
    on.paste={event.stop_propagation()}
  >
    <grid.Grid
      table={rows_in_view.table}
      cursor={title_cursor.cursor}
      label="Titles"
      empty="There are no titles yet. Paste a list anywhere on this page, or add one."
      class="titles pin-first"
    >
      view cell(row, name) { <Cell row={row} name={name}/> }
    </grid.Grid>
    <p class="hint">
      "Type over any cell on the left. A value such as " <span class="estimate">"≈20.0"</span>
      " is an estimate, so type a measurement to replace it, and delete that to go back."
    </p>
  </GridSection>
}

view Cell(row: Row, name: Str) {
  match name {
    "run" => <Number given={Str(row.run)}/>
    "gsm" => <Number given={Str(row.gsm)} estimate={row.estimated_gsm}/>
    "thickness" => <Number given={Str(row.thickness)} estimate={row.estimated_thickness}/>
    "weight" => <Number given={Str(row.weight)} estimate={row.estimated_weight}/>
    "carton" => {
      "{row.carton}"
      if row.is_chosen {
        <icons.Icon name={icons.pin} class="pin" aria-label="Chosen by hand"/>
      }
    }
    "status" => {
      <span class="badge is-{row.status.name}">{row.status.label}</span>
      if not row.mark.is_empty() {
        " "
        <span class="mark">{row.mark}</span>
      }
    }
    else => "{rows_in_view.table.cell_text(row, name)}"
  }
}

// A number that's been entered, or else the estimate that stands in for it.
view Number(given: Str, estimate: Str = "") {
  if not given.is_empty() {
    "{given.to_int()?.with_commas() else given}"
  } else if not estimate.is_empty() {
    <span class="estimate">"≈{estimate}"</span>
  }
}
