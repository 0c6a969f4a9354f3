// The grid of titles, with what's entered on the left and the results on the right.
import browser
import icons
import extra/data_table
import extra/data_table/cells
import extra/data_table/grid
import ./desk
import ./entry { Field }
import ./paste_dialog
import ./paste_routing { Target }
import ./plan { Entry }
import ./rows { Row }
import ./rows_in_view

live cursor = grid.cursor(
  rows_in_view.table,
  can_edit: (_, name) => Field.from_name(name) is not none,
  on.edit: save(value),
)

fn save(changes: [grid.Edit<Row>]) {
  for change in changes { rows_in_view.hold(change.before) }
  desk.enter(changes.flat_map(change => entries_in(change)))
}

// The title whose row has the cell cursor.
pub live current = desk.outcome_of(try id_on_line((try @cursor.cell).line))

// The titles whose rows have a selected cell.
pub live selected_ids = if @cursor.block is some(block) {
  List
    .filled_by(block.bottom - block.top + 1, i => block.top + i)
    .filter_map(line => id_on_line(line))
} else {
  []
}

// Adds a blank title, and opens its name for typing.
pub action add_title() {
  queue if running

  desk.add_blank_title()
  await show_title(desk.titles.last()?.id else return)
  _ = @cursor.begin()
}

// Puts the cursor on a title, after clearing any search or filter that could hide it.
pub fn show_title(id: Int) {
  rows_in_view.table.show(rows_in_view.table.shown_query.unfiltered())

  // The grid sends its cursor back to the top when the search changes, so let that happen first.
  await next_draw()
  line = @cursor.lines.find_where(it => id_at(it) == id) else return
  @cursor.go_to(cells.Cell { line, column: 0 })
  Window.focus(@cursor.id)
}

fn offer_list(event: ClipboardEvent) {
  text = event.clipboard_data?.get_data("text/plain") else return
  target = Target {
    is_on_names: @cursor.block?.left == 0,
    is_editing: @cursor.editing is not none,
    room: @cursor.lines.size - (@cursor.block?.top else 0),
  }

  if paste_routing.belongs_in_dialog(text, target) {
    event.prevent_default()
    event.stop_propagation()
    @cursor.cancel()
    paste_dialog.open(text)
  }
}

// The row under the latest press, and the pointer's y. A press saves any typing and redraws the
// panel, and either can move the row, and leave the pointer on a title that it wasn't aimed at.
var pressed_row: (HTMLTableRowElement, F64)? = none

fn has_pressed_row_moved() -> Bool {
  (row, y) = @pressed_row else return false
  now = row.get_bounding_client_rect()
  not now.top <= y < now.bottom
}

fn begin_press(event: MouseEvent) {
  // The rest of a double click is for the cell that its first press picked.
  if event.detail > 1 and has_pressed_row_moved() {
    event.prevent_default()
    return event.stop_propagation()
  }

  row = event.target?.as<Element>()?.closest("tr")
  @pressed_row = row.map(it => (it, event.client_y))
  box = document.query_selector(".per-carton input:focus")?.as<HTMLElement>()

  // The typing may regroup the pallets, and take the pressed title off the one that's sought.
  is_typing = box is not none or @cursor.editing is not none
  if is_typing and rows_in_view.seeks_a_pallet and row is some(it) and id_in(it) is some(id) {
    rows_in_view.hold_title(id)
  }

  // A press on another row takes "Pack in cartons of" away, and a field that's removed never
  // reports what was typed in it.
  if box is some(left) { left.blur() }
}

// The grid drags to any cell that comes under a held pointer, even if it's the cell that has moved.
// Once the pointer has set off by itself, the rows may scroll.
fn check_drag() {
  if has_pressed_row_moved() { @cursor.end_drag() } else { @pressed_row = none }
}

// The headings' row has the index 1.
fn id_in(row: Element) -> Int? {
  id_on_line(try Size.of((try row.get_attribute("aria-rowindex")?.to_int()) - 2))
}

fn id_at(line: data_table.Line) -> Int? {
  rows_in_view.table.row_at(try line.position())?.record.id
}

fn id_on_line(line: Size) -> Int? { id_at(try @cursor.lines.get(line)) }

fn entries_in(change: grid.Edit<Row>) -> List<Entry> {
  change.fields.filter_map(name => Entry {
    id: change.after.id,
    field: try Field.from_name(name),
    text: rows_in_view.table.cell_text(change.after, name),
  })
}

pub view TitleGrid() {
  // These events are captured on their way down, since the grid acts as soon as it hears one.
  <section
    class="sheet"
    aria-label="Title grid"
    on.mount={
      element.on_paste(paste => offer_list(paste), capture: true)
      element.on_mousedown(press => begin_press(press), capture: true)
      element.on_pointerover(_ => check_drag(), capture: true)
      element.on_wheel(_ => @pressed_row = none, passive: true)
    }
    on.paste={event.stop_propagation()}
    // A tap starts its drag after the finger has lifted, so the grid would never end it.
    on.mouseup={@cursor.end_drag()}
  >
    <grid.Grid
      table={rows_in_view.table}
      cursor={@cursor}
      label="Titles"
      empty="There are no titles yet. Paste a list anywhere on this page, or add one."
      class="titles pin-first"
    >
      view cell(row, name) { <Cell row={row} name={name}/> }
    </grid.Grid>
    <p class="hint">
      "Type over any cell on the left. A value such as " <span class="estimate">"≈20.0"</span>
      " is an estimate, so type a measurement to replace it, and delete that to go back."
    </p>
  </section>
}

view Cell(row: Row, name: Str) {
  match name {
    "run" => <Number given={row.run}/>
    "gsm" => <Number given={row.gsm} estimate={row.estimated_gsm}/>
    "thickness" => <Number given={row.thickness} estimate={row.estimated_thickness}/>
    "weight" => <Number given={row.weight} estimate={row.estimated_weight}/>
    "carton" => {
      "{row.carton}"
      if row.is_chosen {
        <icons.Icon name={icons.pin} class="pin" aria-label="Chosen by hand"/>
      }
    }
    "status" => {
      <span class="badge is-{row.status.name}">{row.status.label}</span>
      if not row.mark.is_empty() {
        " "
        <span class="mark">{row.mark}</span>
      }
    }
    else => "{rows_in_view.table.cell_text(row, name)}"
  }
}

// A number that's been entered, or else the estimate that stands in for it.
view Number(given: Str, estimate: Str = "") {
  if not given.is_empty() {
    "{given.to_int()?.with_commas() else given}"
  } else if not estimate.is_empty() {
    <span class="estimate">"≈{estimate}"</span>
  }
}
