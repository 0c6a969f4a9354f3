// Keeps a press in the title grid on the title that it was aimed at. A press saves any typing and
// redraws the panel, and either can move the row, and leave the pointer on another title.
import browser
import ./per_carton_box
import ./rows_in_view
import ./title_cursor

// The row under the latest press, and the pointer's y.
var pressed_row: (HTMLTableRowElement, F64)? = none

// `area` is round the grid. Events are captured on their way down, since the grid acts as soon as
// it hears one.
pub fn watch(area: HTMLElement) {
  area.on_mousedown(
    press => if is_stray_second_press(press) { swallow(press) } else { begin_press(press) },
    capture: true,
  )
  area.on_pointerover(_ => check_drag(), capture: true)
  area.on_wheel(_ => @pressed_row = none, passive: true)
}

fn has_pressed_row_moved() -> Bool {
  (row, y) = @pressed_row else return false
  now = row.get_bounding_client_rect()
  not now.top <= y < now.bottom
}

// The rest of a double click is for the cell that its first press picked.
fn is_stray_second_press(press: MouseEvent) -> Bool { press.detail > 1 and has_pressed_row_moved() }

fn swallow(press: MouseEvent) {
  press.prevent_default()
  press.stop_propagation()
}

fn begin_press(press: MouseEvent) {
  row = press.target?.as<Element>()?.closest("tr")
  @pressed_row = row.map(it => (it, press.client_y))
  if row is some(pressed) { hold_through_typing(pressed) }

  // A press on another row takes the box away, before it can report what was typed in it.
  per_carton_box.finish_typing()
}

// The typing that a press saves may regroup the pallets, and take the pressed title off the one
// that's sought.
fn hold_through_typing(row: Element) {
  is_typing = per_carton_box.has_focus() or title_cursor.cursor.editing is not none
  if is_typing and rows_in_view.seeks_a_pallet and id_in(row) is some(id) {
    rows_in_view.hold_title(id)
  }
}

// The headings' row has the index 1.
fn id_in(row: Element) -> Int? {
  title_cursor.id_on_line(try Size.of((try row.get_attribute("aria-rowindex")?.to_int()) - 2))
}

// The grid drags to any cell that comes under a held pointer, even if it's the cell that has moved.
// Once the pointer has set off by itself, the rows may scroll.
fn check_drag() {
  if has_pressed_row_moved() { title_cursor.cursor.end_drag() } else { @pressed_row = none }
}
