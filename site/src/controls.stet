// A button and a grid's section that a double click or a tap can't lead astray.
import browser
import fields
import extra/data_table/grid

// For a button whose click brings the next title or carton under it, where the second half of a
// double click would land.
pub view OnceButton(children: view(), on.press, ...button) {
  <button on.click={if event.click_count <= 1 { on.press() }} ...>
    children()
  </button>
}

// Goes round a grid. A tap starts its drag after the finger has lifted, so the grid would never end
// it.
pub view GridSection<T: fields.Fields + Owned + Copy>(
  cursor: grid.cursor<T>,
  children: view(),
  ...section,
) {<section on.mouseup={cursor.end_drag()} ...>children()</section>}
