// The dialog for the stocked cartons and the pallet. Each change takes effect at once.
import icons { Icon }
import extra/data_table { column }
import extra/data_table/cells
import extra/data_table/grid
import widgets/dialog
import ./controls { GridSection, OnceButton }
import ./desk
import ./keys
import ./pallet_fields { PalletFields }
import ./warehouse { Carton }
import ./wording

pub view WarehouseDialog(on.close) {
  <dialog.Dialog
    class="wide-dialog warehouse"
    aria-label="Cartons and pallet"
    on.close={on.close()}
    on.keydown={keys.press(event)}
    on.paste={event.stop_propagation()}
  >
    <h2>"Cartons and pallet"</h2>
    <Cartons/>
    <PalletFields/>
    <footer>
      <p role="status">{wording.describe_totals(desk.totals)}</p>
      <button class="primary end" on.click={on.close()}>"Done"</button>
    </footer>
  </dialog.Dialog>
}

fn carton_columns() -> List<data_table.Column> {
  [
    column("name", "Name", sortable: false, width: 140),
    column("length", "Length mm", sortable: false, width: 96),
    column("width", "Width mm", sortable: false, width: 96),
    column("height", "Height mm", sortable: false, width: 96),
    column("wall", "Board mm", sortable: false, width: 96),
    column("empty_grams", "Empty g", sortable: false, width: 88),
    column("max_kg", "Limit kg", sortable: false, width: 88),
  ]
}

const new_carton = Carton {
  id: 0,
  name: "New carton",
  length: 300,
  width: 220,
  height: 200,
  wall: 4,
  empty_grams: 300,
  max_kg: 15.0,
}

view Cartons() {
  live table =
    data_table.table(desk.stock.cartons, it => "{it.id}", carton_columns(), is_paged: false)
  live cursor = grid.cursor(
    @table,
    can_edit: (_, _) => true,
    on.edit: desk.update_cartons(value.map(change => (change.before, change.after))),
  )
  live current = desk.stock.cartons.get((try @cursor.cell).line)

  fn add() {
    desk.add_carton(new_carton)
    @cursor.go_to(cells.Cell { line: desk.stock.cartons.size - 1, column: 0 })
    _ = @cursor.begin()
  }

  <GridSection cursor={@cursor}>
    <header>
      <h3>"Stocked cartons"</h3>
      <button class="ghost small end" on.click={add()}>
        <Icon name={icons.plus}/>"Add a carton"
      </button>
      <OnceButton
        class="ghost small"
        disabled={@current is none}
        on.press={desk.remove_carton(@current?.id else return)}
      >
        <Icon name={icons.trash_2}/>
        "Remove {@current?.name else "carton"}"
      </OnceButton>
    </header>
    <p class="muted">
      "Give the room that books may take inside. The limit is for the carton and its books together."
    </p>
    <grid.Grid
      table={@table}
      cursor={@cursor}
      label="Cartons"
      empty="No cartons are stocked, so nothing can be packed."
      class="stocked"
    />
  </GridSection>
}
