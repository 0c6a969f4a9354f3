// The buttons above the grid.
import browser
import icons { Icon }
import extra/data_table
import widgets/toasts
import ./controls { OnceButton }
import ./desk
import ./help { Help }
import ./report
import ./paste_dialog
import ./rows_in_view
import ./title_cursor
import ./warehouse_dialog { WarehouseDialog }

fn remove_selected() {
  ids = title_cursor.selected_ids
  first = desk.outcome_of(ids.first() else return) else return
  what = if ids.size == 1 { "“{first.title.label()}”" } else { "{ids.size.with_commas()} titles" }
  desk.remove_titles(ids)
  toasts.show("Removed {what}.")
}

pub view Toolbar() {
  var shows_warehouse = false

  selected = title_cursor.selected_ids.size

  <div class="toolbar">
    <button class="primary" on.click={paste_dialog.open("")}>
      <Icon name={icons.clipboard_paste}/>"Paste titles"
    </button>
    <button class="ghost" on.click={title_cursor.add_title()}>
      <Icon name={icons.plus}/><span class="words">"Add a title"</span>
    </button>
    <OnceButton class="ghost" disabled={selected == 0} on.press={remove_selected()}>
      <Icon name={icons.trash_2}/>
      <span class="words">
        if selected > 1 { "Remove {selected.with_commas()} titles" } else { "Remove title" }
      </span>
    </OnceButton>
    <button
      class="ghost icon"
      aria-label="Undo"
      data-tip="Undo"
      disabled={not desk.can_undo}
      on.click={desk.undo()}
    >
      <Icon name={icons.undo_2}/>
    </button>
    <button
      class="ghost icon"
      aria-label="Redo"
      data-tip="Redo"
      disabled={not desk.can_redo}
      on.click={desk.redo()}
    >
      <Icon name={icons.redo_2}/>
    </button>
    <div class="finders">
      <data_table.Search table={rows_in_view.table} label="Find a title"/>
      <data_table.Filter table={rows_in_view.tally} field="filtered_as"/>
    </div>
    <button on.click={@shows_warehouse = true}>
      <Icon name={icons.warehouse}/><span class="words">"Cartons and pallet"</span>
    </button>
    <button
      disabled={desk.titles.is_empty()}
      on.click={Files.download(File([report.write(desk.outcomes)], "packing-plan.csv"))}
    >
      <Icon name={icons.download}/><span class="words">"Export"</span>
    </button>
    <Help/>
  </div>
  if @shows_warehouse { <WarehouseDialog on.close={@shows_warehouse = false}/> }
}
