// The page as a whole: its totals, its toolbar, and the grid above the panel.
import extra/panes { Pane, Panes }
import widgets/toasts
import widgets/tooltips
import ./desk
import ./detail { Detail }
import ./keys
import ./paste_dialog { PasteDialog }
import ./screen
import ./title_cursor
import ./title_grid { TitleGrid }
import ./toolbar { Toolbar }

fn paste(event: TextEvent) {
  if event.in_text_field or event.text.is_blank() { return }
  event.prevent_default()
  paste_dialog.open(event.text)
}

live layout = [
  Pane { label: "Titles", size: screen.grid_height, least: 160 },
  Pane { label: "Packing", least: 120 },
]

view Page() {
  <div
    class="app"
    class.is-small={screen.is_small}
    on.keydown={keys.press(event)}
    on.paste={paste(event)}
  >
    <header class="masthead">
      <img src="/icon.svg" alt="" width="40" height="40"/>
      <hgroup>
        <h1>"Book Carton And Pallet Table"</h1>
        <p>"How new titles will pack, and how much floor they'll need"</p>
      </hgroup>
      <Totals/>
      if desk.is_unreadable {
        <p class="notice problem" role="alert">
          "The plan that was saved in this browser can't be read, so these are the sample titles."
        </p>
      }
    </header>
    <Toolbar/>
    <main>
      if screen.is_small {
        <TitleGrid/>
        <CurrentTitle/>
      } else {
        <Panes panes={@layout} is_stacked={true} class="halves">
          view pane(index) {
            if index == 0 { <TitleGrid/> } else { <CurrentTitle/> }
          }
        </Panes>
      }
    </main>
    <PasteDialog/>
    <toasts.ToastList/>
    <tooltips.Tooltips/>
  </div>
}

view CurrentTitle() {
  if title_cursor.current is some(shown) {
    <Detail shown={shown}/>
  } else {
    <p class="placeholder">"A title's carton and pallet are drawn here when you pick its row."</p>
  }
}

view Totals() {
  totals = desk.totals

  <dl class="totals">
    if totals.uncounted > 0 {
      <Total label="Not counted" count={totals.uncounted} class="alarm"/>
    }
    if totals.repacked > 0 {
      <Total label="Packing changed" count={totals.repacked} class="caution"/>
    }
    if totals.marked > 0 {
      <Total label="Measure again" count={totals.marked} class="caution"/>
    }
    <Total label="Titles" count={desk.outcomes.size}/>
    <Total label="Books" count={totals.books}/>
    if desk.allows_sharing { <Total label="Spaces saved" count={totals.saved}/> }
    <Total label="Floor spaces" count={totals.floor_spaces} class="grand"/>
  </dl>
}

view Total(label: Str, count: Int, ...div) {
  <div ...><dt>{label}</dt><dd>{count.with_commas()}</dd></div>
}
