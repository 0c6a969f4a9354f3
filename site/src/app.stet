import extra/panes { Pane, Panes }
import widgets/toasts
import widgets/tooltips
import ./desk
import ./detail { Detail }
import ./keys
import ./paste_dialog { PasteDialog }
import ./title_grid { TitleGrid }
import ./toolbar { Toolbar }

fn paste(event: TextEvent) {
  if event.in_text_field or event.text.is_blank() { return }
  event.prevent_default()
  paste_dialog.open(event.text)
}

const layout = [
  Pane { label: "Titles", size: 312, least: 160 },
  Pane { label: "Packing", least: 120 },
]

// On a small screen the whole page scrolls, since two panes would each be too short to use.
const small_screen = "(max-width: 720px), (max-height: 560px)"

var is_small = Window.matches_media(small_screen)

task follow_screen_size {
  loop {
    await Window.wait_for(["resize"])
    @is_small = Window.matches_media(small_screen)
  }
}

view Page() {
  <div
    class="app"
    class.is-small={@is_small}
    on.keydown={keys.press(event)}
    on.paste={paste(event)}
  >
    <header class="masthead">
      <img src="/icon.svg" alt="" width="40" height="40"/>
      <hgroup>
        <h1>"Book Carton And Pallet Table"</h1>
        <p>"How new titles will pack, and how much floor they'll need"</p>
      </hgroup>
      <Totals/>
    </header>
    <Toolbar/>
    <main>
      if @is_small {
        <TitleGrid/>
        <CurrentTitle/>
      } else {
        <Panes panes={layout} is_stacked={true}>
          view pane(index) {
            if index == 0 { <TitleGrid/> } else { <CurrentTitle/> }
          }
        </Panes>
      }
    </main>
    <PasteDialog/>
    <toasts.ToastList/>
    <tooltips.Tooltips/>
  </div>
}

view CurrentTitle() {
  if title_grid.current is some(shown) { <Detail shown={shown}/> }
}

view Totals() {
  totals = desk.totals

  <dl class="totals">
    if totals.uncounted > 0 {
      <Total label="Not counted" count={totals.uncounted} class="alarm"/>
    }
    if totals.repacked > 0 {
      <Total label="Packing changed" count={totals.repacked} class="caution"/>
    }
    <Total label="Titles" count={desk.outcomes.size}/>
    <Total label="Books" count={totals.books}/>
    <Total label="Floor spaces" count={totals.floor_spaces} class="grand"/>
  </dl>
}

view Total(label: Str, count: Int, ...div) {
  <div ...><dt>{label}</dt><dd>{count.with_commas()}</dd></div>
}
