import ./desk
import ./title_grid { TitleGrid }

view Page() {
  <div class="app">
    <header class="masthead">
      <img src="/icon.svg" alt="" width="40" height="40"/>
      <hgroup>
        <h1>"Book Carton And Pallet Table"</h1>
        <p>"How new titles will pack, and how much floor they'll need"</p>
      </hgroup>
      <Totals/>
    </header>
    <main><TitleGrid/></main>
  </div>
}

view Totals() {
  totals = desk.totals

  <dl class="totals">
    if totals.uncounted > 0 {
      <Total label="Not counted" count={totals.uncounted} class="alarm"/>
    }
    if totals.repacked > 0 {
      <Total label="Packing changed" count={totals.repacked} class="caution"/>
    }
    <Total label="Titles" count={desk.outcomes.size}/>
    <Total label="Books" count={totals.books}/>
    <Total label="Floor spaces" count={totals.floor_spaces} class="grand"/>
  </dl>
}

view Total(label: Str, count: Int, ...div) {
  <div ...><dt>{label}</dt><dd>{count.with_commas()}</dd></div>
}
