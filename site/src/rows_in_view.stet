// Which titles the grid shows, under its sort, its search and its filter.
import extra/data_table
import ./desk
import ./rows { Row }
import ./screen

var query = data_table.Query {}

live sought_pallets = rows.pallets_in(@query.search_words())
pub live seeks_a_pallet = not @sought_pallets.is_empty()

live plain_rows = desk.outcomes.map(rows.row_for)
live all_rows = @plain_rows.map(row => row.searched_for(@sought_pallets))

// The rows that have been edited since the search or the filter was set, as they were at first.
// They stay in view, since if one vanished, the rest of its typing would go to the next title.
var held = Map<Int, Row>()

task release_rows {
  restart on @table.shown_query.search, @table.shown_query.filter

  @held.clear()
}

pub fn hold(row: Row) {
  if @table.shown_query.is_filtered() { _ = @held.get_or_insert(row.id, row) }
}

pub fn hold_title(id: Int) {
  if @all_rows.first_where(it => it.id == id) is some(row) { hold(row) }
}

pub live table = data_table.table(
  @all_rows.map(row => if @held.get(row.id) is some(was) { row.found_like(was) } else { row }),
  row => "{row.id}",
  rows.columns(
    is_small: screen.is_small,
    is_wide: screen.is_wide,
    allows_sharing: desk.allows_sharing,
  ),
  @query,
  is_paged: false,
  on.query: @query = value,
)

// The filter is drawn from this, so that it counts a held row as it is now, just as the totals do.
pub live tally = data_table.table(
  @all_rows,
  row => "{row.id}",
  rows.columns(),
  @table.shown_query,
  is_paged: false,
  on.query: @table.show(value),
)
