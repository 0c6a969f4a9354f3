// Splits a pasted list into rows of cells.
import csv
import unicode
import extra/data_table/clipboard_text
import ./covers { has_cover }
import ./headings { are_surely_headings, seem_to_be_headings }

// Every row has the same number of cells, and none is all blank. `own_widths` has how many each had
// before it was padded. `has_headings` says how the first row is taken, and starts false.
pub type Sheet {
  pub readonly rows: List<List<Text>>,
  pub readonly width: Size,
  pub readonly is_csv: Bool,
  pub readonly has_headings: Bool,
  own_widths: List<Size>,
}
  claim every row in @rows { row.size == @width }

// A spreadsheet puts tabs between its cells. Any other text is read as CSV.
pub fn Sheet.new(text: Str) -> Sheet {
  is_csv = not has_tabs_between_cells(text)
  split = if is_csv { read_csv(text) } else { clipboard_text.read(text) }
  var rows = split.map(row => row.map(cell => Text(unicode.trim(cell))))
  rows.retain(row => row.any(cell => not cell.is_empty()))
  own_widths: List<Size> = rows.map(row => row.size)
  width = own_widths.max() else 0
  for edit row in rows { row.grow_by(width - row.size, "") }
  Sheet { rows, width, is_csv, has_headings: false, own_widths }
}

// In a list that starts as CSV, a later tab is part of its cell.
fn has_tabs_between_cells(text: Str) -> Bool {
  first = text.cut('\n').0
  first.has('\t') or (text.has('\t') and not read_csv(first).any(row => are_of_a_list(row)))
}

// Whether the cells of a split line can only be a row of a list, and not the pieces of one name.
pub fn are_of_a_list(cells: [Text]) -> Bool {
  cells.size >= 2 and (are_surely_headings(cells) or has_cover(cells))
}

fn read_csv(text: Str) -> List<List<Text>> {
  separator = csv.guess_separator(text)
  repaired =
    csv.repair(text, separator, csv.Leniency { quotes: :allow_stray, trim_around_quotes: true })
  rows = csv.rows(repaired, separator) catch _ {
    // The quotes don't pair up, so they're taken as part of the cells.
    return text.lines().map(line => line.split(separator).list().map(cell => Text(cell)))
  }

  rows.map(row => row.map(csv.unescape_formula))
}

// Whether this is still the same list, which it's taken to be if at most one cell of its first row
// has changed.
pub fn Sheet.is_correction_of(self, before: Sheet) -> Bool {
  now = @rows.first() else return false
  then = before.rows.first() else return false
  columns = List.filled_by(max(now.size, then.size), column => column)
  columns.count(at => (now.get(at) else "") != (then.get(at) else "")) <= 1
}

pub fn Sheet.seems_to_have_headings(self) -> Bool {
  @rows.first() is some(first) and seem_to_be_headings(first)
}

pub fn Sheet.with_headings(self, has_headings: Bool) -> Sheet { Sheet { ..self, has_headings } }

pub fn Sheet.headings(self) -> List<Text> {
  if @has_headings { @rows.first() else [] } else { [] }
}

// The rows to take in. An overlong row of CSV is left out, since any of its cells may have moved.
pub fn Sheet.body(self) -> List<List<Text>> {
  if not @has_headings { return @rows }
  @rows_where(at => at > 0 and not (@is_csv and @is_overlong(at)))
}

// The rows that run on past the headings, which is the only sign that a cell was split at a comma.
pub fn Sheet.overlong_rows(self) -> List<List<Text>> {
  if not @has_headings { return [] }
  @rows_where(at => @is_overlong(at))
}

// In CSV a blank counts too, since that's what a split pushes out of a row whose last cell is
// blank.
fn Sheet.is_overlong(self, at: Size) -> Bool {
  if @is_csv { return @own_widths[at] > @own_widths[0] }
  @rows[at][@own_widths[0]..].any(cell => not cell.is_empty())
}

fn Sheet.rows_where(self, is_wanted: fn(Size) -> Bool) -> List<List<Text>> {
  var wanted = List<List<Text>>()
  for at, row in @rows {
    if is_wanted(at) { wanted.push(row) }
  }

  wanted
}
