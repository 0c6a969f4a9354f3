// Splits a pasted list of titles into cells, and guesses what each of its columns holds.
import csv
import unicode
import extra/data_table/clipboard_text
import ./amounts { with_unit }
import ./covers { cut_size, has_cover, has_sizes, is_side }
import ./headings {
  Content, are_surely_headings, are_usable_headings, content_named, is_worded_as_heading, mentions,
  says_estimate, seem_to_be_headings, unit_in,
}
import ./entry { Cell, Field, read_paper, read_thickness }
import ./report

// Every row has the same number of cells, and none is all blank. `own_widths` has how many each had
// before it was padded.
pub type Sheet {
  pub readonly rows: List<List<Text>>,
  pub readonly width: Size,
  pub readonly is_csv: Bool,
  own_widths: List<Size>,
}
  claim every row in @rows { row.size == @width }

// A spreadsheet puts tabs between its cells. Any other text is read as CSV.
pub fn Sheet.new(text: Str) -> Sheet {
  is_csv = not has_tabs_between_cells(text)
  split = if is_csv { read_csv(text) } else { clipboard_text.read(text) }
  var rows = split.map(row => row.map(cell => Text(unicode.trim(cell))))
  rows.retain(row => row.any(cell => not cell.is_empty()))
  own_widths: List<Size> = rows.map(row => row.size)
  width = own_widths.max() else 0
  for edit row in rows { row.grow_by(width - row.size, "") }
  Sheet { rows, width, is_csv, own_widths }
}

// In a list that starts as CSV, a later tab is part of its cell.
fn has_tabs_between_cells(text: Str) -> Bool {
  first = text.cut('\n').0
  first.has('\t') or (text.has('\t') and not read_csv(first).any(row => are_of_a_list(row)))
}

// Whether the cells of a split line can only be a row of a list, and not the pieces of one name.
pub fn are_of_a_list(cells: [Text]) -> Bool {
  cells.size >= 2 and (are_surely_headings(cells) or has_cover(cells))
}

fn read_csv(text: Str) -> List<List<Text>> {
  separator = csv.guess_separator(text)
  repaired =
    csv.repair(text, separator, csv.Leniency { quotes: :allow_stray, trim_around_quotes: true })
  rows = csv.rows(repaired, separator) catch _ {
    // The quotes don't pair up, so they're taken as part of the cells.
    return text.lines().map(line => line.split(separator).list().map(cell => Text(cell)))
  }

  rows.map(row => row.map(csv.unescape_formula))
}

// Whether this is still the same list, which it's taken to be if at most one cell of its first row
// has changed.
pub fn Sheet.is_correction_of(self, before: Sheet) -> Bool {
  now = @rows.first() else return false
  then = before.rows.first() else return false
  columns = List.filled_by(max(now.size, then.size), column => column)
  columns.count(at => (now.get(at) else "") != (then.get(at) else "")) <= 1
}

pub fn Sheet.seems_to_have_headings(self) -> Bool {
  @rows.first() is some(first) and seem_to_be_headings(first)
}

pub fn Sheet.guess_contents(self, has_headings: Bool) -> List<Content> {
  // No guess makes an estimate a measurement, even if the first row isn't taken for headings.
  claim every column, content in result {
    if content.is_measurement() and @rows.first()?.get(column) is some(heading) {
      not says_estimate(heading)
    }
  }

  body = @body(has_headings)
  headings = @headings(has_headings)
  guesses = if are_usable_headings(headings) {
    by_heading(headings, body)
  } else {
    by_position(body, @width)
  }

  var contents = List<Content>()
  for column, guess in guesses {
    is_estimate = guess.is_measurement() and @estimate_heading(column) is not none
    is_repeat = contents.any(earlier => earlier.overlaps(guess))
    contents.push(if is_estimate or is_repeat { :skip } else { guess })
  }

  contents
}

// The columns as they were set before a correction. One that has a new heading as an estimate
// hasn't been chosen under it.
pub fn Sheet.carry_over(self, before: Sheet, contents: [Content]) -> List<Content> {
  List.filled_by(@width, column => {
    content = contents.get(column) else :skip
    is_new_estimate = content.is_measurement()
      and @estimate_heading(column) is some(heading)
      and before.estimate_heading(column) != heading
    if is_new_estimate { :skip } else { content }
  })
}

// The cell that heads a column as an estimate. Headings may go unrecognized, or be under a caption.
fn Sheet.estimate_heading(self, column: Int) -> Text? {
  claim if @rows.first()?.get(column) is some(top) and says_estimate(top) { result is not none }

  for at, row in @rows {
    cell = try row.get(column)
    if says_estimate(cell) and (at == 0 or is_worded_as_heading(cell)) { return cell }
  }

  none
}

// The headings of the columns that are left out, apart from an export's own results.
pub fn Sheet.passed_over(self, has_headings: Bool, contents: [Content]) -> List<Text> {
  claim every column, heading in @headings(has_headings) {
    if (contents.get(column) else :skip) == :skip and not heading.is_empty() {
      result.has(heading) or report.never_read_from(@headings(has_headings)).has(heading)
    }
  }

  headings = @headings(has_headings)
  never_read = report.never_read_from(headings)
  var names = List<Text>()
  for column in 0..@width {
    if (contents.get(column) else :skip) != :skip { continue }
    heading = headings.get(column) else ""
    if heading.is_empty() {
      if @estimate_heading(column) is some(cell) { names.push(cell) }
    } else if not never_read.has(heading) {
      names.push(heading)
    }
  }

  names
}

// The rows that run on past the headings, which is the only sign that a cell was split at a comma.
pub fn Sheet.overlong_rows(self, has_headings: Bool) -> List<List<Text>> {
  if not has_headings { return [] }
  @rows_where(at => @is_overlong(at))
}

// In CSV a blank counts too, since that's what a split pushes out of a row whose last cell is
// blank.
fn Sheet.is_overlong(self, at: Size) -> Bool {
  if @is_csv { return @own_widths[at] > @own_widths[0] }
  @rows[at][@own_widths[0]..].any(cell => not cell.is_empty())
}

fn Sheet.rows_where(self, is_wanted: fn(Size) -> Bool) -> List<List<Text>> {
  var wanted = List<List<Text>>()
  for at, row in @rows {
    if is_wanted(at) { wanted.push(row) }
  }

  wanted
}

fn Sheet.headings(self, has_headings: Bool) -> List<Text> {
  if has_headings { @rows.first() else [] } else { [] }
}

// The rows to take in. An overlong row of CSV is left out, since any of its cells may have moved.
pub fn Sheet.body(self, has_headings: Bool) -> List<List<Text>> {
  if not has_headings { return @rows }
  @rows_where(at => at > 0 and not (@is_csv and @is_overlong(at)))
}

// Without headings, the columns are taken to be in the grid's order. The titles are left out if
// most rows start with a cover.
fn by_position(body: [List<Text>], width: Size) -> List<Content> {
  var contents = List<Content>()
  covers = body.count(row => is_side(row[0]) or cut_size(row[0]) is not none)
  names = body.count(row => not is_unknown(row[0])) - covers
  if covers <= names or 2 * covers < body.size { contents.push(:field(:title)) }
  if has_sizes(body, contents.size) {
    contents.push(:size)
  } else {
    contents.extend([:field(:width), :field(:height)])
  }

  for field in Field.all[Int(Field.pages)..] { contents.push(:field(field)) }
  List.filled_by(width, column => contents.get(column) else :skip)
}

fn is_unknown(cell: Str) -> Bool {
  cell.lower_ascii() is "" | "tbc" | "tba" | "tbd" | "n/a" | "?" | "-"
}

fn by_heading(headings: [Text], body: [List<Text>]) -> List<Content> {
  var named = headings.map(content_named)
  for column, heading in headings {
    // A publisher's "Format" may be either a size or a binding, and "Paper" may be only its name or
    // its weight.
    if named[column] == :field(:binding) and has_sizes(body, column) { named[column] = :size }
    if named[column] == :field(:paper) and has_no_leaves(values_in(body, column, heading)) {
      named[column] = :skip
    }
  }

  has_paper = named.has(:field(:paper))
  for column, heading in headings {
    if named[column] == :field(:thickness)
        and not has_paper
        and not mentions(heading, "book spine measured actual") {
      named[column] = leaf_or_spine(values_in(body, column, heading))
    }
  }

  named
}

// A column's cells that aren't blank, in its heading's unit.
fn values_in(body: [List<Text>], column: Int, heading: Str) -> List<Text> {
  unit = unit_in(heading)
  body.map(row => with_unit(row[column], unit)).filter(text => not text.is_empty())
}

fn has_no_leaves(texts: [Text]) -> Bool {
  not texts.is_empty() and texts.all(text => read_paper(text) is none)
}

// A lone "Thickness" is the paper's or the book's, whichever more of its values could only be.
fn leaf_or_spine(texts: [Text]) -> Content {
  var leaves = 0, spines = 0
  for text in texts {
    (microns, mm) = (read_paper(text), read_thickness(text))

    // A board book's leaf may be 3 mm thick, and a bare 50 to 69 is thin paper or a thick book.
    if mm is some(spine) and spine > 3.0 and (spine < 50.0 or microns is none) {
      spines += 1
    } else if microns is some(leaf) and leaf <= 500 and (leaf >= 70 or (mm else 0.1) <= 3.0) {
      leaves += 1
    }
  }

  if leaves == spines { return :skip }
  :field(if leaves > spines { :paper } else { :thickness })
}

// The cells of each row that aren't blank or skipped.
pub fn Sheet.lines(self, has_headings: Bool, contents: [Content]) -> List<List<Cell>> {
  units = @headings(has_headings).map(unit_in)
  @body(has_headings).map(row => {
    var cells = List<Cell>()
    for column, text in row {
      if text.is_empty() { continue }
      cells.append(cells_for(contents.get(column) else :skip, text, units.get(column) else ""))
    }

    cells
  })
}

fn cells_for(content: Content, text: Str, unit: Str) -> List<Cell> {
  match content {
    :skip => []
    :field(:title) => [Cell { field: :title, text }]
    :field(field) => [Cell { field, text: with_unit(text, unit) }]
    :size => {
      (width, height) =
        cut_size(text) else return [Cell { field: :width, text: with_unit(text, unit) }]
      [
        Cell { field: :width, text: with_unit(width, unit) },
        Cell { field: :height, text: with_unit(height, unit) },
      ]
    }
  }
}
