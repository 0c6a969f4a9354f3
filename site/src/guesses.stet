// Guesses what each column of a pasted list holds.
import ./amounts { with_unit }
import ./covers { cut_size, has_sizes, is_side }
import ./entry { Field, read_paper, read_thickness }
import ./headings {
  Content, are_usable_headings, content_named, is_worded_as_heading, mentions, says_estimate,
  unit_in,
}
import ./sheet { Sheet }

pub fn guess_contents(sheet: Sheet) -> List<Content> {
  // No guess makes an estimate a measurement, even if the first row isn't taken for headings.
  claim every column, content in result {
    if content.is_measurement() and sheet.rows.first()?.get(column) is some(heading) {
      not says_estimate(heading)
    }
  }

  body = sheet.body()
  headings = sheet.headings()
  guesses = if are_usable_headings(headings) {
    by_heading(headings, body)
  } else {
    by_position(body, sheet.width)
  }

  var contents = List<Content>()
  for column, guess in guesses {
    is_estimate = guess.is_measurement() and estimate_heading(sheet, column) is not none
    is_repeat = contents.any(earlier => earlier.overlaps(guess))
    contents.push(if is_estimate or is_repeat { :skip } else { guess })
  }

  contents
}

// The columns as they were set before a correction. One that has a new heading as an estimate
// hasn't been chosen under it.
pub fn carry_over(sheet: Sheet, before: Sheet, contents: [Content]) -> List<Content> {
  List.filled_by(sheet.width, column => {
    content = contents.get(column) else :skip
    is_new_estimate = content.is_measurement()
      and estimate_heading(sheet, column) is some(heading)
      and estimate_heading(before, column) != heading
    if is_new_estimate { :skip } else { content }
  })
}

// The cell that heads a column as an estimate. Headings may go unrecognized, or be under a caption.
pub fn estimate_heading(sheet: Sheet, column: Int) -> Text? {
  claim if sheet.rows.first()?.get(column) is some(top) and says_estimate(top) {
    result is not none
  }

  for at, row in sheet.rows {
    cell = try row.get(column)
    if says_estimate(cell) and (at == 0 or is_worded_as_heading(cell)) { return cell }
  }

  none
}

// Without headings, the columns are taken to be in the grid's order. The titles are left out if
// most rows start with a cover.
fn by_position(body: [List<Text>], width: Size) -> List<Content> {
  var contents = List<Content>()
  covers = body.count(row => is_side(row[0]) or cut_size(row[0]) is not none)
  names = body.count(row => not is_unknown(row[0])) - covers
  if covers <= names or 2 * covers < body.size { contents.push(:field(:title)) }
  if has_sizes(body, contents.size) {
    contents.push(:size)
  } else {
    contents.extend([:field(:width), :field(:height)])
  }

  for field in Field.all[Int(Field.pages)..] { contents.push(:field(field)) }
  List.filled_by(width, column => contents.get(column) else :skip)
}

fn is_unknown(cell: Str) -> Bool {
  cell.lower_ascii() is "" | "tbc" | "tba" | "tbd" | "n/a" | "?" | "-"
}

fn by_heading(headings: [Text], body: [List<Text>]) -> List<Content> {
  var named = headings.map(content_named)
  for column, heading in headings {
    // A publisher's "Format" may be either a size or a binding, and "Paper" may be only its name or
    // its weight.
    if named[column] == :field(:binding) and has_sizes(body, column) { named[column] = :size }
    if named[column] == :field(:paper) and has_no_leaves(values_in(body, column, heading)) {
      named[column] = :skip
    }
  }

  has_paper = named.has(:field(:paper))
  for column, heading in headings {
    if named[column] == :field(:thickness)
        and not has_paper
        and not mentions(heading, "book spine measured actual") {
      named[column] = leaf_or_spine(values_in(body, column, heading))
    }
  }

  named
}

// A column's cells that aren't blank, in its heading's unit.
fn values_in(body: [List<Text>], column: Int, heading: Str) -> List<Text> {
  unit = unit_in(heading)
  body.map(row => with_unit(row[column], unit)).filter(text => not text.is_empty())
}

fn has_no_leaves(texts: [Text]) -> Bool {
  not texts.is_empty() and texts.all(text => read_paper(text) is none)
}

// A lone "Thickness" is the paper's or the book's, whichever more of its values could only be.
fn leaf_or_spine(texts: [Text]) -> Content {
  var leaves = 0, spines = 0
  for text in texts {
    (microns, mm) = (read_paper(text), read_thickness(text))

    // A board book's leaf may be 3 mm thick, and a bare 50 to 69 is thin paper or a thick book.
    if mm is some(spine) and spine > 3.0 and (spine < 50.0 or microns is none) {
      spines += 1
    } else if microns is some(leaf) and leaf <= 500 and (leaf >= 70 or (mm else 0.1) <= 3.0) {
      leaves += 1
    }
  }

  if leaves == spines { return :skip }
  :field(if leaves > spines { :paper } else { :thickness })
}
