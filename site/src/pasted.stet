// What a pasted list gives, and what it leaves out, once its columns' contents are settled.
import ./amounts { with_unit }
import ./covers { cut_size }
import ./guesses { estimate_heading }
import ./headings { Content, unit_in }
import ./entry { Cell }
import ./report
import ./sheet { Sheet }

// The cells of each row that aren't blank or skipped.
pub fn lines(sheet: Sheet, contents: [Content]) -> List<List<Cell>> {
  units = sheet.headings().map(unit_in)
  sheet.body().map(row => {
    var cells = List<Cell>()
    for column, text in row {
      if text.is_empty() { continue }
      cells.append(cells_for(contents.get(column) else :skip, text, units.get(column) else ""))
    }

    cells
  })
}

fn cells_for(content: Content, text: Str, unit: Str) -> List<Cell> {
  match content {
    :skip => []
    :field(:title) => [Cell { field: :title, text }]
    :field(field) => [Cell { field, text: with_unit(text, unit) }]
    :size => {
      (width, height) =
        cut_size(text) else return [Cell { field: :width, text: with_unit(text, unit) }]
      [
        Cell { field: :width, text: with_unit(width, unit) },
        Cell { field: :height, text: with_unit(height, unit) },
      ]
    }
  }
}

// The headings of the columns that are left out, apart from an export's own results.
pub fn passed_over(sheet: Sheet, contents: [Content]) -> List<Text> {
  claim every column, heading in sheet.headings() {
    if (contents.get(column) else :skip) == :skip and not heading.is_empty() {
      result.has(heading) or report.never_read_from(sheet.headings()).has(heading)
    }
  }

  headings = sheet.headings()
  never_read = report.never_read_from(headings)
  var names = List<Text>()
  for column in 0..sheet.width {
    if (contents.get(column) else :skip) != :skip { continue }
    heading = headings.get(column) else ""
    if heading.is_empty() {
      if estimate_heading(sheet, column) is some(cell) { names.push(cell) }
    } else if not never_read.has(heading) {
      names.push(heading)
    }
  }

  names
}
