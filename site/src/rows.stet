// The rows and columns of the title grid.
import fields
import extra/data_table { Column, FilterOption, column }
import ./outcome { Outcome, Status }
import ./title { Title }
import ./book { Millimeters }

// The grid edits the fields of `entered`, whose types check what's typed. A thickness or a weight
// there is only ever a measurement, so to copy a cell never turns an estimate into one.
pub data Row {
  entered: Title,
  usual_gsm: Int?,
  estimated_mm: Millimeters?,
  estimated_grams: Int?,
  carton: Text,
  per_carton: Int?,
  per_pallet: Int?,
  floor_spaces: Int?,
  status: Status,
}

pub Row is fields.Fields

pub fn row_for(shown: Outcome) -> Row {
  estimate = shown.title.estimate()
  Row {
    entered: shown.title,
    usual_gsm: shown.title.microns.map(microns => book.usual_gsm(microns)),
    estimated_mm: estimate?.thickness,
    estimated_grams: estimate?.grams,
    carton: shown.load?.full.carton.name else "",
    per_carton: shown.load?.full.books,
    per_pallet: shown.load?.cartons(),
    floor_spaces: shown.split?.floor_spaces,
    status: shown.status(),
  }
}

pub fn is_entered(field: Str) -> Bool { field.starts_with("entered.") }

pub fn columns() -> List<Column> {
  bindings = book.Binding.all.map(it => FilterOption { value: it.name, label: it.label })
  statuses = Status.all.map(it => FilterOption { value: it.name, label: it.label })
  [
    column("entered.name", "Title", width: 200),
    number("entered.width", "Width mm", 64),
    number("entered.height", "Height mm", 68),
    number("entered.pages", "Pages", 66),
    number("entered.microns", "Paper µm", 64),
    number("entered.run", "Print run", 80),
    column("entered.binding", "Binding", options: bindings, width: 96, searchable: false),
    estimated("entered.gsm", "Paper g/m²", 64),
    estimated("entered.measured_mm", "Thickness mm", 88),
    estimated("entered.measured_grams", "Weight g", 76),
    column("carton", "Carton", width: 76, cell_class: "result"),
    answer("per_carton", "Books per carton"),
    answer("per_pallet", "Cartons per pallet"),
    answer("floor_spaces", "Floor spaces"),
    column("status", "Status", options: statuses, width: 140, cell_class: "result"),
  ]
}

fn number(field: Str, label: Str, width: data_table.Width) -> Column {
  column(field, label, width: width, searchable: false)
}

// A sort would go by the field, and leave out the estimates that the column shows.
fn estimated(field: Str, label: Str, width: data_table.Width) -> Column {
  column(field, label, sortable: false, width: width, searchable: false)
}

fn answer(field: Str, label: Str) -> Column {
  column(field, label, width: 84, cell_class: "result", searchable: false)
}
