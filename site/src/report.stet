// The plan as a CSV file. It can be pasted back in, and its estimates then stay estimates.
import csv
import ./entry { Field, digits }
import ./outcome { Outcome }
import ./status { status_of }
import ./wording { kilograms }

// The columns that come after a title's own fields. None of them is read back.
table Extra           | heading: Str {
  estimated_thickness | "Estimated thickness mm"
  estimated_weight    | "Estimated weight g"
  carton              | "Carton"
  per_carton          | "Books per carton"
  carton_weight       | "Carton weight kg"
  pattern             | "Pattern"
  per_layer           | "Cartons per layer"
  layers              | "Layers"
  per_pallet          | "Cartons per pallet"
  pallet_height       | "Pallet height mm"
  pallet_weight       | "Pallet weight kg"
  full_pallets        | "Full pallets"
  spare_cartons       | "Spare cartons"
  loose_books         | "Loose books"
  floor_spaces        | "Floor spaces"
  status              | "Status"
  mark                | "Measure again"
  shared_pallet       | "Shared pallet"
  loading_order       | "Loading order"
  keep_alone          | "Keep alone"
}

pub fn write(outcomes: [Outcome]) -> Text {
  var writer = csv.Writer.for_people(',', [:words])
  writer.write_row(headings())
  for each in outcomes { writer.write_row(cells(each)) }

  // Excel needs this mark to read the file as UTF-8.
  "\u{feff}{writer.take_text()}"
}

fn headings() -> List<Text> { Field.all.map(field => Text(field.label)) + extra_headings() }

fn extra_headings() -> List<Text> { Extra.all.map(extra => Text(extra.heading)) }

// The headings that are never read back, if a list that has these is an export. It needs most of an
// export's, since a publisher's list may have a "Books per carton" too.
pub fn never_read_from(listed: [Text]) -> List<Text> {
  own = headings()
  if 2 * own.count(heading => listed.has(heading)) > own.size { extra_headings() } else { [] }
}

// One title's row.
fn cells(shown: Outcome) -> List<Text> {
  claim result.size == headings().size
  claim is_under("Floor spaces", digits(shown.floor_spaces()), result)
  claim is_under("Status", status_of(shown).label, result)
  claim is_under("Measure again", if shown.title.is_marked() { "Yes" } else { "" }, result)
  claim is_under("Shared pallet", shown.share?.name() else "", result)

  Field.all.map(field => field.text_in(shown.title)) + Extra.all.map(extra => extra.text_in(shown))
}

spec fn is_under(heading: Str, text: Str, row: [Text]) -> Bool {
  any column, own in headings() { own == heading and row.get(column) == text }
}

fn Extra.text_in(self, shown: Outcome) -> Text {
  match self {
    :estimated_thickness => shown.title.estimate()?.thickness.text() else ""
    :estimated_weight => digits(shown.title.estimate()?.grams)
    :carton => shown.load?.full.carton.name else ""
    :per_carton => digits(shown.load?.full.books)
    :carton_weight => shown.load.map(it => kilograms(it.full.grams())) else ""
    :pattern => shown.load?.pattern.label else ""
    :per_layer => digits(shown.load?.layer.count)
    :layers => digits(shown.load?.layers)
    :per_pallet => digits(shown.load?.cartons())
    :pallet_height => digits(shown.load?.height())
    :pallet_weight => shown.load.map(it => kilograms(it.grams()).replace(",", "")) else ""
    :full_pallets => digits(shown.split?.full_pallets)
    :spare_cartons => digits(shown.split?.spare_cartons)
    :loose_books => digits(shown.split?.loose_books)
    :floor_spaces => digits(shown.floor_spaces())
    :status => status_of(shown).label
    :mark => if shown.title.is_marked() { "Yes" } else { "" }
    :shared_pallet => shown.share?.name() else ""
    :loading_order => digits(shown.share?.order())
    :keep_alone => if shown.title.is_kept_alone { "Yes" } else { "" }
  }
}
