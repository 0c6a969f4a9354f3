// The plan as a CSV file. It can be pasted back in, and its estimates then stay estimates.
import csv
import ./entry { Field, digits }
import ./outcome { Outcome }
import ./status { status_of }
import ./title { Title }
import ./wording { kilograms }

pub fn write(outcomes: [Outcome]) -> Text {
  var writer = csv.Writer.for_people(',', [:words])
  writer.write_row(headings())
  for each in outcomes { writer.write_row(cells(each).map(cell => cell.1)) }

  // Excel needs this mark to read the file as UTF-8.
  "\u{feff}{writer.take_text()}"
}

fn headings() -> List<Text> {
  blank = Outcome { title: Title { id: 0 }, book: none, load: none, split: none, planned: none }
  cells(blank).map(cell => cell.0)
}

// The headings that are never read back, if a list that has these is an export. It needs most of an
// export's, since a publisher's list may have a "Books per carton" too.
pub fn never_read_from(listed: [Text]) -> List<Text> {
  own = headings()
  if 2 * own.count(heading => listed.has(heading)) > own.size { own[Field.all.size..] } else { [] }
}

// Each column's heading, and its text for this title.
fn cells(shown: Outcome) -> List<(Text, Text)> {
  claim result is [.., (spaces_heading, spaces), _, _, (pallet_heading, pallet), _, _]
    and spaces_heading == "Floor spaces"
    and spaces == digits(shown.floor_spaces())
    and pallet_heading == "Shared pallet"
    and pallet == (shown.share?.name() else "")
  claim result is [.., (status_heading, status), (mark_heading, mark), _, _, _]
    and status_heading == "Status"
    and status == status_of(shown).label
    and mark_heading == "Measure again"
    and mark == if shown.title.is_marked() { "Yes" } else { "" }

  (estimate, load, split) = (shown.title.estimate(), shown.load, shown.split)
  results: List<(Text, Text)> = [
    ("Estimated thickness mm", estimate?.thickness.text() else ""),
    ("Estimated weight g", digits(estimate?.grams)),
    ("Carton", load?.full.carton.name else ""),
    ("Books per carton", digits(load?.full.books)),
    ("Carton weight kg", load.map(it => kilograms(it.full.grams())) else ""),
    ("Pattern", load?.pattern.label else ""),
    ("Cartons per layer", digits(load?.layer.count)),
    ("Layers", digits(load?.layers)),
    ("Cartons per pallet", digits(load?.cartons())),
    ("Pallet height mm", digits(load?.height())),
    ("Pallet weight kg", load.map(it => kilograms(it.grams()).replace(",", "")) else ""),
    ("Full pallets", digits(split?.full_pallets)),
    ("Spare cartons", digits(split?.spare_cartons)),
    ("Loose books", digits(split?.loose_books)),
    ("Floor spaces", digits(shown.floor_spaces())),
    ("Status", status_of(shown).label),
    ("Measure again", if shown.title.is_marked() { "Yes" } else { "" }),
    ("Shared pallet", shown.share?.name() else ""),
    ("Loading order", digits(shown.share?.order())),
    ("Keep alone", if shown.title.is_kept_alone { "Yes" } else { "" }),
  ]

  Field.all.map(field => (Text(field.label), field.text_in(shown.title))) + results
}
