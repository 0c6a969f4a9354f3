import ./fixtures { after_pasting, headed, heron, left_out_of, stock }
import ./pasted
import ./print_run
import ./proposal { Choice }
import ./book
import ./sharing
import ./sheet { Sheet }
import ./title { Title }
import ./warehouse { Pallet, Warehouse }

fn report_of(titles: [Title]) -> Text { write(titles.map(it => outcome.work_out_alone(it, stock))) }

test "a report that's pasted back gives the same titles" (first: Title, second: Title) {
  name = each("Eats, \"Shoots\"", "=1+1", "007", "")
  titles: List<Title> = [
    Title { ..first, id: 1, name, choice: none },
    Title { ..second, id: 2, name: "Wren", choice: none },
  ]
  file = report_of(titles)
  expect Sheet(file).seems_to_have_headings()

  // A pasted measurement is of the book that it comes with, so none is old. "Keep alone" isn't read
  // back.
  expect after_pasting([], file)
    == titles.map(it => Title { ..it, thickness_of: none, weight_of: none, is_kept_alone: false })
}

test "a report that's pasted over its own plan leaves a mark as it is" {
  marked = Title { ..heron, pages: 400, measured_mm: 21.0, thickness_of: heron.makeup() }
  expect after_pasting([marked], report_of([marked])).map(it => it.is_marked()) == [true]
}

test "a report's books per carton aren't read back, and don't replace a number" {
  in_24s = Title { ..heron, choice: Choice { carton_id: 1, per_carton: 24 } }
  listed = each(heron, Title { ..heron, choice: Choice { carton_id: 1, per_carton: 20 } })
  expect after_pasting([listed], report_of([in_24s])) == [listed]
}

test "a report's sharing isn't read back, as a tick or as any other field" {
  roomy = Warehouse { ..stock, pallet: Pallet { ..stock.pallet, max_titles: 2 } }
  titles: List<Title> = [
    heron,
    Title { ..heron, id: 2, name: "Auk" },
    Title { ..heron, id: 3, name: "Wren" },
  ]
  ticked = titles.map(it => Title { ..it, is_kept_alone: it.id == 3 })
  file = write(sharing.work_out_together(ticked, roomy))
  sheet = headed(file)
  expect sheet.rows[1..].map(row => row[row.size - 3..].join(",")) == ["S1,1,", "S1,2,", ",,Yes"]
  expect left_out_of(sheet).is_empty()
  expect after_pasting([], file) == titles
  first_ticked = titles.map(it => Title { ..it, is_kept_alone: it.id == 1 })
  expect after_pasting(first_ticked, file).map(it => it.is_kept_alone) == [true, false, false]
}

test "in a report that has been edited, just the results go unnamed when they're left out" {
  edited = write([]).replace("Pattern,Cartons per layer,", "").replace("Layers", "Notes")
  sheet = headed(edited)
  expect left_out_of(sheet) == ["Notes"]
  expect pasted.passed_over(sheet, List.filled(sheet.width, :skip))
    == Field.all.map(field => Text(field.label)) + ["Notes"]
}

// One title's line of the file, by heading.
fn exported(entered: Title) -> Map<Text, Text> {
  sheet = Sheet(report_of([entered]))
  Map.of(List.filled_by(sheet.width, i => i), i => (sheet.rows[0][i], sheet.rows[1][i]))
}

test "a measured title is exported as it's packed, with its estimates kept apart" {
  // 24 books and the box weigh 24 × 310 + 500 = 7,940 g, and a pallet has 1,200 books.
  line = exported(Title { ..heron, measured_mm: 25.0, measured_grams: 310 })
  expect line.map((heading, text) => "{heading}: {text}")[8..] == [
    "Thickness mm: 25.0",
    "Weight g: 310",
    "Estimated thickness mm: 20.0",
    "Estimated weight g: 299",
    "Carton: Box",
    "Books per carton: 24",
    "Carton weight kg: 8.0",
    "Pattern: Two blocks",
    "Cartons per layer: 10",
    "Layers: 5",
    "Cartons per pallet: 50",
    "Pallet height mm: 1250",
    "Pallet weight kg: 422.0",
    "Full pallets: 4",
    "Spare cartons: 8",
    "Loose books: 8",
    "Floor spaces: 5",
    "Status: Packing changed",
    "Measure again: ",
    "Shared pallet: ",
    "Loading order: ",
    "Keep alone: ",
  ]
}

// Any book in these ranges fits the box.
type Tenths = Int where 1 <= it <= 2000
type Grams = Int where 10 <= it <= 14_500

test "the figures in the file add up to its print run, and keep the limits" (
  tenths: Tenths?,
  grams: Grams?,
  run: print_run.PrintRun,
) {
  var entered = Title { ..heron, run }
  if tenths is some(units) { entered.measured_mm = book.Millimeters.units(units) }
  if grams is some(weighed) { entered.measured_grams = weighed }
  line = exported(entered)
  cartons = number(line, "Full pallets") * number(line, "Cartons per pallet")
    + number(line, "Spare cartons")
  expect cartons * number(line, "Books per carton") + number(line, "Loose books") == run
  expect number(line, "Cartons per layer") * number(line, "Layers")
    == number(line, "Cartons per pallet")

  carton_grams = 500 + number(line, "Books per carton") * (grams else 299)
  expect carton_grams <= 15_000 and number(line, "Pallet height mm") <= 1250
  expect 25_000 + number(line, "Cartons per pallet") * carton_grams <= 1_000_000
}

fn number(line: Map<Text, Text>, heading: Str) -> Int {
  line.get(heading)?.to_int() else panic("{heading} has no number")
}
