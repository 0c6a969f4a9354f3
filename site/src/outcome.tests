import ./differences { made_by_measuring }
import ./filling
import ./fixtures { box, heron, pallet, stock }
import ./proposal { Choice }
import ./status { Status, status_of }
import ./totals { Totals, add_up }

const one_box = Warehouse { cartons: [box], pallet }

fn changes(outcome: Outcome) -> List<Text> {
  made_by_measuring(outcome).map(it => "{it.what}: {it.before} to {it.after}")
}

test "a title is packed from its estimates" {
  outcome = work_out_alone(heron, one_box)
  expect outcome.book == Book { width: 130, height: 200, thickness: 20.0, grams: 299 }
  expect outcome.split
    == Split { full_pallets: 3, spare_cartons: 16, loose_books: 20, floor_spaces: 4 }
  expect status_of(outcome) == :estimated and changes(outcome).is_empty()
}

test "a measurement that packs the same isn't flagged" {
  outcome = work_out_alone(Title { ..heron, measured_mm: 19.0, measured_grams: 320 }, one_box)
  expect status_of(outcome) == :measured and changes(outcome).is_empty()
}

test "a measurement that packs differently is flagged, with what has changed" {
  thicker = work_out_alone(Title { ..heron, measured_mm: 25.0 }, stock)
  expect status_of(thicker) == :repacked
  expect changes(thicker) == [
    "Carton: Small to Box",
    "Books per carton: 12 to 24",
    "Cartons per pallet: 126 to 50",
    "Floor spaces: 4 to 5",
  ]
}

test "a weight that only takes a layer off the pallet is flagged" {
  light_pallet = Warehouse { ..one_box, pallet: warehouse.Pallet { ..pallet, max_kg: 500 } }
  expect changes(work_out_alone(Title { ..heron, measured_grams: 301 }, light_pallet))
    == ["Pattern: Two blocks to Lengthwise", "Cartons per pallet: 50 to 45"]
}

test "a measurement can decide whether a book fits at all" {
  swollen = work_out_alone(Title { ..heron, measured_mm: 201.0 }, one_box)
  expect status_of(swollen) == :no_fit and changes(swollen)[0] == "Carton: Box to none"
  shrunk = work_out_alone(Title { ..heron, pages: 5000, measured_mm: 20.0 }, one_box)
  expect status_of(shrunk) == :repacked and changes(shrunk)[0] == "Carton: none to Box"
}

test "a book that's been measured and weighed needs no pages or paper" {
  half = Title { ..heron, pages: none, microns: none, measured_mm: 20.0 }
  expect status_of(work_out_alone(half, one_box)) == :incomplete
    and half.missing() == ["pages", "paper"]
  outcome = work_out_alone(Title { ..half, measured_grams: 300 }, one_box)
  expect status_of(outcome) == :measured and outcome.split?.floor_spaces == 4
}

test "a choice that no longer works is flagged" {
  chosen = Title { ..heron, choice: Choice { carton_id: 2 } }
  expect status_of(work_out_alone(chosen, stock)) == :estimated
  expect status_of(work_out_alone(Title { ..chosen, height: 280 }, stock)) == :overruled
}

test "a measurement is compared with the estimate packed to the same number" {
  in_24s = Title { ..heron, choice: Choice { carton_id: 1, per_carton: 24 } }
  expect work_out_alone(in_24s, stock).split
    == Split { full_pallets: 4, spare_cartons: 8, loose_books: 8, floor_spaces: 5 }
  expect status_of(work_out_alone(Title { ..in_24s, measured_mm: 25.0 }, stock)) == :measured

  // Only seven now go in a stack.
  swollen = work_out_alone(Title { ..in_24s, measured_mm: 25.1 }, stock)
  expect changes(swollen) == ["Books per carton: 24 to 21"] and swollen.is_choice_overruled()
}

test "a number that its carton can't take is flagged" {
  (per_carton, status) = each((30, Status.estimated), (31, Status.overruled))
  choice = Choice { carton_id: 1, per_carton: filling.PerCarton(per_carton) }
  outcome = work_out_alone(Title { ..heron, choice }, stock)
  expect status_of(outcome) == status and outcome.load?.full.books == 30
}

test "the totals leave out titles that have no floor spaces, and say how many" {
  titles: List<Title> = [
    heron,
    Title { ..heron, measured_mm: 25.0, run: 1201 },
    Title { ..heron, run: none },
    Title { ..heron, height: 900 },
  ]
  expect add_up(titles.map(it => work_out_alone(it, one_box)))
    == Totals { books: 6201, floor_spaces: 6, saved: 0, repacked: 1, marked: 0, uncounted: 2 }
}

test "a title that lacks nothing is counted, or else doesn't fit" (entered: Title) {
  outcome = work_out_alone(entered, stock)
  expect entered.missing().is_empty() == (outcome.book is not none and entered.run is not none)
  if status_of(outcome) == :estimated { expect outcome.split is not none }
  expect outcome.is_repacked() == not changes(outcome).is_empty()
}

test "any title can be worked out in any warehouse" (
  entered: Title,
  carton: warehouse.Carton,
  anywhere: warehouse.Pallet,
) {
  outcome = work_out_alone(entered, Warehouse { cartons: [carton], pallet: anywhere })
  expect add_up([outcome]).uncounted == (if outcome.split is none { 1 } else { 0 })
  if outcome.load is some(load) { expect 0 <= load.full.percent_full() <= 100 }
}

test "whatever wasn't measured comes from the title's own pages, paper and binding" {
  // 200 leaves of 0.09 mm and the boards are 24 mm, and 0.026 m² of 200 × 72 + 3,600 g/m² is 468 g.
  bound = Title { ..heron, pages: 400, microns: 90, gsm: none, binding: :hardback }
  own = Book { width: 130, height: 200, thickness: 24.0, grams: 468 }
  expect work_out_alone(bound, one_box).load?.full.book == own
  expect work_out_alone(Title { ..bound, measured_mm: 30.0 }, one_box).load?.full.book
    == Book { ..own, thickness: 30.0 }
  expect work_out_alone(Title { ..bound, measured_grams: 400 }, one_box).load?.full.book
    == Book { ..own, grams: 400 }
}

test "the largest run of the smallest books is counted exactly" {
  leaflet = Title {
    id: 1,
    width: 30,
    height: 30,
    measured_mm: 0.1,
    measured_grams: 10,
    run: 100_000_000,
  }

  crate = warehouse.Carton {
    ..box,
    length: 1500,
    width: 1500,
    height: 10,
    wall: 0,
    empty_grams: 0,
    max_kg: 500.0,
  }

  raft = warehouse.Pallet {
    length: 3000,
    width: 3000,
    deck: 0,
    empty_kg: 0,
    max_height: 4000,
    max_kg: 5000,
  }

  // A crate may carry 50,000 books, and the pallet two layers of four crates.
  outcome = work_out_alone(leaflet, Warehouse { cartons: [crate], pallet: raft })
  expect outcome.load?.full.stacks.count == 2500 and outcome.load?.books() == 400_000
  expect outcome.split
    == Split { full_pallets: 250, spare_cartons: 0, loose_books: 0, floor_spaces: 250 }
}

test "the flag comes before a missing print run, and before a choice that's followed or overruled" {
  thicker = Title { ..heron, measured_mm: 25.0 }
  waiting = work_out_alone(Title { ..thicker, run: none }, stock)
  expect status_of(waiting) == :repacked and add_up([waiting]).repacked == 1
  expect changes(waiting)
    == ["Carton: Small to Box", "Books per carton: 12 to 24", "Cartons per pallet: 126 to 50"]

  chosen = Title { ..thicker, choice: Choice { carton_id: 2 } }
  expect status_of(work_out_alone(chosen, stock)) == :repacked
  expect changes(work_out_alone(chosen, stock))
    == ["Books per carton: 12 to 8", "Floor spaces: 4 to 5"]
  overruled = work_out_alone(Title { ..chosen, measured_mm: 121.0 }, stock)
  expect status_of(overruled) == :repacked and overruled.is_choice_overruled()
}

test "a change of carton is spelled out even when the two have the same name" {
  // Both take ten estimated books to a stack, but only the taller takes ten at 20.5 mm.
  taller = warehouse.Carton { ..box, id: 2, height: 205 }
  twins = Warehouse {
    cartons: [box, taller],
    pallet: warehouse.Pallet { ..pallet, max_height: 1300 },
  }

  outcome = work_out_alone(Title { ..heron, measured_mm: 20.5 }, twins)
  expect status_of(outcome) == :repacked and changes(outcome) == ["Carton: Box to another Box"]
}
