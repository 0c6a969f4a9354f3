// All that's worked out for one title. The grid, the drawings and the export show only this.
import ./book { Book }
import ./filling { PerCarton }
import ./loading { Load }
import ./part_pallet { Share }
import ./print_run { Split }
import ./proposal { Choice }
import ./title { Title }
import ./warehouse { Warehouse }

// `planned` is the load that the estimates alone would have given. `split` is for the title as if
// it stood alone, whether or not it has a share of a pallet.
pub data Outcome {
  title: Title,
  book: Book?,
  load: Load?,
  split: Split?,
  planned: Load?,
  share: Share? = none,
}

// Works out one title by itself. Sharing comes afterward.
pub fn work_out_alone(title: Title, warehouse: Warehouse) -> Outcome {
  // The grid works out every title as it draws, so one that panicked would blank them all.
  claim never panics
  claim terminates

  claim result.title == title
  claim result.book == title.book()

  // A title gets a load whenever there is one for its book, and it's the one that was proposed.
  claim (result.load is not none)
    == (title.book() is some(own)
      and not proposal.loads(warehouse, own, per_carton: title.per_carton()).is_empty())
  claim if title.book() is some(own) {
    result.load == proposal.propose(warehouse, own, title.choice)
  }

  // The load is of this book as it was measured, in a stocked carton, on the warehouse's pallet.
  claim if result.load is some(load) {
    title.is_true_to(load.full.book)
      and result.book == load.full.book
      and load.pallet == warehouse.pallet
      and warehouse.cartons.has(load.full.carton)
  }

  claim if title.choice is none and result.load is some(load) {
    every other in proposal.loads(warehouse, load.full.book) { other.books() <= load.books() }
  }

  claim (result.split is not none) == (result.load is not none and title.run is not none)
  claim if result.split is some(split) and result.load is some(load) and title.run is some(run) {
    adds_up(split, load, run)
  }

  claim result.stands_alone()

  actual = title.book()
  load = propose(warehouse, actual, title)
  planned = if title.is_measured() { propose(warehouse, title.estimate(), title) } else { load }
  Outcome { title, book: actual, load, split: split_run(title, load), planned }
}

spec fn adds_up(split: Split, load: Load, run: Int) -> Bool {
  (per_carton, per_pallet) = (load.full.books, load.layers * load.layer.count)
  (split.full_pallets * per_pallet + split.spare_cartons) * per_carton + split.loose_books == run
    and split.full_pallets >= 0
    and 0 <= split.spare_cartons < per_pallet
    and 0 <= split.loose_books < per_carton
    and (split.floor_spaces - 1) * per_pallet * per_carton < run
    and run <= split.floor_spaces * per_pallet * per_carton
}

// Whether it shares nothing, and so has one more floor space for anything after its full pallets.
pub spec fn Outcome.stands_alone(self) -> Bool {
  split = @split else return @share is none
  load = @load else return false
  @share is none
    and 0 <= split.spare_cartons < load.cartons()
    and 0 <= split.loose_books < load.full.books
    and split.floor_spaces
      == split.full_pallets + if split.spare_cartons > 0 or split.loose_books > 0 { 1 } else { 0 }
}

fn propose(warehouse: Warehouse, packed: Book?, title: Title) -> Load? {
  proposal.propose(warehouse, try packed, title.choice)
}

pub fn split_run(title: Title, load: Load?) -> Split? {
  found = try load
  print_run.split(try title.run, found.full.books, found.cartons())
}

// The floor spaces that are counted on this title's row.
pub fn Outcome.floor_spaces(self) -> Int? {
  split = try @split
  if @share is some(share) and not share.is_counted_here() {
    split.floor_spaces - 1
  } else {
    split.floor_spaces
  }
}

// Whether a packer would do the same thing for both, whatever the books inside weigh.
fn is_same_packing(first: Load?, second: Load?) -> Bool {
  (some(a), some(b)) = (first, second) else return first is none and second is none
  a.full.carton == b.full.carton
    and a.full.books == b.full.books
    and a.pattern == b.pattern
    and a.cartons() == b.cartons()
}

// Whether a measurement has led to a different packing from the one that the estimates gave.
pub fn Outcome.is_repacked(self) -> Bool {
  @title.design() is not none and not is_same_packing(@planned, @load)
}

// Whether a title has an estimate, and would be packed in another way without its measurements.
pub spec fn is_changed_by_measuring(title: Title, warehouse: Warehouse) -> Bool {
  actual = work_out_alone(title, warehouse)
  unmeasured = work_out_alone(Title { ..title, measured_mm: none, measured_grams: none }, warehouse)
  title.has_estimate() and match (actual.load, unmeasured.load) {
    (some(a), some(b)) => a.full.carton != b.full.carton
      or a.full.books != b.full.books
      or a.pattern != b.pattern
      or a.layers * a.layer.count != b.layers * b.layer.count
    (none, none) => false
    else => true
  }
}

// A title that has a packing never loses it to a number. If the chosen carton would hold that many,
// that's just what it's packed with.
pub proof fn follows_a_number(
  title: Title,
  warehouse: Warehouse,
  choice: Choice,
  per_carton: PerCarton,
) {
  spec brimful =
    work_out_alone(Title { ..title, choice: Choice { ..choice, per_carton: none } }, warehouse)
  spec shown = work_out_alone(Title { ..title, choice: Choice { ..choice, per_carton } }, warehouse)
  claim if brimful.load is not none { shown.load is not none }
  claim if shown.load is some(load) { load.full.books <= per_carton }
  claim if brimful.load is some(full)
      and full.full.carton.id == choice.carton_id
      and per_carton <= full.full.books {
    shown.load is some(load)
      and load.full.carton.id == choice.carton_id
      and load.full.books == per_carton
  }

  if brimful.load is some(load) {
    proposal.number_costs_no_load(warehouse, load.full.book, per_carton, load)
  }
}

// Whether the planner chose a carton, a pattern or a number of books that can't be followed.
pub fn Outcome.is_choice_overruled(self) -> Bool {
  @title.choice is some(choice) and @load is some(load) and not choice.is_met_by(load)
}
