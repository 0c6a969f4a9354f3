// Tries every stocked carton in every pattern, and proposes one load.
import json { Json }
import ./book { Book }
import ./filling { Misfit }
import ./loading { Load }
import ./patterns { Pattern }
import ./warehouse { Carton, Pallet, Warehouse }

// A carton that the planner wants for a title, and perhaps a pattern for it.
pub data Choice { carton_id: Int, pattern: Pattern? = none }
pub Choice is Json

pub type Trial = works(Load) | refused(Misfit)

pub fn try_pattern(pallet: Pallet, carton: Carton, book: Book, pattern: Pattern) -> Trial {
  claim if result is :works(load) {
    load.pallet == pallet
      and load.full.carton == carton
      and load.full.book == book
      and load.pattern == pattern
  }

  claim (result is :works(_))
    == (filling.fill(carton, book) returns full and loading.load(pallet, full, pattern) succeeds)

  :works(loading.load(pallet, filling.fill(carton, book), pattern)) catch misfit {
    :refused(misfit)
  }
}

// Every load that keeps the limits, in the order of the cartons and then of the patterns.
pub fn loads(warehouse: Warehouse, book: Book) -> List<Load> {
  claim every load in result { is_for(load, warehouse, book) }

  // No stocked carton and no pattern is passed over.
  claim every carton in warehouse.cartons {
    every pattern in Pattern.all { is_listed(result, warehouse.pallet, carton, book, pattern) }
  }

  var found = List<Load>()
  for at, carton in warehouse.cartons {
    invariant every done in warehouse.cartons[..at] {
      every pattern in Pattern.all { is_listed(found, warehouse.pallet, done, book, pattern) }
    }

    full = filling.fill(carton, book) catch _ { continue }
    spec earlier = found
    for tried, pattern in Pattern.all {
      invariant every load in earlier { found.has(load) }
      invariant every done in Pattern.all[..tried] {
        is_listed(found, warehouse.pallet, carton, book, done)
      }

      found.push(loading.load(warehouse.pallet, full, pattern) catch _ { continue })
    }
  }

  found
}

spec fn is_listed(
  found: [Load],
  pallet: Pallet,
  carton: Carton,
  book: Book,
  pattern: Pattern,
) -> Bool {
  if try_pattern(pallet, carton, book, pattern) is :works(load) { found.has(load) } else { true }
}

pub spec fn is_for(load: Load, warehouse: Warehouse, book: Book) -> Bool {
  load.full.book == book
    and load.pallet == warehouse.pallet
    and warehouse.cartons.has(load.full.carton)
}

// The load with the most books on a pallet, which needs the fewest floor spaces for any print run.
// A tie goes to the fuller carton, and then to the earlier load.
pub fn best(candidates: [Load]) -> Load? {
  claim (result is none) == candidates.is_empty()
  claim if result is some(found) { candidates.has(found) }
  claim if result is some(found) {
    every other in candidates { other.books() <= found.books() }
  }

  claim if result is some(found) {
    every other in candidates {
      if other.books() == found.books() { other.full.books <= found.full.books }
    }
  }

  var found = try candidates.first()
  for load in candidates {
    if (load.books(), load.full.books) > (found.books(), found.full.books) { found = load }
  }

  found
}

// A choice is followed as far as the limits allow. Past that, the best load takes its place.
pub fn propose(warehouse: Warehouse, book: Book, choice: Choice?) -> Load? {
  claim (result is none) == loads(warehouse, book).is_empty()
  claim if result is some(load) { is_for(load, warehouse, book) }
  claim if choice is none and result is some(load) {
    every other in loads(warehouse, book) { other.books() <= load.books() }
  }

  // If any load is as the planner chose, so is this one, and none of those has more books.
  claim if choice is some(wanted) and result is some(load) {
    every other in loads(warehouse, book) {
      if wanted.is_met_by(other) { wanted.is_met_by(load) and other.books() <= load.books() }
    }
  }

  // A pattern that no longer works doesn't cost the title its chosen carton.
  claim if choice is some(wanted) and result is some(load) {
    every other in loads(warehouse, book) {
      if other.full.carton.id == wanted.carton_id { load.full.carton.id == wanted.carton_id }
    }
  }

  // Nor does an overruled choice get a poor load. It's the best in that carton, or else of all.
  claim if choice is some(wanted) and result is some(load) and not wanted.is_met_by(load) {
    every other in loads(warehouse, book) {
      if load.full.carton.id != wanted.carton_id or other.full.carton.id == wanted.carton_id {
        other.books() <= load.books()
      }
    }
  }

  all = loads(warehouse, book)
  wanted = choice else return best(all)
  in_carton = all.filter(load => load.full.carton.id == wanted.carton_id)
  if in_carton.is_empty() { return best(all) }
  in_pattern = in_carton.filter(load => load.pattern == wanted.pattern)
  if in_pattern.is_empty() { best(in_carton) } else { best(in_pattern) }
}

pub fn Choice.is_met_by(self, load: Load) -> Bool {
  claim result
    == (self == Choice { carton_id: load.full.carton.id }
      or self == Choice { carton_id: load.full.carton.id, pattern: load.pattern })

  load.full.carton.id == @carton_id and (@pattern is none or @pattern == load.pattern)
}

// The best load in one carton, or else why it has none.
pub fn try_carton(pallet: Pallet, carton: Carton, book: Book) -> Trial {
  if propose(Warehouse { cartons: [carton], pallet }, book, none) is some(load) {
    return :works(load)
  }

  // A carton may overhang one way round, and have another fault when it's turned.
  trial = try_pattern(pallet, carton, book, :lengthwise)
  if trial is :refused(:overhangs) { try_pattern(pallet, carton, book, :crosswise) } else { trial }
}
