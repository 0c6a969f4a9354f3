// Tries every stocked carton in every pattern, and proposes one load.
import json { Json }
import ./book { Book }
import ./filling { Misfit }
import ./loading { Load }
import ./patterns { Pattern }
import ./warehouse { Carton, Pallet, Warehouse }

// A carton that the planner wants for a title, and perhaps a pattern for it.
pub data Choice { carton_id: Int, pattern: Pattern? = none }
pub Choice is Json

pub type Trial = works(Load) | refused(Misfit)

pub fn try_pattern(pallet: Pallet, carton: Carton, book: Book, pattern: Pattern) -> Trial {
  claim if result is :works(load) {
    load.pallet == pallet and load.full.carton == carton and load.full.book == book
  }

  :works(loading.load(pallet, filling.fill(carton, book), pattern)) catch misfit {
    :refused(misfit)
  }
}

// Every load that keeps the limits, in the order of the cartons and then of the patterns.
pub fn loads(warehouse: Warehouse, book: Book) -> List<Load> {
  claim every load in result { is_for(load, warehouse, book) }

  var found = List<Load>()
  for carton in warehouse.cartons {
    full = filling.fill(carton, book) catch _ { continue }
    for pattern in Pattern.all {
      found.push(loading.load(warehouse.pallet, full, pattern) catch _ { continue })
    }
  }

  found
}

pub spec fn is_for(load: Load, warehouse: Warehouse, book: Book) -> Bool {
  load.full.book == book
    and load.pallet == warehouse.pallet
    and warehouse.cartons.has(load.full.carton)
}

// The load with the most books on a pallet, which needs the fewest floor spaces for any print run.
// A tie goes to the fuller carton, and then to the earlier load.
pub fn best(candidates: [Load]) -> Load? {
  claim (result is none) == candidates.is_empty()
  claim if result is some(found) { candidates.has(found) }
  claim if result is some(found) {
    every other in candidates { other.books() <= found.books() }
  }

  var found = try candidates.first()
  for load in candidates {
    if (load.books(), load.full.books) > (found.books(), found.full.books) { found = load }
  }

  found
}

// A choice is followed as far as the limits allow. Past that, the best load takes its place.
pub fn propose(warehouse: Warehouse, book: Book, choice: Choice?) -> Load? {
  claim (result is none) == loads(warehouse, book).is_empty()
  claim if result is some(load) { is_for(load, warehouse, book) }
  claim if choice is none and result is some(load) {
    every other in loads(warehouse, book) { other.books() <= load.books() }
  }

  all = loads(warehouse, book)
  wanted = choice else return best(all)
  in_carton = all.filter(load => load.full.carton.id == wanted.carton_id)
  if in_carton.is_empty() { return best(all) }
  in_pattern = in_carton.filter(load => load.pattern == wanted.pattern)
  if in_pattern.is_empty() { best(in_carton) } else { best(in_pattern) }
}

pub fn Choice.is_met_by(self, load: Load) -> Bool {
  load.full.carton.id == @carton_id and (@pattern is none or @pattern == load.pattern)
}

// The best load in one carton, or else why it has none.
pub fn try_carton(pallet: Pallet, carton: Carton, book: Book) -> Trial {
  if propose(Warehouse { cartons: [carton], pallet }, book, none) is some(load) {
    return :works(load)
  }

  // A carton may overhang one way round, and have another fault when it's turned.
  trial = try_pattern(pallet, carton, book, :lengthwise)
  if trial is :refused(:overhangs) { try_pattern(pallet, carton, book, :crosswise) } else { trial }
}
