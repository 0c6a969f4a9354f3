// Tries every stocked carton in every pattern, and proposes one load.
import json { Json }
import ./book { Book }
import ./filling { Misfit, PerCarton }
import ./loading { Load }
import ./patterns { Pattern }
import ./warehouse { Carton, Pallet, Warehouse }

// A carton that the planner wants for a title, and perhaps a pattern and a number of books for it.
pub data Choice { carton_id: Int, pattern: Pattern? = none, per_carton: PerCarton? = none }
pub Choice is Json

pub type Trial = works(Load) | refused(Misfit)

pub fn try_pattern(
  pallet: Pallet,
  carton: Carton,
  book: Book,
  pattern: Pattern,
  per_carton: PerCarton? = none,
) -> Trial {
  claim if result is :works(load) {
    load.pallet == pallet
      and load.full.carton == carton
      and load.full.book == book
      and load.pattern == pattern
  }

  claim (result is :works(_))
    == (filling.fill(carton, book, per_carton: per_carton) returns full
      and loading.load(pallet, full, pattern) succeeds)

  :works(
    loading.load(pallet, filling.fill(carton, book, per_carton: per_carton), pattern)
  ) catch misfit {
    :refused(misfit)
  }
}

// Every load that keeps the limits, in the order of the cartons and then of the patterns.
pub fn loads(warehouse: Warehouse, book: Book, per_carton: PerCarton? = none) -> List<Load> {
  claim every load in result { is_for(load, warehouse, book) }
  claim every load in result {
    try_pattern(warehouse.pallet, load.full.carton, book, load.pattern, per_carton: per_carton)
      == :works(load)
  }

  // No stocked carton and no pattern is passed over.
  claim every carton in warehouse.cartons {
    every pattern in Pattern.all {
      is_listed(result, warehouse.pallet, carton, book, pattern, per_carton)
    }
  }

  var found = List<Load>()
  for at, carton in warehouse.cartons {
    invariant every done in warehouse.cartons[..at] {
      every pattern in Pattern.all {
        is_listed(found, warehouse.pallet, done, book, pattern, per_carton)
      }
    }

    full = filling.fill(carton, book, per_carton: per_carton) catch _ { continue }
    spec earlier = found
    for tried, pattern in Pattern.all {
      invariant every load in earlier { found.has(load) }
      invariant every done in Pattern.all[..tried] {
        is_listed(found, warehouse.pallet, carton, book, done, per_carton)
      }

      found.push(loading.load(warehouse.pallet, full, pattern) catch _ { continue })
    }
  }

  found
}

spec fn is_listed(
  found: [Load],
  pallet: Pallet,
  carton: Carton,
  book: Book,
  pattern: Pattern,
  per_carton: PerCarton?,
) -> Bool {
  if try_pattern(pallet, carton, book, pattern, per_carton: per_carton) is :works(load) {
    found.has(load)
  } else {
    true
  }
}

pub spec fn is_for(load: Load, warehouse: Warehouse, book: Book) -> Bool {
  load.full.book == book
    and load.pallet == warehouse.pallet
    and warehouse.cartons.has(load.full.carton)
}

// The load with the most books on a pallet, which needs the fewest floor spaces for any print run.
// A tie goes to the fuller carton, and then to the earlier load.
pub fn best(candidates: [Load]) -> Load? {
  claim (result is none) == candidates.is_empty()
  claim if result is some(found) { candidates.has(found) }
  claim if result is some(found) {
    every other in candidates { other.books() <= found.books() }
  }

  claim if result is some(found) {
    every other in candidates {
      if other.books() == found.books() { other.full.books <= found.full.books }
    }
  }

  var found = try candidates.first()
  for load in candidates {
    if (load.books(), load.full.books) > (found.books(), found.full.books) { found = load }
  }

  found
}

// A choice is followed as far as the limits allow. Past that, the best load takes its place.
pub fn propose(warehouse: Warehouse, book: Book, choice: Choice?) -> Load? {
  spec tried = loads(warehouse, book, per_carton: choice?.per_carton)
  claim (result is none) == tried.is_empty()
  claim if result is some(load) { is_for(load, warehouse, book) and tried.has(load) }
  claim if choice is none and result is some(load) {
    every other in loads(warehouse, book) { other.books() <= load.books() }
  }

  // If any load is as the planner chose, so is this one, and none of those has more books.
  claim if choice is some(wanted) and result is some(load) {
    every other in tried {
      if wanted.is_met_by(other) { wanted.is_met_by(load) and other.books() <= load.books() }
    }
  }

  // No other load keeps more of the choice, and none that keeps as much has more books. The carton
  // counts first, so a pattern or a number that no longer works doesn't cost the title its carton.
  claim if choice is some(wanted) and result is some(load) {
    every other in tried {
      (wanted.kept_by(other), other.books()) <= (wanted.kept_by(load), load.books())
    }
  }

  all = loads(warehouse, book, per_carton: choice?.per_carton)
  wanted = choice else return best(all)
  best(wanted.closest(all))
}

// The loads that keep the most of this choice.
fn Choice.closest(self, take candidates: List<Load>) -> List<Load> {
  claim result.is_empty() == candidates.is_empty()
  claim every load in result { candidates.has(load) }
  claim every load in result {
    every other in candidates {
      @kept_by(other) < @kept_by(load) or (@kept_by(other) == @kept_by(load) and result.has(other))
    }
  }

  var left = candidates
  prefer(edit left, load => load.full.carton.id == @carton_id)
  prefer(edit left, load => load.full.books == @per_carton)
  prefer(edit left, load => load.full.carton.id == @carton_id and load.pattern == @pattern)
  left
}

// Keeps just the loads that are wanted, if there are any.
fn prefer(edit candidates: List<Load>, is_wanted: pure fn(Load) -> Bool) {
  spec has_wanted = any load in old candidates { is_wanted(load) }
  claim every load in candidates {
    (old candidates).has(load) and (is_wanted(load) or not has_wanted)
  }

  claim every load in old candidates {
    if is_wanted(load) or not has_wanted { candidates.has(load) }
  }

  if candidates.any(is_wanted) { candidates.retain(is_wanted) }
}

// Whether a load has the carton, the number and the pattern, which matter in that order. A pattern
// was only chosen for its own carton.
spec fn Choice.kept_by(self, load: Load) -> (Bool, Bool, Bool) {
  has_carton = load.full.carton.id == @carton_id
  (has_carton, load.full.books == @per_carton, has_carton and load.pattern == @pattern)
}

pub fn Choice.is_met_by(self, load: Load) -> Bool {
  spec placing = Choice { ..self, per_carton: none }
  claim result
    == ((placing == Choice { carton_id: load.full.carton.id }
        or placing == Choice { carton_id: load.full.carton.id, pattern: load.pattern })
      and if @per_carton is some(wanted) { load.full.books == wanted } else { true })

  load.full.carton.id == @carton_id
    and (@pattern is none or @pattern == load.pattern)
    and (@per_carton is none or @per_carton == load.full.books)
}

// A number never takes a carton or a pattern away from a title. Wherever the book could be packed
// without one, it's packed to the number, or as before if that was fewer.
pub proof fn number_costs_no_load(
  warehouse: Warehouse,
  book: Book,
  per_carton: PerCarton,
  brimful: Load,
) {
  require loads(warehouse, book).has(brimful)
  claim any load in loads(warehouse, book, per_carton: per_carton) {
    load.full.carton == brimful.full.carton
      and load.pattern == brimful.pattern
      and load.full.books == min(per_carton, brimful.full.books)
  }

  // The carton is no heavier than before, so the same layer still keeps the limits.
  (carton, pattern) = (brimful.full.carton, brimful.pattern)
  prove filling.fill(carton, book) returns full and full == brimful.full
  prove filling.fill(carton, book, per_carton: per_carton) returns full
    and full.books == min(per_carton, brimful.full.books)
  if filling.fill(carton, book, per_carton: per_carton) returns full {
    loading.takes_lighter_layer(brimful, full)
  }

  prove is_listed(
    loads(warehouse, book, per_carton: per_carton),
    warehouse.pallet,
    carton,
    book,
    pattern,
    per_carton,
  )
}

// The best load in one carton, or else why it has none.
pub fn try_carton(
  pallet: Pallet,
  carton: Carton,
  book: Book,
  per_carton: PerCarton? = none,
) -> Trial {
  if best(loads(Warehouse { cartons: [carton], pallet }, book, per_carton: per_carton))
      is some(load) {
    return :works(load)
  }

  // A carton may overhang one way round, and have another fault when it's turned.
  trial = try_pattern(pallet, carton, book, :lengthwise, per_carton: per_carton)
  if trial is :refused(:overhangs) {
    try_pattern(pallet, carton, book, :crosswise, per_carton: per_carton)
  } else {
    trial
  }
}
