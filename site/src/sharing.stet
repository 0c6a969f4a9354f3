// Decides which titles share their part pallets, and which row each of those is counted on.
import ./outcome { Outcome }
import ./part_pallet { PartPallet, Remainder, Share }
import ./title { Title }
import ./warehouse { Warehouse }

// Each title's outcome, with its share of a pallet if it has one.
pub fn work_out(titles: [Title], warehouse: Warehouse) -> List<Outcome> {
  share_out(titles.map(it => outcome.work_out(it, warehouse)))
}

fn remainder_of(at: Size, alone: Outcome) -> Remainder? {
  split = try alone.split
  if split.part_cartons() == 0 { return none }
  Remainder {
    at,
    name: alone.title.label(),
    is_kept_alone: alone.title.is_kept_alone,
    load: try alone.load,
    split,
  }
}

// From most cartons to fewest. A tie goes to the title that was added first.
fn largest_first(alone: [Outcome]) -> List<Remainder> {
  var found = List<Remainder>()
  for at, each in alone {
    if remainder_of(at, each) is some(left) { found.push(left) }
  }

  found.sorted_by(it => (-it.split.part_cartons(), it.at))
}

// The part pallets, in the order that they were started. `homes` has the position of each title's.
type Floor { pallets: List<PartPallet> = [], homes: List<Size?> }

fn Floor.put(edit self, take next: Remainder) {
  found = if next.may_share() { @pallets.find_where(it => it.can_take(next)) } else { none }
  @homes[next.at] = found else @pallets.size
  match found {
    some(home) => @pallets[home].add(next)
    none => @pallets.push(PartPallet(next))
  }
}

fn lay_out(alone: [Outcome]) -> Floor {
  var floor = Floor { homes: List<Size?>.filled(alone.size, none) }
  for next in largest_first(alone) { floor.put(next) }
  floor
}

// For each pallet, how many are shared up to and including it.
fn count_shared(pallets: [PartPallet]) -> List<Int> {
  var counts = List<Int>(), shared = 0
  for each in pallets {
    if each.is_shared() { shared += 1 }
    counts.push(shared)
  }

  counts
}

fn share_out(take alone: List<Outcome>) -> List<Outcome> {
  floor = lay_out(alone)
  numbers = count_shared(floor.pallets)
  var outcomes = alone
  for at, found in floor.homes {
    if found is some(home) and floor.pallets[home].is_shared() {
      outcomes[at].share = Share { number: numbers[home], pallet: floor.pallets[home], at }
    }
  }

  outcomes
}
