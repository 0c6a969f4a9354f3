// Decides which titles share their part pallets, and which row each of those is counted on.
import ./outcome { Outcome }
import ./part_pallet { PartPallet, Remainder, Share, cartons_in }
import ./title { Title }
import ./warehouse { Warehouse }

// Each title's outcome, with its share of a pallet if it has one.
pub fn work_out_together(titles: [Title], warehouse: Warehouse) -> List<Outcome> {
  claim never panics
  claim terminates

  // Sharing changes nothing else about a title.
  claim result.size == titles.size
  claim every at, shown in result {
    shown == Outcome { ..outcome.work_out_alone(titles[at], warehouse), share: shown.share }
  }

  // A shared pallet is the warehouse's own, so those are the limits that it keeps.
  claim every shown in result {
    if shown.share is some(share) { share.pallet.load().pallet == warehouse.pallet }
  }

  claim agree_on_their_pallets(result)

  spec alone = titles.map(it => outcome.work_out_alone(it, warehouse))
  claim count_each_pallet_once(result, alone)

  share_out(titles.map(it => outcome.work_out_alone(it, warehouse)))
}

// A title is on the pallet that it names, and every title that's there names it too, with the very
// cartons and books that are left of its own print run.
spec fn agree_on_their_pallets(outcomes: [Outcome]) -> Bool {
  every at, shown in outcomes {
    if shown.share is some(share) {
      share.at == at
        and share.pallet.remainders.size > 1
        and (any each in share.pallet.remainders { each.at == at })
        and every each in share.pallet.remainders {
          is_left_of(each, outcomes) and outcomes[each.at].share == Share { ..share, at: each.at }
        }
    }
  }
}

// The rows add up to the number of pallets, which is never more than without sharing.
spec fn count_each_pallet_once(outcomes: [Outcome], alone: [Outcome]) -> Bool {
  total = outcomes.sum(it => it.floor_spaces() else 0)
  total == alone.sum(it => it.split?.full_pallets else 0) + lay_out(alone).pallets.size
    and total <= alone.sum(it => it.split?.floor_spaces else 0)
}

spec fn has_remainder(alone: Outcome) -> Bool {
  alone.split is some(split) and (split.spare_cartons > 0 or split.loose_books > 0)
}

spec fn is_left_of(left: Remainder, outcomes: [Outcome]) -> Bool {
  left.at < outcomes.size
    and outcomes[left.at].load == left.load
    and outcomes[left.at].split == left.split
    and outcomes[left.at].title.is_kept_alone == left.is_kept_alone
}

fn remainder_of(at: Size, alone: Outcome) -> Remainder? {
  proved require alone.stands_alone()

  split = try alone.split
  if split.part_cartons() == 0 { return none }
  Remainder {
    at,
    name: alone.title.label(),
    is_kept_alone: alone.title.is_kept_alone,
    load: try alone.load,
    split,
  }
}

// From most cartons to fewest. A tie goes to the title that was added first.
fn largest_first(alone: [Outcome]) -> List<Remainder> {
  proved require every each in alone { each.stands_alone() }
  claim result.all_distinct(it => it.at) and every each in result { is_left_of(each, alone) }
  claim every at, each in alone {
    if has_remainder(each) {
      any left in result { left.at == at }
    }
  }

  claim every i in 1..result.size {
    (earlier, later) = (cartons_in(result[i - 1]), cartons_in(result[i]))
    earlier > later or (earlier == later and result[i - 1].at <= result[i].at)
  }

  var found = List<Remainder>()
  for at, each in alone {
    if remainder_of(at, each) is some(left) { found.push(left) }
  }

  found.sorted_by(it => (-it.split.part_cartons(), it.at))
}

// The position of a title's part pallet, and of its remainder among that pallet's.
data Home { pallet: Size, place: Size }

// The part pallets, in the order that they were started, and each title's home among them.
type Floor { pallets: List<PartPallet> = [], homes: List<Home?> }
  // A remainder is at its title's home, and so is nowhere else.
  claim every pallet, part in @pallets {
    every place, each in part.remainders {
      each.at < @homes.size and @homes[each.at] == Home { pallet, place }
    }
  }
  claim every at, found in @homes {
    if found is some(home) {
      home.pallet < @pallets.size
        and home.place < @pallets[home.pallet].remainders.size
        and @pallets[home.pallet].remainders[home.place].at == at
    }
  }
  // Each pallet was started by one title.
  claim @homes.count(it => it?.place == 0) == @pallets.size

// Puts a remainder on the earliest-started pallet that can take it, or else starts a new one.
fn Floor.put(edit self, take next: Remainder) {
  proved require next.at < @homes.size and @homes[next.at] is none
  claim @homes.size == old @homes.size
  claim every at, was in old @homes { at == next.at or @homes[at] == was }
  claim @homes[next.at] is some(home)
    and @pallets.size == max(old @pallets.size, home.pallet + 1)
    and @pallets[home.pallet].remainders[home.place] == next
    and every at, was in old @pallets {
      @pallets[at].remainders
          == (if at == home.pallet { was.remainders + [next] } else { was.remainders })
        and (at >= home.pallet or not was.can_take(next))
    }

  found = if next.may_share() { @pallets.find_where(it => it.can_take(next)) } else { none }
  if found is some(pallet) {
    @homes[next.at] = Home { pallet, place: @pallets[pallet].remainders.size }
    @pallets[pallet].add(next)
  } else {
    @homes[next.at] = Home { pallet: @pallets.size, place: 0 }
    @pallets.push(PartPallet(next))
  }
}

fn lay_out(alone: [Outcome]) -> Floor {
  proved require every each in alone { each.stands_alone() }

  // Every remainder is on a pallet, and nothing else is.
  claim result.homes.size == alone.size
  claim every at, home in result.homes { (home is not none) == has_remainder(alone[at]) }
  claim every part in result.pallets {
    every each in part.remainders { is_left_of(each, alone) }
  }

  var floor = Floor { homes: List<Home?>.filled(alone.size, none) }
  for next in largest_first(alone) { floor.put(next) }
  floor
}

// For each pallet, how many are shared up to and including it.
fn count_shared(pallets: [PartPallet]) -> List<Int> {
  claim result.size == pallets.size
  claim every at, count in result {
    count == pallets[..at + 1].count(it => it.remainders.size > 1)
  }

  var counts = List<Int>(), shared = 0
  for each in pallets {
    if each.is_shared() { shared += 1 }
    counts.push(shared)
  }

  counts
}

fn share_out(alone: [Outcome]) -> List<Outcome> {
  proved require every each in alone { each.stands_alone() }
  claim result.size == alone.size and agree_on_their_pallets(result)
  claim every at, shown in result { shown == Outcome { ..alone[at], share: shown.share } }

  claim count_each_pallet_once(result, alone)

  // The pallets that have several titles are numbered in the order that they were started.
  spec pallets = lay_out(alone).pallets
  claim every position, part in pallets {
    number = pallets[..position + 1].count(it => it.remainders.size > 1)
    every each in part.remainders {
      result[each.at].share?.number == if part.remainders.size > 1 { some(number) } else { none }
    }
  }

  // A part pallet's space is counted on the row of the title that started it.
  claim every part in pallets {
    every place, each in part.remainders {
      result[each.at].floor_spaces() == each.split.full_pallets + if place == 0 { 1 } else { 0 }
    }
  }

  floor = lay_out(alone)
  numbers = count_shared(floor.pallets)
  var outcomes = List<Outcome>()
  for at, each in alone {
    outcomes.push(Outcome { ..each, share: floor.share_for(at, numbers) })
  }

  outcomes
}

fn Floor.share_for(self, at: Size, numbers: [Int]) -> Share? {
  home = try @homes[at]
  pallet = @pallets[home.pallet]
  if pallet.is_shared() { Share { number: numbers[home.pallet], pallet, at } } else { none }
}
