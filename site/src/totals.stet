// The plan's totals.
import ./outcome { Outcome }

// The sums cover the titles whose floor spaces are known, and `uncounted` is how many aren't.
// `saved` is how many more floor spaces they'd need without sharing.
pub data Totals {
  books: Int,
  floor_spaces: Int,
  saved: Int,
  repacked: Int,
  marked: Int,
  uncounted: Int,
}

pub fn add_up(outcomes: [Outcome]) -> Totals {
  // Whatever its status, each title adds the floor spaces that its row is given, or is owned up to.
  claim result.floor_spaces == outcomes.sum(it => it.floor_spaces() else 0)
  claim result.uncounted + outcomes.count(it => it.split is not none) == outcomes.size
  claim result.floor_spaces + result.saved == outcomes.sum(it => it.split?.floor_spaces else 0)

  claim result.repacked == outcomes.count(it => it.is_repacked())
  claim result.marked == outcomes.count(it => it.title.is_marked())

  floor_spaces = outcomes.sum(it => it.floor_spaces() else 0)
  Totals {
    books: outcomes.sum(it => if it.split is none { 0 } else { it.title.run else 0 }),
    floor_spaces,
    saved: outcomes.sum(it => it.split?.floor_spaces else 0) - floor_spaces,
    repacked: outcomes.count(it => it.is_repacked()),
    marked: outcomes.count(it => it.title.is_marked()),
    uncounted: outcomes.count(it => it.split is none),
  }
}
