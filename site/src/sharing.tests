// Compares the sharing with a slow model that's written from README.md.
import random
import ./book
import ./filling
import ./fixtures { box, heron, pallet, small_box }
import ./patterns { Pattern }
import ./print_run
import ./proposal { Choice }
import ./totals { add_up }
import ./warehouse { Pallet, TitleLimit, WeightLimit }

// The weight of each carton that's left after a title's full pallets.
fn spare_weights(alone: Outcome) -> List<Int> {
  (some(load), some(split)) = (alone.load, alone.split) else return []
  var books = List.filled(split.spare_cartons, load.full.books)
  if split.loose_books > 0 { books.push(split.loose_books) }
  books.map(count => load.full.carton.empty_grams + count * load.full.book.grams)
}

// A pallet's height and weight, from putting on one carton at a time.
fn measure(group: [Outcome]) -> (Int, Int) {
  load = group[0].load else panic("it has a remainder")
  var height: Int = load.pallet.deck, grams: Int = load.pallet.empty_kg * 1000
  for place, weight in group.flat_map(spare_weights) {
    if place % load.layer.count == 0 { height += load.full.carton.outside_height() }
    grams += weight
  }

  (height, grams)
}

fn is_allowed(group: [Outcome], limits: Pallet) -> Bool {
  (height, grams) = measure(group)
  height <= limits.max_height
    and grams <= limits.max_kg * 1000
    and group.size <= limits.max_titles
    and group.all(
      it => not it.title.is_kept_alone
        and it.load?.full.carton.id == group[0].load?.full.carton.id
        and it.load?.pattern == group[0].load?.pattern
    )
}

// Fills one pallet at a time with all that it can take, which comes to the same as giving each
// remainder the earliest pallet.
fn model(alone: [Outcome], limits: Pallet) -> List<List<Outcome>> {
  var waiting = alone.filter(it => not spare_weights(it).is_empty())
  waiting.sort_by(it => (-spare_weights(it).size, it.title.id))
  var groups = List<List<Outcome>>()
  while not waiting.is_empty() {
    var group: List<Outcome> = [waiting.remove(0)]
    for next in waiting {
      if is_allowed(group + [next], limits) { group.push(next) }
    }

    waiting.retain(it => not group.has(it))
    groups.push(group)
  }

  groups
}

// There are few books and packings, so that titles often meet, and often tie.
fn made_up(id: Int, edit rng: random.Rng) -> Title {
  run = [rng.below(60), 12 * rng.below(8), rng.below(900), rng.below(5000)][rng.below(4)]
  pattern = [none, none, some(Pattern.lengthwise)][rng.below(3)]
  per_carton = if rng.below(3) == 0 { some(filling.PerCarton(1 + rng.below(35))) } else { none }
  Title {
    ..heron,
    id,
    run: if rng.below(12) == 0 { none } else { print_run.PrintRun(run) },
    measured_mm: if rng.below(12) == 0 { 300.0 } else { 20.0 },
    measured_grams: book.MeasuredWeight([200, 300, 300, 650][rng.below(4)]),
    choice: if rng.below(2) == 0 {
      none
    } else {
      Choice { carton_id: 1 + rng.below(2), pattern, per_carton }
    },
    is_kept_alone: rng.below(10) == 0,
  }
}

test "the sharing agrees with a slow model" (seed: u32, max_titles: TitleLimit, is_light: Bool) {
  var rng = random.new(seed)
  limits = Pallet { ..pallet, max_titles, max_kg: if is_light { 400 } else { 1000 } }
  stock = Warehouse { cartons: [box, small_box], pallet: limits }
  titles = List.filled_by(rng.below(25), id => made_up(id, edit rng))
  alone = titles.map(it => outcome.work_out_alone(it, stock))
  outcomes = work_out_together(titles, stock)
  expect outcomes.map(it => Outcome { ..it, share: none }) == alone

  groups = model(alone, limits)
  shared = groups.filter(it => it.size > 1)
  for at, shown in outcomes {
    started = groups.count(group => group[0].title.id == at)
    expect shown.floor_spaces() == shown.split.map(it => it.full_pallets + started)
    found = shared.find_where(group => group.has(alone[at]))
    expect shown.share?.name() == found.map(it => "S{it + 1}")
    (some(share), some(number)) = (shown.share, found) else continue
    expect (share.pallet.height(), share.pallet.grams) == measure(shared[number])
    loaded = shared[number].sorted_by(it => (-(it.load?.full.grams() else 0), it.title.id))
    expect share.pallet.loading_order().map(it => Int(it.at)) == loaded.map(it => it.title.id)
    expect loaded[share.order() - 1] == alone[at]
  }

  totals = add_up(outcomes)
  expect totals.floor_spaces == alone.sum(it => it.split?.full_pallets else 0) + groups.size
  expect totals.floor_spaces + totals.saved == add_up(alone).floor_spaces
}
