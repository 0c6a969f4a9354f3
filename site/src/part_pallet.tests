import ./book { Book }
import ./filling { fill }
import ./fixtures { box, novel, pallet }
import ./patterns { Pattern }
import ./warehouse { Carton, Pallet }

const for_three = Pallet { ..pallet, max_titles: 3 }

// The box takes 30 of these books, and the pallet five layers of ten boxes.
fn left_of(
  at: Size,
  cartons: Int,
  loose_books: Int = 0,
  grams: Int = 300,
  on: Pallet = for_three,
  carton: Carton = box,
  pattern: Pattern = :two_blocks,
) -> Remainder {
  load = loading.load(on, fill(carton, Book { ..novel, grams }), pattern)
  split = Split { full_pallets: 0, spare_cartons: cartons, loose_books, floor_spaces: 1 }
  Remainder { at, name: "", is_kept_alone: false, load, split }
}

test "a carton of loose books takes a full place, and weighs only itself and its books" {
  part = PartPallet(left_of(0, 10, loose_books: 2))
  expect (part.cartons, part.height()) == (11, 150 + 2 * 220)
  expect part.grams == 25_000 + 10 * 9500 + 500 + 2 * 300
}

test "a pallet is filled right up to each of its limits, and no further" {
  part = PartPallet(left_of(0, 30))
  expect part.can_take(left_of(1, 20)) and not part.can_take(left_of(1, 20, loose_books: 1))

  // Ten boxes and the pallet weigh 120 kg, and a box with 5 books weighs 2 kg.
  on = Pallet { ..for_three, max_kg: 122 }
  light = PartPallet(left_of(0, 9, on: on))
  expect light.can_take(left_of(1, 1, loose_books: 5, on: on))
  expect not light.can_take(left_of(1, 1, loose_books: 6, on: on))

  var busy = PartPallet(left_of(0, 1))
  for at in 1..3 {
    next = left_of(at, 1)
    if busy.can_take(next) { busy.add(next) }
  }

  expect busy.remainders.size == 3 and not busy.can_take(left_of(3, 1))
}

test "a pallet has one carton and one pattern, and nothing beside a title that's kept alone" {
  (first, second) = (left_of(0, 2), left_of(1, 1))
  expect PartPallet(first).can_take(second)
  expect not PartPallet(first).can_take(left_of(1, 1, carton: Carton { ..box, id: 2 }))
  expect not PartPallet(first).can_take(left_of(1, 1, pattern: :lengthwise))
  expect not PartPallet(first).can_take(Remainder { ..second, is_kept_alone: true })
  expect not PartPallet(Remainder { ..first, is_kept_alone: true }).can_take(second)
}

test "the heaviest full carton is loaded first, and then the title that was added first" {
  var part = PartPallet(left_of(2, 9))
  for next in [left_of(0, 5), left_of(1, 0, loose_books: 1, grams: 301)] {
    if part.can_take(next) { part.add(next) }
  }

  expect part.loading_order().map(it => Int(it.at)) == [1, 0, 2]
}
