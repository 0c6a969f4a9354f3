import ./fixtures { box, novel, pallet, small_box, stock }

fn summary(load: Load?) -> Text {
  found = load else return "none"
  "{found.full.carton.name} {found.pattern.name} {found.full.books} × {found.cartons()}"
}

test "the load with the most books on a pallet is proposed" {
  // The small box takes 2 stacks of 6, and goes 18 to a layer in 7 layers, which is 1,512 books.
  expect summary(propose(stock, novel, none)) == "Small two_blocks 12 × 126"

  // At 25 mm it takes only 2 stacks of 4, which is 1,008 books, against the box's 1,200.
  expect summary(propose(stock, Book { ..novel, thickness: 25.0 }, none))
    == "Box two_blocks 24 × 50"
}

test "a tie goes to the fuller carton, and then to the first" {
  // Two of these are as tall as one box, and each holds half as many.
  half = Carton { ..box, id: 3, name: "Half", height: 100, wall: 0, length: 400, width: 300 }
  whole = Carton { ..half, id: 4, name: "Whole", height: 200 }
  twin = Carton { ..whole, id: 5, name: "Twin" }
  warehouse = Warehouse {
    cartons: [half, whole, twin],
    pallet: Pallet { ..pallet, max_height: 550 },
  }

  expect summary(propose(warehouse, novel, none)) == "Whole two_blocks 40 × 20"
}

test "a choice is followed as far as it can be" {
  expect summary(propose(stock, novel, Choice { carton_id: 1 })) == "Box two_blocks 30 × 50"
  crosswise = Choice { carton_id: 1, pattern: :crosswise }
  expect summary(propose(stock, novel, crosswise)) == "Box crosswise 30 × 40"
  wide = Book { ..novel, width: 210, height: 280 }
  expect summary(propose(stock, wide, Choice { carton_id: 2 })) == "Box two_blocks 10 × 50"
}

test "a number is packed in the chosen carton, whose best pattern goes by that number's weight" {
  // The pallet may carry 475 kg. That's 45 boxes of 9.8 kg, or 50 of 9.49 kg.
  light = Warehouse { ..stock, pallet: Pallet { ..pallet, max_kg: 500 } }
  heavier = Book { ..novel, grams: 310 }
  expect summary(propose(light, heavier, Choice { carton_id: 1 })) == "Box lengthwise 30 × 45"
  expect summary(propose(light, heavier, Choice { carton_id: 1, per_carton: 29 }))
    == "Box two_blocks 29 × 50"
}

test "a number that's too large leaves the carton and the pattern as they were chosen" {
  choice = Choice { carton_id: 2, pattern: :crosswise, per_carton: 13 }
  expect summary(propose(stock, novel, choice)) == "Small crosswise 12 × 105"
}

test "a carton that takes the number stands in for one that can't be used" {
  tiny = Carton { ..small_box, id: 3, name: "Tiny", height: 10 }
  three = Warehouse { ..stock, cartons: [box, small_box, tiny] }
  (per_carton, expected) = each(
    (10, "Small two_blocks 10 × 126"),
    (13, "Box two_blocks 13 × 50"),
    (31, "Small two_blocks 12 × 126"),
  )
  choice = Choice { carton_id: 3, pattern: :crosswise, per_carton: PerCarton(per_carton) }
  expect summary(propose(three, novel, choice)) == expected
}

test "with no carton that works, there's no proposal" {
  expect propose(Warehouse { cartons: [], pallet }, novel, none) is none
  expect propose(stock, Book { ..novel, height: 400 }, Choice { carton_id: 1 }) is none
}

test "a carton that only fits when it's turned is refused for its real fault" {
  low = Pallet { ..pallet, length: 300, width: 400, max_height: 200 }
  expect try_carton(low, box, novel) is :refused(:layer_too_tall)
  expect try_carton(Pallet { ..low, width: 399 }, box, novel) is :refused(:overhangs)
  expect try_carton(pallet, small_box, novel) is :works(_)
}

type Grams = Int where 1 <= it <= 3000
type Tenths = Int where 1 <= it <= 900

type Few = Int where 1 <= it <= 40

data Packed { carton_id: Int, per_carton: Int, per_pallet: Int }

// The model adds one book and one layer at a time, where the code divides.
fn pack_by_hand(tenths: Tenths, grams: Grams, limits: Pallet, number: Few?) -> List<Packed> {
  var found = List<Packed>()
  for (carton, stacks, per_layer) in [(box, 3, [9, 8, 10]), (small_box, 2, [16, 15, 18])] {
    var books = 0
    while books != number
        and (books / stacks + 1) * tenths <= carton.height * 10
        and 500 + (books + 1) * grams <= 15_000 {
      books += 1
    }

    for count in per_layer {
      var height = 150, weight = 25_000, total = 0
      loop {
        height += carton.height + 20
        weight += count * (500 + books * grams)
        if height > 1250 or weight > limits.max_kg * 1000 { break }
        total += count * books
      }

      if total > 0 {
        found.push(Packed { carton_id: carton.id, per_carton: books, per_pallet: total })
      }
    }
  }

  found
}

test "a proposal matches packing by hand" (tenths: Tenths, grams: Grams, heavy: Bool) {
  limits = Pallet { ..pallet, max_kg: if heavy { 1000 } else { 300 } }
  most = pack_by_hand(tenths, grams, limits, none).map(it => it.per_pallet).max() else 0
  copy_of = Book { ..novel, thickness: book.Millimeters.units(tenths), grams }
  expect (propose(Warehouse { ..stock, pallet: limits }, copy_of, none)?.books() else 0) == most
}

test "a proposal for a number matches packing by hand" (tenths: Tenths, grams: Grams, number: Few) {
  // No carton has the third id.
  (carton_id, limits) = (each(1, 2, 3), each(pallet, Pallet { ..pallet, max_kg: 150 }))
  expected = pack_by_hand(tenths, grams, limits, number).max_by(
    it => (it.carton_id == carton_id, it.per_carton == number, it.per_pallet, it.per_carton)
  )

  copy_of = Book { ..novel, thickness: book.Millimeters.units(tenths), grams }
  load = propose(Warehouse { ..stock, pallet: limits }, copy_of, Choice {
    carton_id,
    per_carton: number,
  })

  expect load?.full.books == expected?.per_carton and load?.books() == expected?.per_pallet
}

test "a carton or a pattern that's tried gives just what choosing it would" (
  tenths: Tenths,
  grams: Grams,
  per_carton: Few?,
) {
  light = Warehouse { ..stock, pallet: Pallet { ..pallet, max_kg: 300 } }
  copy_of = Book { ..novel, thickness: book.Millimeters.units(tenths), grams }
  number = per_carton.map(it => PerCarton(it))
  for carton in light.cartons {
    choice = Choice { carton_id: carton.id, per_carton: number }
    if try_carton(light.pallet, carton, copy_of, per_carton: number) is :works(shown) {
      expect propose(light, copy_of, choice) == shown
    }

    for pattern in Pattern.all {
      if try_pattern(light.pallet, carton, copy_of, pattern, per_carton: number) is :works(shown) {
        expect propose(light, copy_of, Choice { ..choice, pattern }) == shown
      }
    }
  }
}

test "a pattern that can't be made gives way to the best one in the same carton" {
  // Only one box fits on this pallet, and only lengthwise. Two small ones would hold more books.
  narrow = Warehouse { ..stock, pallet: Pallet { ..pallet, length: 420, width: 300 } }
  expect summary(propose(narrow, novel, none)) == "Small crosswise 12 × 14"
  expect summary(propose(narrow, novel, Choice { carton_id: 1, pattern: :pinwheel }))
    == "Box lengthwise 30 × 5"
}
