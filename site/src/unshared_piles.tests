import ./filling { fill }
import ./fixtures { box, novel, pallet }

// Each pile's left, top and height, on a pallet that takes five layers of three rows of three.
fn piled(cartons: Int) -> List<(Int, Int, Int)> {
  load = loading.load(pallet, fill(box, novel), :lengthwise)
  piles(load, cartons, Place { left: 1600, top: 1400, right: 2800, bottom: 2400 })
    .map(pile => (pile.place.left, pile.place.top, pile.cartons))
}

test "spare cartons are dealt from the back of their own pallet" {
  expect piled(0).is_empty()
  expect piled(4) == [(1600, 1450, 1), (2000, 1450, 1), (2400, 1450, 1), (1600, 1750, 1)]
  expect piled(11).map(pile => pile.2) == [2, 2, 1, 1, 1, 1, 1, 1, 1]
  expect piled(45).map(pile => pile.2) == List.filled(9, 5)
}
