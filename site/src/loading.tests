import ./filling { fill }
import ./fixtures { box, novel, pallet }

test "layers are stacked to the height limit" {
  loaded = load(pallet, fill(box, novel), :two_blocks)
  expect loaded.layer.count == 10 and loaded.layers == 5
  expect loaded.cartons() == 50 and loaded.books() == 1500
  expect loaded.height() == 1250 and loaded.grams() == 500_000
  expect not loaded.is_limited_by_weight()
  expect load(Pallet { ..pallet, max_height: 1249 }, fill(box, novel), :two_blocks).layers == 4
}

test "the weight limit counts the pallet, and takes off a whole layer" {
  expect load(Pallet { ..pallet, max_kg: 500 }, fill(box, novel), :two_blocks).layers == 5
  loaded = load(Pallet { ..pallet, max_kg: 499 }, fill(box, novel), :two_blocks)
  expect loaded.cartons() == 40 and loaded.is_limited_by_weight()
}

test "a pallet says why it can't take a carton" {
  full = fill(box, novel)
  expect load(Pallet { ..pallet, length: 399 }, full, :lengthwise) fails Misfit.overhangs
  expect load(Pallet { ..pallet, max_height: 369 }, full, :lengthwise) fails Misfit.layer_too_tall
  expect load(Pallet { ..pallet, max_height: 100 }, full, :lengthwise) fails Misfit.layer_too_tall
  expect load(Pallet { ..pallet, max_kg: 110 }, full, :lengthwise) fails Misfit.layer_too_heavy
  expect load(Pallet { ..pallet, max_kg: 10 }, full, :lengthwise) fails Misfit.layer_too_heavy
  expect load(Pallet { ..pallet, max_height: 370, max_kg: 111 }, full, :lengthwise).layers == 1
}

test "each layer is taller than its books' room by two boards below and two above" {
  // With 20 mm boards a carton is 280 mm high, so a fourth layer would reach 1,270 mm.
  thick = fill(warehouse.Carton { ..box, wall: 20 }, novel)
  loaded = load(Pallet { ..pallet, max_height: 1269 }, thick, :lengthwise)
  expect loaded.layers == 3 and loaded.height() == 990
  expect load(Pallet { ..pallet, max_height: 1270 }, thick, :lengthwise).height() == 1270
}
