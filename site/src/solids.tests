test "a pile of three has two seams, and its top is three thicknesses above its base" {
  solid = pile(Place { left: 0, top: 0, right: 100, bottom: 50 }, 10.0, 20.0, 3)
  expect solid.top == "M0.0 -70.0L90.0 -28.0 45.0 -7.0 -45.0 -49.0Z"
  expect solid.seams == "M-45.0 -9.0L45.0 33.0 90.0 12.0M-45.0 -29.0L45.0 13.0 90.0 -8.0"
}

test "places in rows make a square, and keep their gaps" {
  corners = in_rows(Area { length: 100, width: 50 }, 5, 10).map(it => (it.left, it.top))
  expect corners == [(0, 0), (110, 0), (220, 0), (0, 60), (110, 60)]
}
