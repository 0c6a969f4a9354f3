test "a layer lists its blocks' items row by row" {
  item = Area { length: 30, width: 20 }
  layer = Layer(Area { length: 90, width: 40 }, item, [
    Block { left: 0, top: 0, columns: 2, rows: 2, item },
    Block { left: 65, top: 5, columns: 1, rows: 1, item: item.turned() },
  ])

  expect layer.count == 5
  expect layer.places().map(place => (place.left, place.top, place.right, place.bottom))
    == [(0, 0, 30, 20), (30, 0, 60, 20), (0, 20, 30, 40), (30, 20, 60, 40), (65, 5, 85, 35)]
}
