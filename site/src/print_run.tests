fn parts(run: PrintRun) -> List<Int> {
  it = split(run, 30, 50)
  [it.full_pallets, it.spare_cartons, it.loose_books, it.floor_spaces]
}

test "a run is split into pallets of 50 cartons of 30 books" {
  expect parts(0) == [0, 0, 0, 0]
  expect parts(1) == [0, 0, 1, 1]
  expect parts(1499) == [0, 49, 29, 1]
  expect parts(3000) == [2, 0, 0, 2]
  expect parts(3001) == [2, 0, 1, 3]
  expect parts(5000) == [3, 16, 20, 4]
}
