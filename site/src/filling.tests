import ./fixtures { box, novel }

test "books are stacked to the lid" {
  full = fill(box, novel)
  expect full.stack_sizes() == [10, 10, 10] and full.books == 30
  expect full.grams() == 9500 and full.percent_full() == 68
  expect not full.is_limited_by_weight()
}

test "a tenth of a millimeter can cost a book from each stack" {
  expect fill(box, Book { ..novel, thickness: 20.1 }).stack_sizes() == [9, 9, 9]
}

test "heavy books stop at the weight limit, which counts the carton too" {
  full = fill(box, Book { ..novel, grams: 500 })
  expect full.stack_sizes() == [10, 10, 9] and full.grams() == 15_000
  expect full.is_limited_by_weight()
}

test "stacks face both ways if more then fit" {
  expect fill(Carton { ..box, length: 400, width: 330 }, novel).stacks.count == 5
}

test "a carton says why it can't take a book" {
  expect fill(box, Book { ..novel, height: 391 }) fails Misfit.cover_too_large
  expect fill(box, Book { ..novel, thickness: 200.1 }) fails Misfit.book_too_thick
  expect fill(box, Book { ..novel, grams: 14_501 }) fails Misfit.book_too_heavy
  expect fill(Carton { ..box, max_kg: 0.1 }, novel) fails Misfit.book_too_heavy
  expect fill(box, Book { width: 290, height: 390, thickness: 200.0, grams: 14_500 }).books == 1
}

test "a carton is filled to the number that's wanted, and isn't then at its weight limit" {
  full = fill(box, novel, per_carton: 20)
  expect full.stack_sizes() == [7, 7, 6] and full.grams() == 6500
  expect not full.is_limited_by_weight()
  expect fill(box, novel, per_carton: 1).stack_sizes() == [1, 0, 0]
}

test "a number doesn't take a carton over its lid or its weight limit" {
  expect fill(box, novel, per_carton: 31).books == 30
  heavy = Book { ..novel, grams: 500 }
  expect fill(box, heavy, per_carton: 30).books == 29
  expect fill(box, heavy, per_carton: 30).is_limited_by_weight()
  expect not fill(box, heavy, per_carton: 28).is_limited_by_weight()
}
