const novel = Design { width: 129, height: 198, pages: 320, microns: 100 }

test "a paperback is its leaves and its cover" {
  // 160 leaves of 0.1 mm and a 0.6 mm cover. 0.025542 m² of 160 × 80 + 600 g/m² is 342.3 g.
  expect novel.estimate() == Book { width: 129, height: 198, thickness: 16.6, grams: 343 }
}

test "a hardback has boards" {
  book = Design { ..novel, binding: :hardback }.estimate()
  expect book.thickness == 22.0 and book.grams == 419
}

test "an odd page takes a whole leaf, and the thickness rounds up" {
  expect Design { ..novel, pages: 321, microns: 101 }.estimate().thickness == 16.9
}

test "the paper's own weight is used when it's known" {
  book = Design { ..novel, gsm: 52 }.estimate()
  expect book.thickness == 16.6 and book.grams == 228
}

test "each measurement replaces only its own estimate" {
  thinner = novel.book(Measured { thickness: 12.0 })
  expect thinner.thickness == 12.0 and thinner.grams == 343
  heavier = novel.book(Measured { grams: 500 })
  expect heavier.thickness == 16.6 and heavier.grams == 500
}

test "more pages never make a book thinner or lighter" (design: Design, pages: Pages) {
  other = Design { ..design, pages: max(pages, design.pages) }.estimate()
  expect other.thickness >= design.estimate().thickness and other.grams >= design.estimate().grams
}
