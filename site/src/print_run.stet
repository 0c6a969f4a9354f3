// Splits a print run into pallets, cartons and books, and counts the floor spaces that they need.

pub type PrintRun = Int where 0 <= it <= 100_000_000

pub data Split { full_pallets: Int, spare_cartons: Int, loose_books: Int, floor_spaces: Int }

// The cartons on the part pallet. Any loose books go in one of their own.
pub fn Split.part_cartons(self) -> Int {
  claim if @loose_books == 0 { result == @spare_cartons }
  claim if @loose_books > 0 { result == @spare_cartons + 1 }

  @spare_cartons + min(@loose_books, 1)
}

// What's left after the full pallets goes on a part pallet, with any loose books in a carton of
// their own. That counts as one more floor space here, whether or not it's later shared.
pub fn split(run: PrintRun, per_carton: Int, per_pallet: Int) -> Split {
  proved require per_carton >= 1 and per_pallet >= 1
  claim (result.full_pallets * per_pallet + result.spare_cartons) * per_carton + result.loose_books
    == run
  claim result.full_pallets >= 0
  claim 0 <= result.spare_cartons < per_pallet and 0 <= result.loose_books < per_carton

  claim result.part_cartons() <= per_pallet

  // Every book has somewhere to go, and no space is booked that would stay empty.
  claim result.floor_spaces * per_pallet * per_carton >= run
  claim (result.floor_spaces - 1) * per_pallet * per_carton < run

  (cartons, loose_books) = (run / per_carton, run % per_carton)
  (full_pallets, spare_cartons) = (cartons / per_pallet, cartons % per_pallet)
  part_pallets = if spare_cartons > 0 or loose_books > 0 { 1 } else { 0 }
  Split { full_pallets, spare_cartons, loose_books, floor_spaces: full_pallets + part_pallets }
}
