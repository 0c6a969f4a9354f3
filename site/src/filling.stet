// Fills one carton with copies of a book, which lie flat in stacks.
import ./book { Book }
import ./layer { Area, Layer }
import ./patterns
import ./warehouse { Carton }

// How many books the planner wants in each full carton.
pub type PerCarton = Int where 1 <= it <= 1000

// Why a carton can't be used.
pub table Misfit  | reason: Str {
  cover_too_large | "The cover is too large"
  book_too_thick  | "The book is too thick"
  book_too_heavy  | "One book is too heavy"
  overhangs       | "It overhangs the pallet"
  layer_too_tall  | "One layer is too tall"
  layer_too_heavy | "One layer is too heavy"
}

pub type FullCarton {
  pub readonly carton: Carton,
  pub readonly book: Book,
  pub readonly stacks: Layer,
  pub readonly books: Int,
}
  claim @stacks.floor == Area { length: @carton.length, width: @carton.width }
  claim @stacks.item == Area { length: @book.width, width: @book.height }
  claim @books >= 1
  // The books fit under the lid, and the carton is within its weight limit.
  claim @books <= @stacks.count * (@carton.height * 10 / @book.thickness.units)
  claim @carton.empty_grams + @books * @book.grams <= @carton.max_kg.units * 100

// It stops at `per_carton`, or sooner if the carton can't take that many.
pub fn fill(carton: Carton, book: Book, per_carton: PerCarton? = none) -> FullCarton fails Misfit {
  spec lies_flat = min(book.width, book.height) <= min(carton.length, carton.width)
    and max(book.width, book.height) <= max(carton.length, carton.width)
  spec limit = carton.max_kg.units * 100

  // A carton is only turned down if it can't take even one book.
  claim if lies_flat
      and book.thickness.units <= carton.height * 10
      and carton.empty_grams + book.grams <= limit {
    succeeds
  }

  claim if succeeds { result.carton == carton and result.book == book }
  claim if succeeds {
    patterns.fullest(Area { length: carton.length, width: carton.width }, result.stacks.item)
      == result.stacks
  }

  claim if succeeds and per_carton is some(wanted) { result.books <= wanted }

  // It has the number that was wanted, or another book would be too heavy, or else there's no stack
  // that could take it.
  claim if succeeds {
    result.books == per_carton
      or carton.empty_grams + (result.books + 1) * book.grams > limit
      or (result.books / result.stacks.count + 1) * book.thickness.units > carton.height * 10
  }

  cover = Area { length: book.width, width: book.height }
  stacks = patterns.fullest(carton.inside(), cover) else fail Misfit.cover_too_large
  per_stack = carton.height * 10 / book.thickness.units
  if per_stack < 1 { fail Misfit.book_too_thick }
  by_weight = (carton.max_kg.units * 100 - carton.empty_grams) / book.grams
  if by_weight < 1 { fail Misfit.book_too_heavy }
  most = min(stacks.count * per_stack, by_weight)
  FullCarton { carton, book, stacks, books: min(per_carton else most, most) }
}

pub fn FullCarton.grams(self) -> Int {
  claim result == @carton.empty_grams + @stack_sizes().sum() * @book.grams
  claim @books * @book.grams <= result <= @carton.max_kg.units * 100

  @carton.empty_grams + @books * @book.grams
}

// Whether there's room for another book, which the carton may not carry.
pub fn FullCarton.is_limited_by_weight(self) -> Bool {
  @books < @stacks.count * (@carton.height * 10 / @book.thickness.units)
    and @grams() + @book.grams > @carton.max_kg.units * 100
}

// How many books are in each stack.
pub fn FullCarton.stack_sizes(self) -> List<Int> {
  claim result.size == @stacks.count and result.sum() == @books
  claim every size in result {
    0 <= size and size * @book.thickness.units <= @carton.height * 10
  }

  @stacks.deal(@books)
}

// How much of the carton the books take up, rounded down.
pub fn FullCarton.percent_full(self) -> Int {
  books_volume = @books * @book.width * @book.height * @book.thickness.units
  books_volume * 10 / (@carton.length * @carton.width * @carton.height)
}
