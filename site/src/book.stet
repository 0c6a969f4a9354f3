// How thick and how heavy one copy of a book is. Estimates round up, since a book that turns out
// thinner or lighter still fits its carton.
import json { Json }

// The ranges are wider than any real book. They catch a number that's in the wrong unit.
pub type CoverSide = Int where 30 <= it <= 1000
pub type Pages = Int where 1 <= it <= 10_000
pub type Microns = Int where 20 <= it <= 3000
pub type Gsm = Int where 10 <= it <= 3000
pub type Millimeters = Decimal(1)
pub type MeasuredThickness = Millimeters where 0.1 <= it <= 1000.0
pub type MeasuredWeight = Int where 10 <= it <= 100_000

// What the front and back covers add between them, with a hardback's endpapers.
pub table Binding | label: Str  | cover_microns: Int | cover_gsm: Int {
  paperback       | "Paperback" | 600                | 600
  hardback        | "Hardback"  | 6000               | 3600
}

// Covers always add something, so no estimate is as thin or as light as its paper alone.
claim every binding: Binding { binding.cover_microns > 0 and binding.cover_gsm > 0 }

pub Binding is Json

// What the publisher says that a book will be. `microns` is the thickness of one leaf.
pub data Design {
  width: CoverSide,
  height: CoverSide,
  pages: Pages,
  microns: Microns,
  gsm: Gsm? = none,
  binding: Binding = :paperback,
}

// What someone found when they had a copy in their hands.
pub data Measured { thickness: MeasuredThickness? = none, grams: MeasuredWeight? = none }

// One copy, as it's packed.
pub data Book { width: CoverSide, height: CoverSide, thickness: Millimeters, grams: Int }
  where thickness.units > 0 and grams > 0

// A leaf has two pages, and an odd last page still takes a whole leaf.
pub fn Design.leaves(self) -> Int {
  claim @pages <= 2 * result <= @pages + 1

  (@pages + 1) / 2
}

// Ordinary book paper weighs about 0.8 g/cm³.
pub fn usual_gsm(microns: Microns) -> Gsm { (microns * 8).ceil_div(10) }

pub fn Design.paper_gsm(self) -> Gsm {
  claim if @gsm is some(given) { result == given }
  claim if @gsm is none { 0 <= 10 * result - 8 * @microns < 10 }

  @gsm else usual_gsm(@microns)
}

pub fn Design.estimate(self) -> Book {
  claim result.width == @width and result.height == @height

  // They're the leaves and the covers, rounded up to a tenth of a millimeter and to a gram.
  claim 0 <= result.thickness.units * 100 - (@leaves() * @microns + @binding.cover_microns) < 100
  claim 0
    <= result.grams * 1_000_000 - @width * @height * (@leaves() * @paper_gsm() + @binding.cover_gsm)
    < 1_000_000

  microns = @leaves() * @microns + @binding.cover_microns
  gsm = @leaves() * @paper_gsm() + @binding.cover_gsm
  Book {
    width: @width,
    height: @height,
    thickness: Millimeters.units(microns.ceil_div(100)),
    grams: (@width * @height * gsm).ceil_div(1_000_000),
  }
}

// The book to pack. Whatever has been measured takes the place of its estimate.
pub fn Design.book(self, measured: Measured) -> Book {
  claim result.width == @width and result.height == @height
  claim if measured.thickness is some(thickness) { result.thickness == thickness }
  claim if measured.grams is some(grams) { result.grams == grams }
  claim if measured.thickness is none { result.thickness == @estimate().thickness }
  claim if measured.grams is none { result.grams == @estimate().grams }

  var book = @estimate()
  if measured.thickness is some(thickness) { book.thickness = thickness }
  if measured.grams is some(grams) { book.grams = grams }
  book
}
