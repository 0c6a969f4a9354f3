// The fields that make a title the book that it is, and so decide whether a measurement is old.
import json { Json }
import ./book { Binding, CoverSide, Gsm, Microns, Pages }

pub data Makeup {
  width: CoverSide? = none,
  height: CoverSide? = none,
  pages: Pages? = none,
  microns: Microns? = none,
  gsm: Gsm? = none,
  binding: Binding,
}

pub Makeup is Json

pub fn Makeup.differs_from(self, other: Makeup) -> Bool {
  // A blank is no difference, and anything else is.
  claim result == (@filled_from(other) != other.filled_from(self))

  differ(@width, other.width)
    or differ(@height, other.height)
    or differ(@pages, other.pages)
    or differ(@microns, other.microns)
    or differ(@gsm, other.gsm)
    or @binding != other.binding
}

fn differ(first: Int?, second: Int?) -> Bool {
  first is not none and second is not none and first != second
}

// Each blank takes the other's value.
pub fn Makeup.filled_from(self, other: Makeup) -> Makeup {
  Makeup {
    width: @width else other.width,
    height: @height else other.height,
    pages: @pages else other.pages,
    microns: @microns else other.microns,
    gsm: @gsm else other.gsm,
    binding: @binding,
  }
}
