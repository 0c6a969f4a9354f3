// The text in a number's cell of the grid. It's kept as text, so that "12,000" and "6 in" can be
// typed or pasted.
import ./book { CoverSide, Gsm, MeasuredThickness, MeasuredWeight, Microns, Pages }
import ./entry { Field }
import ./print_run { PrintRun }
import ./ranges { range_of }

// Text that's blank, or reads as an N. The grid refuses any other with `misfit`, which can be
// worked out from N. The message of a `where` would have to be written out, bounds and all.
pub type Typed<N: Entered> = distinct Text where N.field.accepts(Str(it))

Typed<N: Entered> is Shown {
  fn text(self) -> Text { Text(self) }
}

pub Typed<N: Entered> is FromText {
  misfit = N.refusal

  fn read(text: Str) -> Typed<N>? { Typed<N>.of(text) }
}

// A kind of number, with a field that reads it, and what the grid says when that field refuses.
pub trait Entered {
  const field: Field
  const refusal: Str
}

pub CoverSide is Entered {
  field = :width
  refusal = "must be from {range_of<CoverSide>} mm"
}

pub Pages is Entered {
  field = :pages
  refusal = "must be a whole number from {range_of<Pages>}"
}

pub Microns is Entered {
  field = :paper
  refusal = "must be one leaf's thickness, from {range_of<Microns>} µm"
}

pub PrintRun is Entered {
  field = :run
  refusal = "must be a whole number from {range_of<PrintRun>}"
}

pub Gsm is Entered {
  field = :gsm
  refusal = "must be from {range_of<Gsm>} g/m²"
}

pub MeasuredThickness is Entered {
  field = :thickness
  refusal = "must be from {range_of<MeasuredThickness>} mm"
}

pub MeasuredWeight is Entered {
  field = :weight
  refusal = "must be from {range_of<MeasuredWeight>} g"
}
