// A title as the planner has entered it. Any of its numbers may still be missing.
import ./book {
  Binding, Book, CoverSide, Design, Gsm, Measured, MeasuredThickness, MeasuredWeight, Microns,
  Pages,
}
import json { Json }
import ./filling { PerCarton }
import ./makeup { Makeup }
import ./print_run { PrintRun }
import ./proposal { Choice }

// `thickness_of` and `weight_of` are the books that the measurements were taken of. Each is none
// while that's the book as it is now, which is also how a plan that was saved without them is read.
pub data Title {
  key id: Int,
  name: Text = "",
  width: CoverSide? = none,
  height: CoverSide? = none,
  pages: Pages? = none,
  microns: Microns? = none,
  run: PrintRun? = none,
  binding: Binding = :paperback,
  gsm: Gsm? = none,
  measured_mm: MeasuredThickness? = none,
  measured_grams: MeasuredWeight? = none,
  choice: Choice? = none,
  thickness_of: Makeup? = none,
  weight_of: Makeup? = none,
  is_kept_alone: Bool = false,
}

pub Title is Json

pub fn Title.label(self) -> Text {
  if @name.is_blank() { "Untitled" } else { @name.trim() }
}

// The number in "Pack in cartons of".
pub fn Title.per_carton(self) -> PerCarton? { @choice?.per_carton }

pub fn Title.is_measured(self) -> Bool { @measured_mm is not none or @measured_grams is not none }

pub spec fn Title.has_estimate(self) -> Bool {
  @width is not none and @height is not none and @pages is not none and @microns is not none
}

pub fn Title.design(self) -> Design? {
  claim (result is not none) == @has_estimate()
  claim if result is some(found) {
    @width == found.width
      and @height == found.height
      and @pages == found.pages
      and @microns == found.microns
      and @gsm == found.gsm
      and @binding == found.binding
  }

  Design {
    width: try @width,
    height: try @height,
    pages: try @pages,
    microns: try @microns,
    gsm: @gsm,
    binding: @binding,
  }
}

// The book that would be packed if nothing had been measured.
pub fn Title.estimate(self) -> Book? { (try @design()).estimate() }

// The book to pack. One that has been both measured and weighed needs no pages or paper.
pub fn Title.book(self) -> Book? {
  claim if result is some(found) { @is_true_to(found) }
  claim (result is not none)
    == (@width is not none
      and @height is not none
      and ((@pages is not none and @microns is not none)
        or (@measured_mm is not none and @measured_grams is not none)))

  if @design() is some(design) {
    return design.book(Measured { thickness: @measured_mm, grams: @measured_grams })
  }

  Book {
    width: try @width,
    height: try @height,
    thickness: try @measured_mm,
    grams: try @measured_grams,
  }
}

// Whether a book has this title's cover, every measurement that has been taken of it, and this
// title's own estimate of whatever hasn't been measured.
pub spec fn Title.is_true_to(self, packed: Book) -> Bool {
  @width == packed.width
    and @height == packed.height
    and (if @measured_mm is none { @design()?.estimate().thickness } else { @measured_mm })
      == packed.thickness
    and (if @measured_grams is none { @design()?.estimate().grams } else { @measured_grams })
      == packed.grams
}

// The measurements that are under two thirds of their estimates, or over one and a half times them.
// Such a one may be in the wrong unit, or from before the page count changed.
pub fn Title.doubtful(self) -> List<Text> {
  estimate = @estimate() else return []
  var names = List<Text>()
  if is_far(@measured_mm?.units, estimate.thickness.units) { names.push("thickness") }
  if is_far(@measured_grams, estimate.grams) { names.push("weight") }
  names
}

fn is_far(measured: Int?, estimate: Int) -> Bool {
  measured is some(found) and (3 * found < 2 * estimate or 2 * found > 3 * estimate)
}

pub type Measurement = thickness | weight

// In tenths of a millimeter, or in grams.
pub fn Title.measured(self, which: Measurement) -> Int? {
  match which {
    :thickness => @measured_mm?.units
    :weight => @measured_grams
  }
}

pub fn Title.makeup(self) -> Makeup {
  Makeup {
    width: @width,
    height: @height,
    pages: @pages,
    microns: @microns,
    gsm: @gsm,
    binding: @binding,
  }
}

// The book that a measurement was taken of.
pub fn Title.taken_of(self, which: Measurement) -> Makeup {
  kept = match which {
    :thickness => @thickness_of
    :weight => @weight_of
  }

  kept?.filled_from(@makeup()) else @makeup()
}

pub fn Title.is_old(self, which: Measurement) -> Bool {
  claim result
    == (@measured(which) is not none
      and @makeup().filled_from(@taken_of(which)) != @taken_of(which))

  @measured(which) is not none and @taken_of(which).differs_from(@makeup())
}

// Whether it's marked "Measure again".
pub fn Title.is_marked(self) -> Bool {
  claim result == any which: Measurement { @is_old(which) }

  @is_old(:thickness) or @is_old(:weight)
}

// Keeps each measurement with the book that it was taken of, once an edit has set all its fields.
pub fn Title.finish_edit(edit self, before: Title) {
  claim self == Title { ..old self, thickness_of: @thickness_of, weight_of: @weight_of }
  claim @keeps_track_from(before)

  // A measurement that was right never passes for one of a different book.
  claim every which: Measurement {
    if @measured(which) is not none
        and @measured(which) == before.measured(which)
        and not before.is_old(which)
        and before.makeup().differs_from(@makeup()) {
      @is_marked()
    }
  }

  @thickness_of = @earlier_book(:thickness, before)
  @weight_of = @earlier_book(:weight, before)
}

fn Title.earlier_book(self, which: Measurement, before: Title) -> Makeup? {
  if @measured(which) is none or @measured(which) != before.measured(which) { return none }
  earlier = before.taken_of(which).filled_from(@makeup())
  if earlier == @makeup() { none } else { earlier }
}

// Whether a measurement that an edit left or repeated is still of the same book, with its blanks
// filled, and a different one is of the book as the edit leaves it.
pub spec fn Title.keeps_track_from(self, before: Title) -> Bool {
  every which: Measurement {
    if @measured(which) is not none and @measured(which) == before.measured(which) {
      @taken_of(which) == before.taken_of(which).filled_from(@makeup())
    } else {
      @taken_of(which) == @makeup()
    }
  }
}

// What still has to be entered before its floor spaces can be counted.
pub fn Title.missing(self) -> List<Text> {
  needs_estimate = @measured_mm is none or @measured_grams is none
  var names = List<Text>()
  if @width is none { names.push("width") }
  if @height is none { names.push("height") }
  if needs_estimate and @pages is none { names.push("pages") }
  if needs_estimate and @microns is none { names.push("paper") }
  if @run is none { names.push("print run") }
  names
}
