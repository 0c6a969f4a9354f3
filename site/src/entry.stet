// A title's fields as text, which is how they're typed, pasted and exported.
import unicode
import ./amounts { read_count, read_measure }
import ./book {
  Binding, CoverSide, Gsm, MeasuredThickness, MeasuredWeight, Microns, Millimeters, Pages,
}
import ./print_run { PrintRun }
import ./title { Title }

pub table Field | label: Str {
  title         | "Title"
  width         | "Width mm"
  height        | "Height mm"
  pages         | "Pages"
  paper         | "Paper µm"
  run           | "Print run"
  binding       | "Binding"
  gsm           | "Paper g/m²"
  thickness     | "Thickness mm"
  weight        | "Weight g"
}

// One value from a pasted list. A blank would clear its field, and a list leaves alone whatever it
// doesn't give.
pub data Cell { field: Field, text: Text } where not unicode.trim(text).is_empty()

// Blank text clears the field. Returns false, and changes nothing, if the text isn't a value of it.
pub fn Field.set(self, edit target: Title, text: Str) -> Bool {
  claim result or identical(target, old target)
  claim target.id == old target.id and target.is_kept_alone == old target.is_kept_alone
  claim target.choice == old target.choice
  claim target.name == if self is :title { unicode.trim(text) } else { old target.name }

  // Nothing that's entered in another field touches a measurement.
  claim self is :thickness or target.measured_mm == old target.measured_mm
  claim self is :weight or target.measured_grams == old target.measured_grams

  claim target.measured_mm == @thickness_after(old target.measured_mm, text)
  claim target.measured_grams == @weight_after(old target.measured_grams, text)

  match self {
    :title => {
      target.name = unicode.trim(text)
      true
    }
    :width => store(edit target.width, text, read_cover(text))
    :height => store(edit target.height, text, read_cover(text))
    :pages => store(edit target.pages, text, read_pages(text))
    :paper => store(edit target.microns, text, read_paper(text))
    :run => store(edit target.run, text, read_run(text))
    :binding => {
      target.binding = read_binding(text) else return false
      true
    }
    :gsm => store(edit target.gsm, text, read_gsm(text))
    :thickness => store(edit target.measured_mm, text, read_thickness(text))
    :weight => store(edit target.measured_grams, text, read_weight(text))
  }
}

// What a measurement is once this text has been entered in this field. In its own field, a value
// replaces it and a blank clears it. Anything else leaves it.
pub spec fn Field.thickness_after(self, was: MeasuredThickness?, text: Str) -> MeasuredThickness? {
  if self is not :thickness { return was }
  if read_thickness(text) is some(typed) { return typed }
  if unicode.trim(text).is_empty() { none } else { was }
}

pub spec fn Field.weight_after(self, was: MeasuredWeight?, text: Str) -> MeasuredWeight? {
  if self is not :weight { return was }
  if read_weight(text) is some(typed) { return typed }
  if unicode.trim(text).is_empty() { none } else { was }
}

fn store<T: Owned>(edit place: T?, text: Str, take value: T?) -> Bool {
  if value is none and not unicode.trim(text).is_empty() { return false }
  place = value
  true
}

pub fn Field.accepts(self, text: Str) -> Bool {
  // Every cell of the grid is checked at each change, and many are blank.
  if text.is_empty() { return true }
  var scratch = Title { id: 0 }
  @set(edit scratch, text)
}

// What has been entered, so a thickness or a weight is blank unless it was measured.
pub fn Field.text_in(self, source: Title) -> Text {
  match self {
    :title => source.name
    :width => digits(source.width)
    :height => digits(source.height)
    :pages => digits(source.pages)
    :paper => digits(source.microns)
    :run => digits(source.run)
    :binding => source.binding.label
    :gsm => digits(source.gsm)
    :thickness => source.measured_mm?.text() else ""
    :weight => digits(source.measured_grams)
  }
}

pub fn digits(number: Int?) -> Text { "{number else return ""}" }

fn read_cover(text: Str) -> CoverSide? { CoverSide.of(try read_measure(text, :mm, 1000)) }

fn read_pages(text: Str) -> Pages? { Pages.of(try read_count(text)) }

fn read_run(text: Str) -> PrintRun? { PrintRun.of(try read_count(text)) }

fn read_gsm(text: Str) -> Gsm? { Gsm.of(try read_measure(text, :gsm, 1)) }

fn read_weight(text: Str) -> MeasuredWeight? { MeasuredWeight.of(try read_measure(text, :gram, 1)) }

pub fn read_thickness(text: Str) -> MeasuredThickness? {
  MeasuredThickness.of(Millimeters.units(try read_measure(text, :mm, 100)))
}

// No paper is as thin as a micrometer, so a bare number such as 0.1 is in millimeters.
pub fn read_paper(text: Str) -> Microns? {
  microns = try read_measure(text, :micron, 1)
  Microns.of(if microns == 1 { try read_measure(text, :mm, 1) } else { microns })
}

fn read_binding(text: Str) -> Binding? {
  match unicode.name_key(text).replace(" ", "").replace("/", "").replace("-", "") {
    "" | "paperback" | "pb" | "pbk" | "tpb" | "paper" | "softback" | "softcover" | "limp" =>
      :paperback
    "hardback" | "hb" | "hbk" | "hc" | "hardcover" | "cased" | "cloth" => :hardback
    else => none
  }
}
