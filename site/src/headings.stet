// What a column of a pasted list can hold, what its heading says about that, and which rows are
// headings.
import unicode
import ./amounts { Kind, Unit }
import ./entry { Field }

// A `size` is a width and a height in one cell, as in "129 × 198".
pub type Content = skip | size | field(Field)

pub fn Content.choices() -> List<Content> {
  var all = Field.all.map(field => Content.field(field))
  all.insert(1, :size)
  all.push(:skip)
  all
}

pub fn Content.label(self) -> Str {
  match self {
    :skip => "Leave out"
    :size => "Width × height"
    :field(field) => field.label
  }
}

pub fn Content.labeled(label: Str) -> Content {
  Content.choices().first_where(it => it.label() == label) else :skip
}

pub fn Content.is_measurement(self) -> Bool { self is :field(:thickness | :weight) }

// Whether both would fill the same field.
pub fn Content.overlaps(self, other: Content) -> Bool {
  match (self, other) {
    (:size, :field(side)) | (:field(side), :size) => side is :width | :height
    else => self == other and self != :skip
  }
}

// What a heading names, if all of its words are known. One more word can make it something else, as
// in "Box qty", "Cover weight" or "Weight (oz)".
pub fn content_named(heading: Str) -> Content {
  content = content_hinted(heading)
  if words_in(heading).all(word => content.allows(word)) { content } else { :skip }
}

// Any heading may have these. "Planned" and "approx" are here for "Planned print run" and "Approx
// pages", so "Planned spine" names the thickness too. But they're also among the `estimate_words`,
// for which guesses.stet leaves out a book's thickness or weight.
const filler_words = "book of in per no # number planned final approx"

const estimate_words = "approx planned estimated estimate est"

fn Content.allows(self, word: Str) -> Bool {
  (words, kind) = match self {
    :skip => return false
    :size => ("size trim trimmed finished dimensions cover page w x × h wxh hxw", some(Kind.length))
    :field(field) => wording_of(field)
  }

  "{words} {filler_words}".words().list().has(word)
    or (kind is some(its) and Unit.spelled(word, its) is not none)
}

// The words that a heading for this field may have, and its kind of unit.
table wording_of(field: Field) -> (Str, Kind?) {
  :title            => ("title name working full", none)
  :width or :height => ("width height size trim trimmed finished cover page", :length)
  :pages            => ("page extent count total", :count)
  :paper            => ("paper caliper calliper thickness leaf page sheet text stock", :length)
  :run              => ("print run quantity qty size order total initial first 1st", :count)
  :binding          => ("binding format type style", none)
  :gsm              => ("paper grammage weight text stock", :paper_weight)
  :thickness        => ("thickness spine width depth measured actual", :length)
  :weight           => ("weight measured actual unit copy", :weight)
}

// What a heading seems to be about. The first test that passes decides, so "Paper weight" isn't the
// book's weight.
fn content_hinted(heading: Str) -> Content {
  if mentions(heading, "carton cartons pallet pallets") { return :skip }
  if mentions(heading, "gsm g/m² g/m2 grammage") { return :field(:gsm) }
  if mentions(heading, "paper") and mentions(heading, "weight") { return :field(:gsm) }
  if mentions(heading, "paper caliper calliper leaf micron microns µm") { return :field(:paper) }
  if mentions(heading, "page sheet") and mentions(heading, "thickness") { return :field(:paper) }
  if mentions(heading, "thickness spine") { return :field(:thickness) }
  if mentions(heading, "weight") { return :field(:weight) }
  if mentions(heading, "size trim dimensions") and not mentions(heading, "width height run") {
    return :size
  }

  if mentions(heading, "width") { return :field(:width) }
  if mentions(heading, "height") { return :field(:height) }
  if mentions(heading, "pages page extent pp") { return :field(:pages) }
  if mentions(heading, "run quantity qty copies") { return :field(:run) }
  if mentions(heading, "binding format") { return :field(:binding) }
  if mentions(heading, "title") or unicode.name_key(heading) is "name" | "book" {
    return :field(:title)
  }

  :skip
}

fn words_in(heading: Str) -> List<Text> {
  var spaced = heading.lower_ascii()
  for mark in ["(", ")", "[", "]", "_", "-", ",", ".", ":"] { spaced = spaced.replace(mark, " ") }
  spaced.words().list().map(word => Text(word))
}

pub fn mentions(heading: Str, any_of: Str) -> Bool {
  words = words_in(heading)
  any_of.words().list().any(word => words.has(word))
}

// Whether it has one of the `estimate_words`. Any mark ends a word here, so that none can hide one.
pub fn says_estimate(heading: Str) -> Bool {
  plain = heading.lower_ascii().bytes.map(byte => if byte is 'a'..='z' { byte } else { ' ' })
  mentions(plain.utf8_lossy(), estimate_words)
}

// The last unit in a heading such as "Width (cm)", or else "".
pub fn unit_in(heading: Str) -> Text {
  words = words_in(heading)
  is_inches = words.last() == "in" or ["(in)", "[in]"].any(it => heading.lower_ascii().contains(it))
  words.last_where(
    word => (word != "in" or is_inches)
      and (Unit.spelled(word, :length) is not none or Unit.spelled(word, :weight) is not none)
  ) else ""
}

// Three questions are asked of a row that may be headings. The more a wrong "yes" would cost, the
// more each one asks for.

// Can the columns be guessed from a row that's already taken for headings? One hint is enough. With
// none, as in another language, the columns go by their order.
pub fn are_usable_headings(row: [Text]) -> Bool { row.any(has_hint) }

// Should the dialog start by taking a list's first row for headings? The planner sees that, and can
// untick it, so hints will do. It takes two and no values, since "Paper Towns" is a hint too.
pub fn seem_to_be_headings(row: [Text]) -> Bool {
  // A heading may start with a digit, as "1st print run" does.
  row.all(cell => amounts.cut(cell).0.is_empty() or is_worded_as_heading(cell))
    and count_headings(row, has_hint) >= 2
}

// Is this a row of headings, and not one name that has commas in it? The grid refuses a name that
// passes, so it takes the title's heading and another, with every word known.
pub fn are_surely_headings(row: [Text]) -> Bool {
  row.any(cell => content_named(cell) == :field(:title))
    and count_headings(row, cell => content_named(cell) is not :skip | :field(:title)) >= 1
}

// An estimate's heading counts whatever its other words are. Otherwise "Title,Estimated depth"
// would be taken in as a title, and its column would go unnamed.
fn count_headings(row: [Text], is_known: fn(Str) -> Bool) -> Int {
  row.count(cell => is_known(cell) or says_estimate(cell))
}

fn has_hint(cell: Str) -> Bool { content_hinted(cell) != :skip }

// "320 pages" mentions a field too, but it's a value.
pub fn is_worded_as_heading(cell: Str) -> Bool {
  has_hint(cell) and not Field.all.any(field => field != :title and field.accepts(cell))
}
