// Reads numbers as people write them, such as "12,000", "0,105 mm" or "6 in".
import unicode

pub type Kind = length | weight | paper_weight | count

// `size` is in micrometers for a length, and in grams for a weight. Nobody writes thousandths of a
// fine unit, so there a mark before three digits separates the thousands.
pub table Unit | kind: Kind    | size: Int | is_fine: Bool | spellings: Str {
  micron       | :length       | 1         | true          | "µm μm um µ μ mic micron microns"
  mm           | :length       | 1000      | false         | "mm"
  cm           | :length       | 10_000    | false         | "cm"
  inch         | :length       | 25_400    | false         | "in inch inches \" \u{2033} ”"
  gram         | :weight       | 1         | true          | "g gram grams"
  kg           | :weight       | 1000      | false         | "kg"
  gsm          | :paper_weight | 1         | true          | "gsm g/m² g/m2 g"
  each         | :count        | 1         | true          | "pp pages copies books"
}

pub fn Unit.spelled(word: Str, kind: Kind) -> Unit? {
  Unit.all.first_where(unit => unit.kind == kind and unit.spellings.words().list().has(word))
}

const million = 1_000_000
const number_bytes = ascii_set("0123456789.,' ")

// Cuts a text into its number, without any spaces, and whatever follows that.
pub fn cut(text: Str) -> (Text, Text) {
  plain = unicode.trim(text).replace("\u{a0}", " ").replace("\u{202f}", " ").lower_ascii()
  end = plain.bytes.skip(0, number_bytes)
  (plain[..end].trim(), plain[end..].trim())
}

// Gives a bare number this unit. Any other text stays as it is.
pub fn with_unit(text: Str, unit: Str) -> Text {
  (number, own_unit) = cut(text)
  if number.is_empty() or unit.is_empty() or not own_unit.is_empty() {
    text
  } else {
    "{text} {unit}"
  }
}

// The amount in millionths of a micrometer, a gram or a thing. A bare number is in the usual unit.
fn read_millionths(text: Str, usual: Unit) -> Int? {
  (number, word) = cut(text)
  unit = if word.is_empty() { usual } else { try Unit.spelled(word, usual.kind) }
  (try read_number(number, unit.is_fine)).checked_mul(unit.size)
}

// The amount in steps of `step` micrometers or grams. It's rounded up, so that a book is never
// taken to be smaller than it is.
pub fn read_measure(text: Str, usual: Unit, step: Int) -> Int? {
  (try read_millionths(text, usual)).ceil_div(step * million)
}

pub fn read_count(text: Str) -> Int? {
  millionths = try read_millionths(text, :each)
  if millionths % million == 0 { millionths / million } else { none }
}

// In millionths. Later digits are dropped, since they're only a spreadsheet's rounding error.
fn read_number(number: Str, is_fine: Bool) -> Int? {
  if is_fine and read_grouped(number) is some(whole) { return whole.checked_mul(million) }
  (before, after) = number.cut_last(if number.has('.') { '.' } else { ',' })
  fraction = after else ""
  if before.is_empty() and fraction.is_empty() { return none }
  if not fraction.bytes.all(digit => digit.is_digit()) { return none }
  whole = if before.is_empty() { 0 } else { try read_grouped(before) }

  // A number such as 1000,000 could be meant either way.
  if is_fine and whole > 0 and fraction.size == 3 { return none }
  millionths = try fraction.pad_end(6, '0')[..6].parse_digits(10)
  (try whole.checked_mul(million)).checked_add(millionths)
}

// A whole number, which may have one kind of mark between its thousands.
fn read_grouped(number: Str) -> Int? {
  mark = number.bytes.first_where(byte => not byte.is_digit()) else return number.parse_digits(10)
  groups = number.bytes.split(mark).list()
  if not 1 <= groups[0].size <= 3 or groups[0][0] == '0' { return none }
  if groups[1..].any(group => group.size != 3) { return none }
  (try groups.join("").utf8()).parse_digits(10)
}
