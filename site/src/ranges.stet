// Puts the range of a number's type into words, so that no message has to spell it out again.
import fields

// As in "30 to 1,000". The build stops if the type isn't a plain range, with no message of its own.
pub const range_of<N: fields.Fields>: Text = match fields.shape<N>() {
  :checked(_, some(rule)) if not rule.bounds.is_empty() =>
    rule.bounds.words().list().map(word => with_commas(word)).join(" ")
  else => panic("the type has no plain range")
}

// A whole number gets its commas, and loses any ".0".
fn with_commas(word: Str) -> Text {
  (word.strip_suffix(".0") else word).to_int()?.with_commas() else word
}
