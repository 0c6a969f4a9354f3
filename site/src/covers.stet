// Finds covers' sizes among pasted cells. A cover is the surest sign of where a list's columns are.
import ./amounts { with_unit }
import ./entry { Field }

// Cuts "6 × 9 in" into "6 in" and "9 in".
pub fn cut_size(text: Str) -> (Text, Text)? {
  (first, some(second)) = text.lower_ascii().replace("×", "x").cut('x') else return none
  if amounts.cut(first).0.is_empty() or amounts.cut(second).0.is_empty() { return none }
  (with_unit(first.trim(), amounts.cut(second).1), second.trim())
}

pub fn is_side(cell: Str) -> Bool { not cell.is_blank() and Field.width.accepts(cell) }

// Whether a row has a cover, in one cell or in two that are side by side.
pub fn has_cover(row: [Text]) -> Bool {
  row.any(cell => cut_size(cell) is some((width, height)) and is_side(width) and is_side(height))
    or any at in 1..row.size { is_side(row[at - 1]) and is_side(row[at]) }
}

// Whether a column has whole sizes such as "129 × 198", and at least as many as it has single
// sides.
pub fn has_sizes(rows: [List<Text>], column: Int) -> Bool {
  cells = rows.map(row => row.get(column) else "")
  cells.count(cell => cut_size(cell) is not none) >= max(1, cells.count(is_side))
}
