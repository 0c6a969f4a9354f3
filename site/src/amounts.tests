test "a count may have marks between its thousands" {
  text = each(
    "12000",
    "12,000",
    "12.000",
    "12 000",
    "12\u{a0}000",
    "12'000",
    " 12,000.00 ",
    "12000 copies",
  )
  expect read_count(text) == 12_000
}

test "a count that's unclear is refused" {
  text = each(
    "",
    ".",
    "12.5",
    "1,20",
    "12,0000,0",
    "1 2",
    "1000,000",
    "-3",
    "3e4",
    "12k",
    "5 mm",
    "1,234.567",
    "99999999999999999999",
  )
  expect read_count(text) is none
}

test "a length is converted, and rounded up" {
  expect ["129", "128.2", "128,2 mm", "12.9 CM", "129.00000000000003"].all(
    text => read_measure(text, :mm, 1000) == 129
  )
  expect read_measure("6 in", :mm, 1000) == 153 and read_measure("5\"", :mm, 1000) == 127
  expect read_measure("0,105 mm", :micron, 1) == 105 and read_measure(".1mm", :micron, 1) == 100
  expect read_measure("24.125", :mm, 100) == 242
}

test "three digits after a mark are thousands of grams, but thousandths of a kilogram" {
  expect ["1,250", "1.250 g", "1,250 kg", "1.25kg"].all(
    text => read_measure(text, :gram, 1) == 1250
  )
}

expect read_measure("80 gsm", :micron, 1) is none
expect read_measure("80g", :gsm, 1) == 80

test "a count reads back as the page shows it" (count: u32) {
  expect read_count(Int(count).with_commas()) == Int(count)
}

test "no text makes the readers panic" (text: Text, unit: Unit) {
  expect (read_measure(text, unit, 100) else 0) >= 0 and (read_count(text) else 0) >= 0
}
