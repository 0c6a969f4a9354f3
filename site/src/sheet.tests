import ./fixtures { headed }

expect Sheet("Spring list, 2027\nAuk, the\t129\t198").rows[1] == ["Auk, the", "129", "198"]

test "a comma without quotes in any cell marks its row, and only that row" {
  (row, column) = (each(0..3), each(0..3))
  var cells = List.filled_by(3, i => List.filled_by(3, j => "{i}{j}"))
  cells[row][column] += ",000"
  list = "Title,Pages,Run\n{cells.map(it => it.join(",")).join("\n")}"
  expect headed(list).overlong_rows().map(it => it[0]) == ["{row}0"]
  expect Sheet(list).overlong_rows().is_empty()
}

test "a column whose heading is blank marks no row" {
  text = each("Title\tRun\t\nWren\t900\tlate", "Title,Run,\nWren,900,late")
  expect headed(text).overlong_rows().is_empty()
}

test "a blank cell past the headings marks its row in CSV, but not between tabs" {
  expect headed("Title,Run\nWren,900,").overlong_rows() == [["Wren", "900", ""]]
  expect headed("Title\tRun\nWren\t900\t").overlong_rows().is_empty()
}
