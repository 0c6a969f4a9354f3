import ./entry { Cell, Field }
import ./fixtures { heron, stock }
import ./plan { Entry, Plan }

const weighed = Title { ..heron, measured_mm: 21.0, measured_grams: 310 }

// The measurements that are old after each of these entries.
fn old_after(start: Title, entries: [(Field, Str)]) -> List<Text> {
  var edited = Plan(stock), found = List<Text>()
  edited.add(start)
  for (field, text) in entries {
    edited.enter(Entry { id: 1, field, text })
    found.push(old_ones(edited.titles[0]))
  }

  found
}

fn old_ones(now: Title) -> Text {
  Measurement.all.filter(which => now.is_old(which)).map(which => which.name).join(" ")
}

test "each of the six fields makes both measurements old, until it's put back" {
  field = each(Field.width, :height, :pages, :paper, :gsm, :binding)
  other = if field is :binding { "Hardback" } else { "150" }
  expect old_after(weighed, [(field, other), (field, field.text_in(weighed))])
    == ["thickness weight", ""]
  expect old_after(heron, [(field, other)]) == [""]
}

expect old_after(weighed, [(:title, "Egret"), (:run, "1")]) == ["", ""]

test "a blank is no difference, and one at measuring takes its first value" {
  field = each(Field.width, :height, :pages, :paper, :gsm)
  expect old_after(weighed, [
    (field, ""),
    (:weight, "320"),
    (field, "150"),
    (field, ""),
    (field, "160"),
  ]) == ["", "", "thickness", "", "thickness weight"]
}

test "each measurement is renewed by a different value or by deleting it, and not by the same" {
  expect old_after(weighed, [
    (:pages, "400"), (:thickness, "2.1 cm"), (:thickness, "22"), (:pages, "388"), (:thickness, ""),
  ]) == ["thickness weight", "thickness weight", "weight", "thickness", ""]
}

test "a pasted measurement is of the book as its whole line leaves it, in any order of columns" {
  var cells: List<Cell> = [
    Cell { field: :title, text: "Heron" },
    Cell { field: :thickness, text: "22" },
    Cell { field: :weight, text: "310" },
  ]
  cells.insert(each(0..4), Cell { field: :pages, text: "400" })
  var edited = Plan(stock)
  edited.add(weighed)
  edited.take_in([cells])
  expect old_ones(edited.titles[0]) == "weight"
}
