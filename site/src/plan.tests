import json
import ./fixtures { heron, stock }
import ./pasted { Sheet }

fn after_pasting(titles: [Title], text: Str) -> List<Title> {
  var pasted_into = Plan(stock)
  for each in titles { pasted_into.add(each) }
  sheet = Sheet(text)
  pasted_into.take_in(sheet.lines(true, sheet.guess_contents(true)))
  pasted_into.titles
}

test "a revised schedule updates a title, and keeps what it doesn't mention" {
  measured = Title { ..heron, measured_mm: 21.0, choice: Choice { carton_id: 1 } }
  expect after_pasting([measured], "Title,Run,Pages,Spine\nHeron ,7000,TBC,")
    == [Title { ..measured, run: 7000 }]
}

test "a name is matched once, whatever its case, and only in the same binding" {
  hardback = Title { ..heron, binding: :hardback }
  titles = after_pasting([heron, hardback], "Title,Binding,Run\nheron,HB,1\nHeron,HB,2\nHeron,,3")
  expect titles.map(it => "{it.id} {it.binding.name} {it.run else 0}")
    == ["1 paperback 3", "2 hardback 1", "3 hardback 2"]
}

test "lines with no title never update one another" {
  expect after_pasting([Title { ..heron, name: "" }], "Pages,Run\n10,1\n20,2").size == 3
}

test "a plan reads back as it was saved" (titles: List<Title>) {
  var saved = Plan(stock)
  for each in titles { saved.add(each) }
  expect json.try_decode<Plan>(json.encode(saved)) == saved
}
