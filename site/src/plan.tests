import json
import random
import ./book
import ./fixtures { after_pasting, heron, plan_with }

const weighed = Title { ..heron, measured_mm: 21.0, measured_grams: 310 }

test "a revised schedule updates a title, and keeps what it doesn't mention" {
  measured = Title { ..heron, measured_mm: 21.0, choice: Choice { carton_id: 1 } }
  expect after_pasting([measured], "Title,Run,Pages,Spine\nHeron ,7000,TBC,")
    == [Title { ..measured, run: 7000 }]
}

test "a name is matched once, whatever its case, and only in the same binding" {
  hardback = Title { ..heron, binding: :hardback }
  titles = after_pasting([heron, hardback], "Title,Binding,Run\nheron,HB,1\nHeron,HB,2\nHeron,,3")
  expect titles.map(it => "{it.id} {it.binding.name} {it.run else 0}")
    == ["1 paperback 3", "2 hardback 1", "3 hardback 2"]
}

test "lines with no title never update one another" {
  expect after_pasting([Title { ..heron, name: "" }], "Pages,Run\n10,1\n20,2").size == 3
}

test "a plan reads back as it was saved" (titles: List<Title>) {
  saved = plan_with(titles)
  expect json.try_decode<Plan>(json.encode(saved)) == saved
}

test "measurements outlast a choice, and the removal of the carton that was chosen" {
  var changed = plan_with([weighed, weighed])
  changed.choose(1, 1, none)
  changed.choose(2, 2, none)
  changed.remove_carton(2)
  expect changed.titles
    == [Title { ..weighed, choice: Choice { carton_id: 1 } }, Title { ..weighed, id: 2 }]
}

test "a number outlasts a click, an entry, a list and a change to the warehouse, but not its carton" {
  var changed = plan_with([heron])
  changed.pack_in(1, 2, 10)
  changed.choose(1, 1, :crosswise)
  changed.enter(Entry { id: 1, field: :pages, text: "500" })
  changed.take_in([[Cell { field: :title, text: "Heron" }, Cell { field: :run, text: "70" }]])
  changed.update_carton(fixtures.box, Carton { ..fixtures.box, height: 10 })
  changed.set_pallet(Pallet { ..fixtures.pallet, max_kg: 100 })
  changed.remove_carton(2)
  choice = Choice { carton_id: 1, pattern: :crosswise, per_carton: 10 }
  expect changed.titles == [Title { ..heron, pages: 500, run: 70, choice }]
  changed.remove_carton(1)
  expect changed.titles[0].choice is none
}

expect json.try_decode<Choice>(`{"carton_id":1,"pattern":"crosswise"}`)
  == Choice { carton_id: 1, pattern: :crosswise }

test "a saved number that's out of range isn't read" {
  saved =
    json.encode(plan_with([Title { ..heron, choice: Choice { carton_id: 1, per_carton: 1000 } }]))
  expect json.try_decode<Plan>(saved) is not none
  edited = saved.replace(`"per_carton":1000`, each(`"per_carton":0`, `"per_carton":1001`))
  expect json.try_decode<Plan>(edited) is none
}

test "a measurement is replaced or cleared for one title, and a mistyped one is left alone" {
  var changed = plan_with([weighed, weighed])
  changed.enter(Entry { id: 2, field: :weight, text: "0.4 kg" })
  changed.enter(Entry { id: 2, field: :thickness, text: " " })
  changed.enter(Entry { id: 1, field: :thickness, text: "thick" })
  expect changed.titles
    == [weighed, Title { ..weighed, id: 2, measured_mm: none, measured_grams: 400 }]
}

test "a change to a title or a carton that another tab has removed does nothing" {
  var changed = plan_with([weighed])
  changed.enter(Entry { id: 2, field: :weight, text: "" })
  changed.choose(2, 1, none)
  changed.pack_in(2, 1, 30)
  changed.drop_choice(2)
  changed.keep_alone(2, true)
  gone = Carton { ..fixtures.box, id: 3 }
  changed.update_carton(gone, Carton { ..gone, height: 10 })
  expect changed == plan_with([weighed])
}

test "a list's measurement replaces only its own, and one that can't be read replaces none" {
  otter = Title { ..weighed, id: 2, name: "Otter" }
  expect after_pasting([weighed, otter], "Title,Spine,Weight\nOtter,22,heavy\nHeron,,320\nWren,9,")
    == [
      Title { ..weighed, measured_grams: 320 },
      Title { ..otter, measured_mm: 22.0 },
      Title { id: 3, name: "Wren", measured_mm: 9.0 },
    ]
  expect after_pasting([weighed], "Title,Pages\nHeron,100")
    == [Title { ..weighed, pages: 100, thickness_of: heron.makeup(), weight_of: heron.makeup() }]
}

test "a cell that only looks filled erases nothing" {
  blank = each(" ", "\u{a0}", "\u{feff}", "\" \"", "-")
  expect after_pasting([weighed], "Title,Size,Spine,Weight\nHeron,{blank},{blank},{blank}")
    == [weighed]
}

test "a list marks the measured titles whose books it changes, and only those" {
  before = plan_with([
    Title { ..heron, name: "Weighed", measured_grams: 310 },
    Title { ..heron, name: "Gauged", measured_mm: 21.0 },
    heron,
  ])
  (list, names) = each(
    ("Title,Pages\nWeighed,400\nGauged,400\nHeron,400", "Weighed Gauged"),
    ("Title,gsm\nWeighed,70\nGauged,70\nHeron,70", "Weighed Gauged"),
    ("Title,Paper\nWeighed,90\nGauged,90\nHeron,90", "Weighed Gauged"),
    ("Title,Run\nWeighed,1\nGauged,1\nHeron,1", ""),
    ("Title,Pages,Spine,Weight\nWeighed,400,22,320\nGauged,400,22,320", ""),
  )
  marked = after_pasting(before.titles, list).filter(it => it.is_marked())
  expect marked.map(it => it.name).join(" ") == names
}

test "two books of one name keep their own measurements when their list is put in another order" {
  (slim, large) = (
    Title { ..weighed, name: "Poems" },
    Title { ..heron, id: 2, name: "Poems", width: 190, height: 250 },
  )
  expect after_pasting([slim, large], "Title,Size,Run\nPoems,190x250,1600\nPoems,130x200,9000")
    == [Title { ..slim, run: 9000 }, Title { ..large, run: 1600 }]
}

// There are few of each, so that titles often share a name and differ in just one thing.
data Edition { is_wide: Bool, is_long: Bool, is_bulky: Bool, binding: book.Binding }
type Editions = List<Edition> where it.size <= 5

test "each line finds the book that it describes, in whatever order they're listed" (
  editions: Editions,
  seed: u8,
) {
  var titles = List<Title>(), seen = Set<Edition>()
  for edition in editions {
    if not seen.add(edition) { continue }
    titles.push(Title {
      ..heron,
      id: titles.size + 1,
      width: if edition.is_wide { 190 } else { 130 },
      pages: if edition.is_long { 600 } else { 388 },
      microns: if edition.is_bulky { 130 } else { 100 },
      binding: edition.binding,
      measured_grams: 300 + titles.size,
    })
  }

  revised = titles.map(it => Title { ..it, run: 1000 * it.id })
  columns = [Field.title, :width, :pages, :paper, :binding, :run]
  var lines = revised.map(each => columns.map(field => Cell { field, text: field.text_in(each) }))
  var rng = random.new(seed), pasted_into = plan_with(titles)
  rng.shuffle(edit lines)
  pasted_into.take_in(lines)
  expect pasted_into.titles == revised
}

test "a line that says less leaves a title to the line that names its binding" {
  hardback = Title { ..heron, id: 2, binding: :hardback }
  expect after_pasting([weighed, hardback], "Title,Binding,Run\nHeron,,1\nHeron,PB,2")
    == [Title { ..weighed, run: 2 }, Title { ..hardback, run: 1 }]
  expect after_pasting([weighed], "Title,Binding,Run\nHeron,Board book,1\nHeron,PB,2")
    == [Title { ..weighed, run: 2 }, Title { id: 2, name: "Heron", run: 1 }]
}
