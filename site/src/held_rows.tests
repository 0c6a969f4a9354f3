// A title that's changed under a search or a filter stays in view, and gets the rest of the typing.
import test_tabs { BrowserTab, css, open_tab }
import ./driver {
  cell, click_by_hand, enter, filter_by, names, number_box, offered, open_paperbacks, open_sharing,
  open_with, otter, pack_in, pick, results, results_of, row_of, saved_plan, search, shown, spaces,
  total_spaces, totals, type_text,
}
import ./fixtures { five_titles, heron }
import ./proposal { Choice }
import ./title { Title }

with test_tabs

const field_guide = "A Field Guide to Weather"

test "a thickness and then a weight go to one title, though the first takes it out of the filter" {
  tab = open_with([heron, otter])
  filter_by(tab, "Estimated")
  tab.click(cell(1, :thickness))
  type_text(tab, "25\t310\n")
  expect saved_plan(tab).titles
    == [Title { ..heron, measured_mm: 25.0, measured_grams: 310 }, Title { ..otter, id: 2 }]
}

test "all that's typed along a row goes to its title, however the grid is sorted or narrowed" {
  set_time_limit(120s)
  others: List<Title> = [
    Title { ..heron, id: 2, name: "Heron 2" },
    Title { ..heron, id: 3, name: "Heron 3" },
  ]
  tab = open_with([heron] + others)
  match each("sort", "filter", "heron", "small", "estimated") {
    "sort" => tab.click("Floor spaces")
    "filter" => filter_by(tab, "Estimated")
    words => search(tab, words)
  }

  // Between them, these change the name, the floor spaces, the status and the carton.
  tab.click(cell(1, :name))
  type_text(tab, "z\t→→→→→→→25\t310\n")
  expect saved_plan(tab).titles
    == [Title { ..heron, name: "z", measured_mm: 25.0, measured_grams: 310 }] + others
}

test "an edited row shows its new status, and stays until the filter is changed" {
  tab = open_with([heron, otter])
  filter_by(tab, "Estimated")
  enter(tab, 1, :thickness, "25")
  expect results(tab, 1) == "Box | 24 | 50 | 5 | Packing changed"
  filter_by(tab, "Measured")
  expect shown(tab, 1, :name) == "Otter" and shown(tab, 2, :name) == ""
  filter_by(tab, "Packing changed")
  expect shown(tab, 1, :name) == "Heron"
}

test "whatever is done to a title's packing, it stays in the grid and the panel until the next search" {
  set_time_limit(120s)

  // Each is overruled, and packed in Small.
  chosen = Title { ..heron, choice: Choice { carton_id: 2, per_carton: 24 } }
  lost = Title { ..chosen, choice: Choice { carton_id: 9 } }
  (control, title, sought) = each(
    (css(".cartons button", showing: "Box"), chosen, "small"),
    (css(".cartons button", showing: "Box"), chosen, "the filter"),
    (css(".patterns button", showing: "Crosswise"), lost, "overruled"),
    (css(".patterns button", showing: "Crosswise"), lost, "the filter"),
    (css(".chosen button"), chosen, "overruled"),
    (css(".chosen button"), lost, "the filter"),
  )
  tab = open_with([title, Title { ..title, name: "Wren" }])
  if sought == "the filter" { filter_by(tab, "Choice overruled") } else { search(tab, sought) }

  tab.click(control)
  expect names(tab) == ["Heron", "Wren"] and tab.texts(css("h2")) == ["Heron"]
  pack_in(tab, 1, "10")
  expect saved_plan(tab).titles[1] == Title { ..title, id: 2, name: "Wren" }

  // Both names have an "e", so only the end of the hold can take Heron away.
  search(tab, "{if sought == "the filter" { "" } else { sought }} e")
  expect names(tab) == ["Wren"]
}

test "a title stays in view when its number takes it out of the filter" {
  thicker = Title { ..heron, measured_mm: 25.0 }
  tab = open_with([thicker, Title { ..thicker, name: "Wren" }])
  filter_by(tab, "Packing changed")
  pack_in(tab, 1, "24")
  expect results(tab, 1) == "Box | 24 | 50 | 5 | Measured" and names(tab) == ["Heron", "Wren"]
  expect tab.texts(css("h2")) == ["Heron"]
}

fn chosen_by_hand(tab: BrowserTab) -> List<Text> {
  saved_plan(tab).titles.filter(it => it.choice is not none).map(it => it.name)
}

test "a carton that takes a title out of the filter leaves it in the panel, for its number" {
  tab = open_tab("/")
  enter(tab, row_of(tab, "Night Ferry"), :thickness, "20.5")
  filter_by(tab, "Packing changed")
  pick(tab, field_guide)
  tab.click(css(".cartons button", showing: "Small"))
  tab.type(number_box, "8")
  tab.press("enter")
  expect chosen_by_hand(tab) == [field_guide] and tab.texts(css("h2")) == [field_guide]
  expect results_of(tab, field_guide) == "Small | 8 | 90 | 7 | Measured"
  expect results_of(tab, "Night Ferry") == "Folio | 30 | 72 | 12 | Packing changed"
  expect total_spaces(tab) == "49"
}

test "a double click on a carton repacks one title, though the search was for its old carton" {
  tab = open_tab("/")
  search(tab, "Wide")
  pick(tab, "Winter Kitchen")
  tab.double_click(css(".cartons button", showing: "Folio"))
  expect chosen_by_hand(tab) == ["Winter Kitchen"] and total_spaces(tab) == "48"
  expect results_of(tab, "Winter Kitchen") == "Folio | 10 | 72 | 12 | Estimated"
  expect results_of(tab, "Otto Counts the Stars") == "Wide | 53 | 60 | 5 | Estimated"
}

test "a title that's ticked or typed off the pallet that was searched for stays the current one" {
  set_time_limit(120s)
  tab = open_sharing(five_titles)
  search(tab, "S1")
  tab.click(cell(2, :name))
  tab.click("Keep alone")
  expect tab.texts(css("h2")) == ["Cedar"] and tab.is_checked("Keep alone")
  expect names(tab) == ["Ash", "Cedar", "Damson"] and spaces(tab) == "2 S1, 1, 0 S1"

  // With 46 cartons, Damson no longer fits beside Ash. No pallet is shared, and so Ash's row goes.
  tab.click(cell(3, :run))
  type_text(tab, "920\t→→→300\n")
  expect names(tab) == ["Cedar", "Damson"]
  expect saved_plan(tab).titles.map(it => it.measured_grams else 0) == [290, 400, 350, 300, 0]
}

test "a double click on a pattern repacks one title, though that takes it off the pallet searched for" {
  tab = open_sharing(five_titles)
  search(tab, "S1")
  tab.click(cell(2, :name))
  tab.double_click(css(".patterns button", showing: "Lengthwise"))
  expect tab.texts(css("h2")) == ["Cedar"] and spaces(tab) == "2 S1, 1, 0 S1"
  expect saved_plan(tab).titles.count(it => it.choice is not none) == 1
}

test "the pressed title is picked when the typing takes it off the pallet that was searched for" {
  tab = open_sharing(five_titles)
  search(tab, "S1")

  // This leaves Ash 85 spare cartons, so Cedar's 36 no longer fit beside them.
  tab.click(cell(row_of(tab, "Ash"), :run))
  type_text(tab, "3500")
  click_by_hand(tab, cell(row_of(tab, "Cedar"), :run))
  expect tab.texts(css("h2")) == ["Cedar"] and saved_plan(tab).titles[0].run == 3500
}

test "the filter finds and counts just the changed packings that the total does, even mid-edit" {
  set_time_limit(120s)
  var titles = List<Title>()
  for book in [
    Title { ..heron, name: "Heron as estimated" },
    Title { ..heron, name: "Heron changed", measured_mm: 25.0 },
    Title { ..heron, name: "Heron changed", measured_mm: 201.0 },
    Title { ..heron, name: "Heron too tall", measured_mm: 25.0, height: 900 },
  ] {
    titles.extend([book, Title { ..book, run: none }])
  }

  tab = open_with(titles)
  expect totals(tab).has("Packing changed 4") and offered(tab, "Packing changed") == 4

  // A row that's edited during a search is held in view, but has to be counted as it is now.
  search(tab, "heron")
  enter(tab, 3, :thickness, "20")
  expect totals(tab).has("Packing changed 3") and offered(tab, "Packing changed") == 3
  enter(tab, 1, :thickness, "300")
  expect totals(tab).has("Packing changed 4") and offered(tab, "Packing changed") == 4
  filter_by(tab, "Packing changed")
  expect names(tab) == ["Heron as estimated", "Heron changed", "Heron changed", "Heron changed"]
}

test "a title whose mark is typed away stays under the filter, but is no longer counted there" {
  set_time_limit(120s)
  tab = open_paperbacks()
  enter(tab, 1, :pages, "344")
  tab.reload()
  filter_by(tab, "Measure again")
  enter(tab, 1, :pages, "352")
  expect totals(tab)[0] == "Titles 2" and offered(tab, "Measure again") == 0
  expect shown(tab, 1, :status) == "Measured"
}
