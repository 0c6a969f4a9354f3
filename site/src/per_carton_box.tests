import json
import test_tabs { css, open_tab }
import ./driver { cell, number_box, open_touched, open_with, otter, pack_in, results, saved_plan }
import ./fixtures { heron }
import ./proposal { Choice }

with test_tabs

const in_24s = Title { ..heron, choice: Choice { carton_id: 1, per_carton: 24 } }

expect ["1", " 30 ", "1,000", "0", "1001", "2.5", "-3", "ten", "3 0"].map(
  it => digits(read_per_carton(it))
) == ["1", "30", "1000", "", "", "", "", "", ""]

test "refused text leaves the number, and says so" {
  tab = open_with([in_24s])
  pack_in(tab, 1, "1001")
  expect tab.is_visible(
    "“Pack in cartons of” must be a whole number from 1 to 1,000, so it stays at 24."
  )
  expect tab.value(number_box) == "24" and tab.is_disabled("Undo")
}

test "a blank in an empty box chooses nothing" {
  tab = open_with([heron])
  pack_in(tab, 1, " ")
  expect tab.value(number_box) == "" and tab.is_disabled("Undo")
}

test "a number that's left by a click on another row goes to the title that it was typed for" {
  is_touched = each(false, true)
  tab = if is_touched { open_touched([heron, otter]) } else { open_with([heron, otter]) }
  tab.type(number_box, "10")
  if is_touched { tab.tap(cell(2, :name)) } else { tab.click(cell(2, :name)) }
  expect tab.texts(css("h2")) == ["Otter"] and tab.value(number_box) == ""
  expect saved_plan(tab).titles.map(it => it.per_carton() else 0) == [10, 0]
}

test "a number that's left by a click on a carton is packed in that carton" {
  tab = open_with([heron])
  tab.type(number_box, "10")
  tab.click(css(".cartons button", showing: "Box"))
  expect results(tab, 1) == "Box | 10 | 50 | 10 | Estimated"
}

test "the keys for Undo and Redo work in the box, unless something's being typed there" {
  tab = open_with([heron])
  pack_in(tab, 1, "10")
  tab.press("ctrl+z")
  expect tab.value(number_box) == "" and saved_plan(tab).titles == [heron]
  tab.press("ctrl+y")
  expect tab.value(number_box) == "10"
  tab.type(number_box, "11")
  tab.press("ctrl+z")
  expect saved_plan(tab).titles[0].per_carton() == 10
}

test "with a number, each carton and pattern gives what it shows, even the carton in use" {
  set_time_limit(120s)
  tab = open_with([Title { ..heron, measured_grams: 1000 }])
  tab.click(css(".patterns button", showing: "Lengthwise"))
  pack_in(tab, 1, "8")

  // A carton of 8 weighs 8.5 kg, so the pallet may carry 114 of them.
  expect tab.texts(css(".cartons button")) == ["Box 8 400", "Small 8 896"]
  expect tab.texts(css(".patterns button"))
    == ["Lengthwise 16 × 7", "Crosswise 15 × 7", "Two blocks 18 × 6", "Pinwheel 18 × 6"]
  tab.click(css(".patterns button", showing: "Crosswise"))
  tab.click(css(".cartons button", showing: "Small"))
  expect tab.texts(css("[aria-pressed=true]")) == ["Small 8 840", "Crosswise 15 × 7"]
  tab.click(css(".cartons button", showing: "Box"))
  expect tab.texts(css("[aria-pressed=true]")) == ["Box 8 400", "Two blocks 10 × 5"]
  expect tab.texts(css(".cartons button"))[1] == "Small 8 896"
}

test "a number that's too large is kept and flagged, and is packed in a carton that takes it" {
  tab = open_with([heron])
  pack_in(tab, 1, "24")
  expect results(tab, 1) == "Small | 12 | 126 | 4 | Choice overruled"
    and tab.value(number_box) == "24"
  expect tab.texts(css(".notice"))
    == ["Small has room for only 12 of this book, so it isn't packed in cartons of 24."]
  expect tab.texts(css(".cartons button")) == ["Box 24 1,200", "Small 12 1,512"]
  tab.click(css(".cartons button", showing: "Box"))
  expect results(tab, 1) == "Box | 24 | 50 | 5 | Estimated" and tab.count(css(".notice")) == 0
}

test "a number gives way while its carton would be too heavy, and is then followed again" {
  // 24 books of 605 g and the box would weigh 15,020 g.
  tab = open_with([Title { ..in_24s, pages: none, measured_mm: 20.0, measured_grams: 605 }])
  expect results(tab, 1) == "Box | 23 | 50 | 5 | Choice overruled"
  expect tab.texts(css(".notice"))
    == ["Box may carry only 23 of this book, so it isn't packed in cartons of 24."]
  driver.enter(tab, 1, :weight, "604")
  expect results(tab, 1) == "Box | 24 | 50 | 5 | Measured"
}

test "a number goes with a title that outgrows its carton, and a new one chooses the carton in use" {
  choice = Choice { carton_id: 2, per_carton: 17 }
  tab = open_with([Title { ..otter, height: 261, choice }])
  replaced = "The packing that you chose no longer works, so this takes its place."
  expect tab.texts(css(".notice"))
    == ["{replaced} Box has room for only 16 of this book, so it isn't packed in cartons of 17."]
  pack_in(tab, 1, "")
  expect saved_plan(tab).titles[0].choice == Choice { carton_id: 2 }
  expect tab.texts(css(".notice")) == [replaced]
  pack_in(tab, 1, "10")
  expect results(tab, 1) == "Box | 10 | 50 | 4 | Estimated"
}

test "a click keeps a number that this tab hasn't yet heard of" {
  tab = open_with([heron])
  var elsewhere = saved_plan(tab)
  elsewhere.pack_in(1, 2, 10)
  tab.store(:local, "plan", json.encode(elsewhere), is_heard: false)
  tab.click(css(".cartons button", showing: "Box"))
  expect results(tab, 1) == "Box | 10 | 50 | 10 | Estimated" and tab.value(number_box) == "10"
}

test "two tabs enter a number and choose a pattern at once, and both show both" {
  first = open_with([heron])
  second = open_tab("/")
  second.type(number_box, "10")
  first.click(css(".patterns button", showing: "Crosswise"))
  second.press("enter")
  for tab in [first, second] {
    expect results(tab, 1) == "Small | 10 | 105 | 5 | Estimated" and tab.value(number_box) == "10"
  }
}

test "a title that has no packing has no box, and keeps its number until it has one again" {
  set_time_limit(120s)
  tab = open_tab("/")
  night_ferry = driver.row_of(tab, "Night Ferry")
  pack_in(tab, night_ferry, "30")
  expect driver.total_spaces(tab) == "47"
  driver.enter(tab, night_ferry, :thickness, "300")
  tab.click(cell(night_ferry, :thickness))
  expect tab.texts(css("h2")) == ["Night Ferry"] and not tab.is_visible(number_box)
  expect driver.totals(tab).has("Not counted 1") and driver.total_spaces(tab) == "35"
  tab.press("delete")
  expect tab.value(number_box) == "30" and driver.total_spaces(tab) == "47"
}
