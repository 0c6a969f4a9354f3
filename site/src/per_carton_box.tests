import json
import test_tabs { BrowserTab, css, open_tab }
import ./driver {
  cell, enter, exported, number_box, open_sharing, open_touched, open_with, otter, pack_in, results,
  row_of, saved_plan, total_spaces, totals,
}
import ./fixtures { ash, five_titles, heron }
import ./proposal { Choice }

with test_tabs

const in_24s = Title { ..heron, choice: Choice { carton_id: 1, per_carton: 24 } }

// Its row among the five titles.
const night_ferry = 5

fn open_alone() -> BrowserTab { open_sharing(five_titles, max_titles: 1) }

// The full pallets, the spare cartons and the loose books.
fn split(tab: BrowserTab) -> Text {
  terms = tab.texts(css(".sum dt"))
  "{terms[0].cut(' ').0}, {terms[1].cut(' ').0}, {tab.texts(css(".sum dd"))[2]}"
}

fn in_use(tab: BrowserTab) -> List<Text> { tab.texts(css("[aria-pressed=true]")) }

expect ["1", " 30 ", "1,000", "0", "1001", "2.5", "-3", "ten", "3 0"].map(
  it => digits(read_per_carton(it))
) == ["1", "30", "1000", "", "", "", "", "", ""]

test "Night Ferry is packed in cartons of 30, which is one step of Undo, and is saved" {
  set_time_limit(120s)
  tab = open_alone()
  pack_in(tab, night_ferry, "30")
  expect tab.has_text(css(".chosen"), "Chosen by hand")
  expect results(tab, night_ferry) == "Royal | 30 | 70 | 12 | Estimated"
  expect tab.texts(css(".carton-step .caption")) == ["Royal: 3 stacks of 10, 67% full"]
  expect tab.texts(css(".gauge"))[1..]
    == ["Pallet weight 523.4 of 1,000 kg", "Carton weight 7.2 of 15.0 kg"]
  expect split(tab) == "11, 63, 10"
  tab.click("Export")
  expect exported(tab, "Books per carton") == ["20", "20", "20", "20", "30"]
  tab.click("Undo")
  expect results(tab, night_ferry) == "Royal | 33 | 70 | 11 | Estimated"
  expect tab.value(number_box) == "" and tab.is_disabled("Undo") and tab.count(css(".chosen")) == 0
  tab.click("Redo")
  tab.reload()
  tab.click(cell(night_ferry, :name))
  expect results(tab, night_ferry) == "Royal | 30 | 70 | 12 | Estimated"
    and tab.value(number_box) == "30"
}

test "a number stays through a pasted update, and goes with the best packing" {
  set_time_limit(120s)
  tab = open_alone()
  pack_in(tab, night_ferry, "30")
  tab.paste(css("h1"), "Title\tPages\tPrint run\nNight Ferry\t384\t26,000")
  expect tab.texts(css(".preview tr > :last-child")) == ["Floor spaces", "13"]
  tab.click("Update 1 title")
  expect results(tab, night_ferry) == "Royal | 30 | 70 | 13 | Estimated"
    and split(tab) == "12, 26, 20"
  tab.click("Use the best packing")
  expect results(tab, night_ferry) == "Royal | 36 | 70 | 11 | Estimated"
    and tab.value(number_box) == ""
}

test "another carton and pattern keep the number, and stay when the box is emptied" {
  set_time_limit(120s)
  tab = open_alone()
  pack_in(tab, 1, "16")
  expect split(tab) == "1, 85, 0"
  expect tab.texts(css(".cartons button"))
    == ["Small 16 1,440", "Royal 16 1,120", "Wide 16 960", "Folio 16 1,152"]
  tab.click(css(".cartons button", showing: "Royal"))
  tab.click(css(".patterns button", showing: "Lengthwise"))
  expect in_use(tab) == ["Royal 16 960", "Lengthwise 12 × 5"] and split(tab) == "2, 55, 0"
  pack_in(tab, 1, "")
  expect in_use(tab) == ["Royal 22 1,320", "Lengthwise 12 × 5"] and split(tab) == "2, 7, 6"
}

test "lighter cartons let a heavy title have another layer, in the pattern that was chosen" {
  set_time_limit(120s)
  elm = Title { ..ash, name: "Elm", run: 3200, measured_grams: 580 }
  tab = open_sharing(five_titles + [elm], max_titles: 1)
  tab.click(cell(6, :name))
  tab.click(css(".cartons button", showing: "Small"))
  tab.click(css(".patterns button", showing: "Two blocks"))
  expect results(tab, 6) == "Small | 20 | 72 | 3 | Measured"
    and in_use(tab)[1] == "Two blocks 18 × 4"
  pack_in(tab, 6, "18")
  expect results(tab, 6) == "Small | 18 | 90 | 2 | Measured"
    and in_use(tab)[1] == "Two blocks 18 × 5"
  expect tab.texts(css(".gauge"))[1] == "Pallet weight 988.0 of 1,000 kg"
    and split(tab) == "1, 87, 14"
}

test "a measurement that leaves room for the number changes no packing, until the box is emptied" {
  set_time_limit(120s)
  tab = open_alone()
  pack_in(tab, night_ferry, "30")
  enter(tab, night_ferry, :thickness, "20.5")
  expect results(tab, night_ferry) == "Royal | 30 | 70 | 12 | Measured"
    and split(tab) == "11, 63, 10"
  expect tab.texts(css(".gauge"))[1..]
    == ["Pallet weight 523.4 of 1,000 kg", "Carton weight 7.2 of 15.0 kg"]
  pack_in(tab, night_ferry, "")
  expect results(tab, night_ferry) == "Royal | 30 | 70 | 12 | Packing changed"
  expect tab.texts(css(".notice span")) == ["Books per carton 33 → 30", "Floor spaces 11 → 12"]
}

test "refused text leaves the number, and says so" {
  tab = open_with([in_24s])
  pack_in(tab, 1, "1001")
  expect tab.is_visible(
    "“Pack in cartons of” must be a whole number from 1 to 1,000, so it stays at 24."
  )
  expect tab.value(number_box) == "24" and tab.is_disabled("Undo")
}

test "a blank in an empty box chooses nothing" {
  tab = open_with([heron])
  pack_in(tab, 1, " ")
  expect tab.value(number_box) == "" and tab.is_disabled("Undo")
}

test "a number that's left by a click on another row goes to the title that it was typed for" {
  is_touched = each(false, true)
  tab = if is_touched { open_touched([heron, otter]) } else { open_with([heron, otter]) }
  tab.type(number_box, "10")
  if is_touched { tab.tap(cell(2, :name)) } else { tab.click(cell(2, :name)) }
  expect tab.texts(css("h2")) == ["Otter"] and tab.value(number_box) == ""
  expect saved_plan(tab).titles.map(it => it.per_carton() else 0) == [10, 0]
}

test "a number that's left by a click on a carton is packed in that carton" {
  tab = open_with([heron])
  tab.type(number_box, "10")
  tab.click(css(".cartons button", showing: "Box"))
  expect results(tab, 1) == "Box | 10 | 50 | 10 | Estimated"
}

test "the keys for Undo and Redo work in the box, unless something's being typed there" {
  tab = open_with([heron])
  pack_in(tab, 1, "10")
  tab.press("ctrl+z")
  expect tab.value(number_box) == "" and saved_plan(tab).titles == [heron]
  tab.press("ctrl+y")
  expect tab.value(number_box) == "10"
  tab.type(number_box, "11")
  tab.press("ctrl+z")
  expect saved_plan(tab).titles[0].per_carton() == 10
}

test "with a number, each carton and pattern gives what it shows, even the carton in use" {
  set_time_limit(120s)
  tab = open_with([Title { ..heron, measured_grams: 1000 }])
  tab.click(css(".patterns button", showing: "Lengthwise"))
  pack_in(tab, 1, "8")

  // A carton of 8 weighs 8.5 kg, so the pallet may carry 114 of them.
  expect tab.texts(css(".cartons button")) == ["Box 8 400", "Small 8 896"]
  expect tab.texts(css(".patterns button"))
    == ["Lengthwise 16 × 7", "Crosswise 15 × 7", "Two blocks 18 × 6", "Pinwheel 18 × 6"]
  tab.click(css(".patterns button", showing: "Crosswise"))
  tab.click(css(".cartons button", showing: "Small"))
  expect in_use(tab) == ["Small 8 840", "Crosswise 15 × 7"]
  tab.click(css(".cartons button", showing: "Box"))
  expect in_use(tab) == ["Box 8 400", "Two blocks 10 × 5"]
  expect tab.texts(css(".cartons button"))[1] == "Small 8 896"
}

test "a number that's too large is kept and flagged, and is packed in a carton that takes it" {
  tab = open_with([heron])
  pack_in(tab, 1, "24")
  expect results(tab, 1) == "Small | 12 | 126 | 4 | Choice overruled"
    and tab.value(number_box) == "24"
  expect tab.texts(css(".notice"))
    == ["Small has room for only 12 of this book, so it isn't packed in cartons of 24."]
  expect tab.texts(css(".cartons button")) == ["Box 24 1,200", "Small 12 1,512"]
  tab.click(css(".cartons button", showing: "Box"))
  expect results(tab, 1) == "Box | 24 | 50 | 5 | Estimated" and tab.count(css(".notice")) == 0
}

test "a number gives way while its carton would be too heavy, and is then followed again" {
  // 24 books of 605 g and the box would weigh 15,020 g.
  tab = open_with([Title { ..in_24s, pages: none, measured_mm: 20.0, measured_grams: 605 }])
  expect results(tab, 1) == "Box | 23 | 50 | 5 | Choice overruled"
  expect tab.texts(css(".notice"))
    == ["Box may carry only 23 of this book, so it isn't packed in cartons of 24."]
  enter(tab, 1, :weight, "604")
  expect results(tab, 1) == "Box | 24 | 50 | 5 | Measured"
}

test "a number goes with a title that outgrows its carton, and a new one chooses the carton in use" {
  choice = Choice { carton_id: 2, per_carton: 17 }
  tab = open_with([Title { ..otter, height: 261, choice }])
  replaced = "The packing that you chose no longer works, so this takes its place."
  expect tab.texts(css(".notice"))
    == ["{replaced} Box has room for only 16 of this book, so it isn't packed in cartons of 17."]
  pack_in(tab, 1, "")
  expect saved_plan(tab).titles[0].choice == Choice { carton_id: 2 }
  expect tab.texts(css(".notice")) == [replaced]
  pack_in(tab, 1, "10")
  expect results(tab, 1) == "Box | 10 | 50 | 4 | Estimated"
}

test "a click keeps a number that this tab hasn't yet heard of" {
  tab = open_with([heron])
  var elsewhere = saved_plan(tab)
  elsewhere.pack_in(1, 2, 10)
  tab.store(:local, "plan", json.encode(elsewhere), is_heard: false)
  tab.click(css(".cartons button", showing: "Box"))
  expect results(tab, 1) == "Box | 10 | 50 | 10 | Estimated" and tab.value(number_box) == "10"
}

test "two tabs enter a number and choose a pattern at once, and both show both" {
  first = open_with([heron])
  second = open_tab("/")
  second.type(number_box, "10")
  first.click(css(".patterns button", showing: "Crosswise"))
  second.press("enter")
  for tab in [first, second] {
    expect results(tab, 1) == "Small | 10 | 105 | 5 | Estimated" and tab.value(number_box) == "10"
  }
}

test "a title that has no packing has no box, and keeps its number until it has one again" {
  set_time_limit(120s)
  tab = open_tab("/")
  row = row_of(tab, "Night Ferry")
  pack_in(tab, row, "30")
  expect total_spaces(tab) == "47"
  enter(tab, row, :thickness, "300")
  tab.click(cell(row, :thickness))
  expect tab.texts(css("h2")) == ["Night Ferry"] and not tab.is_visible(number_box)
  expect totals(tab).has("Not counted 1") and total_spaces(tab) == "35"
  tab.press("delete")
  expect tab.value(number_box) == "30" and total_spaces(tab) == "47"
}
