// A press saves any typing and redraws the panel, which can move the rows while the button is down.
import test_tabs { BrowserTab, css, open_tab, wait }
import ./driver {
  cell, click_by_hand, names, number_box, open_touched, open_with, pick, results_of, row_of,
  saved_plan, total_spaces, type_text,
}
import ./fixtures { heron }
import ./proposal
import ./title { Title }

with test_tabs

// They need 1, 2 and 3 floor spaces.
const birds: List<Title> = [
  Title { ..heron, id: 1, name: "Auk", run: 1000 },
  Title { ..heron, id: 2, name: "Kite", run: 2000 },
  Title { ..heron, id: 3, name: "Tern", run: 4000 },
]

fn selected_cells(tab: BrowserTab) -> Int { tab.count(css(".titles td[aria-selected=true]")) }

fn run_of(tab: BrowserTab, name: Str) -> Text { cell(row_of(tab, name), :run) }

test "a click that ends a number in a sorted grid picks the title that was pressed" {
  tab = open_tab("/")
  tab.click("Books per carton")
  pick(tab, "Night Ferry")
  tab.type(number_box, "12")
  click_by_hand(tab, run_of(tab, "The Salt Road"))
  type_text(tab, "15000")
  tab.press("enter")
  expect saved_plan(tab).titles[..2].map(it => it.run else 0) == [15_000, 4500]
  expect results_of(tab, "Night Ferry") == "Royal | 12 | 70 | 30 | Estimated"
  expect results_of(tab, "The Salt Road") == "Small | 20 | 90 | 9 | Estimated"
  expect total_spaces(tab) == "67"
}

test "a click that ends a cell's typing in a sorted grid picks the title that was pressed" {
  tab = open_tab("/")
  tab.click("Floor spaces")
  tab.click(run_of(tab, "Letters from the Delta"))
  type_text(tab, "25000")
  click_by_hand(tab, run_of(tab, "Otto Counts the Stars"))
  type_text(tab, "16000")
  tab.press("enter")
  expect saved_plan(tab).titles[4..].map(it => it.run else 0) == [16_000, 25_000, 1800]
  expect results_of(tab, "Letters from the Delta") == "Wide | 36 | 60 | 12 | Measured"
  expect results_of(tab, "Otto Counts the Stars") == "Wide | 53 | 60 | 6 | Estimated"
  expect total_spaces(tab) == "57"
}

test "the typing is kept, and the next entry goes to the title that was pressed, wherever it moves" {
  set_time_limit(120s)
  (is_in_box, is_double, pressed) = (each(false, true), each(false, true), each(0..3))
  tab = open_with(birds)
  tab.click("Floor spaces")
  tab.click(cell(1, :run))

  // Either one takes Auk from the top to the bottom, so every row moves.
  if is_in_box { tab.type(number_box, "2") } else { type_text(tab, "9000") }
  if is_double {
    tab.double_click(cell(pressed + 1, :pages))
    tab.press("ctrl+a")
  } else {
    click_by_hand(tab, cell(pressed + 1, :pages))
  }

  expect names(tab) == ["Kite", "Tern", "Auk"] and selected_cells(tab) == 1
  expect tab.count(css(".titles input")) == if is_double { 1 } else { 0 }
  type_text(tab, "380")
  tab.press("enter")
  var expected = birds
  if is_in_box {
    expected[0].choice = proposal.Choice { carton_id: 2, per_carton: 2 }
  } else {
    expected[0].run = 9000
  }

  expected[pressed].pages = 380
  expect saved_plan(tab).titles == expected
}

test "the pressed title is picked when the typing adds a total that pushes the grid down" {
  tab = open_with(birds)
  tab.resize(740, 800)
  tab.click(cell(1, :thickness))
  type_text(tab, "300")
  top = tab.bounding_box(css(".titles")).y
  click_by_hand(tab, cell(3, :thickness))
  expect tab.bounding_box(css(".titles")).y > top + 10.0
  expect tab.texts(css("h2")) == ["Tern"] and selected_cells(tab) == 1
}

test "a press that ends some typing still starts a drag, if its row stays where it is" {
  tab = open_with(birds)
  tab.click(cell(1, :run))
  type_text(tab, "9000")
  tab.drag(cell(2, :width), cell(3, :height))
  expect selected_cells(tab) == 4 and saved_plan(tab).titles[0].run == 9000
}

test "the pressed title is picked when its shorter panel scrolls a small page back" {
  tab = open_with(birds + [Title { ..heron, name: "Wren", pages: none }])
  tab.resize(700, 800)
  tab.scroll_by(css("h1"), 0.0, 64.0)
  wait(1s)
  top = tab.bounding_box(css(".titles")).y
  click_by_hand(tab, cell(4, :pages))
  expect tab.bounding_box(css(".titles")).y > top + 32.0
  expect tab.texts(css("h2")) == ["Wren"] and selected_cells(tab) == 1
}

test "a drag goes on while the wheel scrolls its first row away" {
  tab = open_with(List.filled(30, heron))
  tab.point_at(cell(2, :pages), 20.0, 10.0)
  tab.pointer_down()
  tab.scroll_by(cell(2, :pages), 0.0, 96.0)
  wait(1s)
  tab.point_at(cell(7, :pages), 20.0, 10.0)
  tab.pointer_up()
  expect tab.is_visible("Remove 6 titles")
}

test "a tap on another row keeps the typing too, after a tap has picked the first" {
  set_time_limit(120s)
  is_in_box = each(false, true)
  tab = open_touched(birds)
  tab.tap(css("th button", showing: "Floor spaces"))
  tab.tap(cell(1, :run))
  if is_in_box { tab.tap(number_box) }
  type_text(tab, if is_in_box { "2" } else { "9000" })
  tab.tap(cell(2, :pages))
  expect names(tab) == ["Kite", "Tern", "Auk"]
  expect tab.texts(css("h2")) == ["Kite"] and selected_cells(tab) == 1
}

test "a tap on another carton keeps what was typed for the first" {
  tab = open_touched(birds)
  tab.tap("Cartons and pallet")
  tab.tap(css(".stocked td", text: "390"))
  type_text(tab, "380")
  tab.tap(css(".stocked td", text: "260"))
  expect saved_plan(tab).warehouse.cartons[0].length == 380
}
