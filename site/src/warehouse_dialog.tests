import json
import test_tabs { BrowserTab, css, open_tab }
import ./driver { cell, open_paperbacks, open_with, otter, results, saved_plan, totals }
import ./fixtures { heron }
import ./plan { Plan }
import ./proposal { Choice }
import ./title { Title }
import ./warehouse { Carton, Pallet, Warehouse }

with test_tabs

fn carton_cell(row: Int, column: Int) -> Text {
  css(".stocked tbody tr[aria-rowindex='{row + 1}'] > :nth-child({column})")
}

fn edit_carton(tab: BrowserTab, row: Int, column: Int, text: Str) {
  tab.double_click(carton_cell(row, column))
  tab.type(css(".stocked input"), text)
  tab.press("enter")
}

test "a carton's number that's out of range changes nothing" {
  tab = open_with([otter])
  tab.click("Cartons and pallet")
  edit_carton(tab, 1, 2, "39")
  expect tab.has_text(css("dialog"), "must be from 50 to 1,500 mm")
  tab.press("escape")
  tab.click("Done")
  expect results(tab, 1) == "Box | 16 | 50 | 2 | Estimated" and tab.is_disabled("Undo")
}

test "a carton's limit can be changed, and undone from inside the dialog" {
  tab = open_with([otter])
  tab.click("Cartons and pallet")

  // 14 books and the box come to 9,684 g.
  edit_carton(tab, 1, 7, "9.7")
  expect results(tab, 1) == "Box | 14 | 50 | 3 | Estimated"
  tab.press("ctrl+z")
  expect results(tab, 1) == "Box | 16 | 50 | 2 | Estimated"
}

test "a new carton doesn't inherit the choice of one that was removed" {
  tab = open_with([Title { ..otter, choice: Choice { carton_id: 2 } }])
  tab.click("Cartons and pallet")
  tab.click(carton_cell(2, 1))
  tab.click("Remove Small")
  tab.click("Add a carton")
  tab.type(css(".stocked input"), "Spare")
  tab.click("Done")
  expect tab.texts(css(".cartons button > :first-child")) == ["Box", "Spare"]
  expect results(tab, 1) == "Box | 16 | 50 | 2 | Estimated"
}

test "with no cartons, nothing is counted" {
  tab = open_with([heron])
  tab.click("Cartons and pallet")
  tab.click("Remove Box")
  tab.click("Remove Small")
  expect tab.is_disabled("Remove carton")
  expect tab.texts(css("dialog footer p"))
    == ["The titles need 0 floor spaces, apart from 1 that can't be counted."]
}

test "each of a carton's numbers is under its own heading, and is saved as itself" {
  tab = open_with([])
  tab.click("Cartons and pallet")
  expect tab.texts(css(".stocked thead th"))
    == ["Name", "Length mm", "Width mm", "Height mm", "Board mm", "Empty g", "Limit kg"]
  for at, text in ["Tray", "310", "220", "90", "3", "250", "7.5"] {
    edit_carton(tab, 2, at + 1, text)
  }

  tray = Carton {
    id: 2,
    name: "Tray",
    length: 310,
    width: 220,
    height: 90,
    wall: 3,
    empty_grams: 250,
    max_kg: 7.5,
  }

  expect saved_plan(tab).warehouse.cartons == [fixtures.box, tray]
}

test "renaming a carton keeps the limit that another tab has just given it" {
  first = open_with([])
  second = open_tab("/")
  for tab in [first, second] { tab.click("Cartons and pallet") }
  first.double_click(carton_cell(1, 1))
  first.type(css(".stocked input"), "Large")
  edit_carton(second, 1, 7, "9")
  first.press("enter")
  expect saved_plan(first).warehouse.cartons[0]
    == Carton { ..fixtures.box, name: "Large", max_kg: 9.0 }
}

test "a change to the warehouse keeps every number that this tab hasn't yet heard of" {
  set_time_limit(120s)
  tab = open_with([])
  tab.click("Cartons and pallet")
  box = Carton {
    id: 1,
    name: "Tray",
    length: 310,
    width: 220,
    height: 90,
    wall: 3,
    empty_grams: 250,
    max_kg: 7.5,
  }

  pallet = Pallet {
    length: 1100,
    width: 900,
    deck: 120,
    empty_kg: 18,
    max_height: 1600,
    max_kg: 750,
  }

  var expected = Warehouse { cartons: [box, fixtures.small_box], pallet }
  tab.store(:local, "plan", json.encode(Plan(expected)), is_heard: false)
  match each("name", "limit", "field", "standard") {
    "name" => {
      edit_carton(tab, 1, 1, "Large")
      expected.cartons[0].name = "Large"
    }
    "limit" => {
      edit_carton(tab, 1, 7, "9")
      expected.cartons[0].max_kg = 9.0
    }
    "field" => {
      tab.type("Empty height (mm)", "140")
      tab.click("Done")
      expected.pallet.deck = 140
    }
    else => {
      tab.click("Euro")
      expected.pallet = Pallet { ..pallet, length: 1200, width: 800 }
    }
  }

  expect saved_plan(tab).warehouse == expected
}

test "a title whose choice is overruled still counts in the total" {
  tab = open_paperbacks()
  tab.click(cell(2, :name))
  tab.click(css(".cartons button", showing: "Folio"))
  tab.click("Cartons and pallet")
  edit_carton(tab, 4, 4, "10")
  tab.click("Done")
  expect saved_plan(tab).warehouse.cartons[3].height == 10
  expect results(tab, 2) == "Royal | 33 | 70 | 11 | Choice overruled"
  expect totals(tab) == ["Titles 2", "Books 37,000", "Floor spaces 18"]
}

test "a double click removes only the carton that was picked" {
  // The dialog keeps its height with this many, so the button stays under the pointer.
  cartons = List.filled_by(12, i => Carton { ..fixtures.box, id: i + 1, name: "Box {i + 1}" })
  tab = driver.open_in(Warehouse { cartons, pallet: fixtures.pallet }, [])
  tab.click("Cartons and pallet")
  tab.double_click("Remove Box 1")
  expect saved_plan(tab).warehouse.cartons == cartons[1..]
}

test "an added carton starts with a name and sizes, and is tried for each title" {
  tab = open_tab("/")
  tab.click("Cartons and pallet")
  tab.click("Add a carton")
  tab.press("enter")
  expect tab.texts(css(".stocked tbody tr[aria-rowindex='6'] > *"))
    == ["New carton", "300", "220", "200", "4", "300", "15.0"]
  tab.click("Done")
  expect driver.total_spaces(tab) == "46" and tab.texts(css("h2")) == ["The Salt Road"]
  expect tab.texts(css(".cartons button")).last() == "New carton 20 1,500"
}
