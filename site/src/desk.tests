// The claims stop at Plan's methods. These tests read what the page's own controls leave in
// storage.
import json
import test_tabs { BrowserTab, css }
import ./driver { cell, open_with, otter, saved_plan }
import ./fixtures { heron }
import ./proposal { Choice }

with test_tabs

const measured: List<Title> = [
  Title { ..heron, measured_mm: 25.0, measured_grams: 310 },
  Title { ..otter, measured_mm: 24.0, measured_grams: 700 },
]

const as_measured: List<Text> = ["Heron 25.0 310", "Otter 24.0 700"]

fn saved_measurements(tab: BrowserTab) -> List<Text> {
  saved_plan(tab).titles
    .map(it => "{it.name} {it.measured_mm?.text() else "-"} {it.measured_grams else 0}")
}

// The steps have to change the saved plan, or they'd show nothing.
fn expect_kept(tab: BrowserTab, steps: fn()) {
  before = saved_plan(tab)
  steps()
  expect saved_plan(tab) != before
  expect saved_measurements(tab)[..2] == as_measured
}

test "measurements stay saved through every other change to a title" {
  set_time_limit(120s)
  tab = open_with(measured)
  expect_kept(tab, () => tab.click(css(".cartons button", showing: "Small")))
  expect_kept(tab, () => tab.click(css(".patterns button", showing: "Crosswise")))
  expect_kept(tab, () => tab.click("Use the best packing"))
  expect_kept(tab, () => tab.click("Keep alone"))
  for heading in [driver.Heading.width, :height, :pages, :paper, :run, :gsm] {
    expect_kept(tab, () => driver.enter(tab, 1, heading, "150"))
  }

  expect_kept(tab, () => driver.enter(tab, 1, :binding, "Hardback"))
  tab.paste(css("h1"), "Title,Pages,Spine,Weight\nOtter,500,,tbc\nHeron,90,,\nWren,10,1,20")
  expect_kept(tab, () => tab.click("Add 1 and update 2"))
  tab.click(cell(3, :name))
  expect_kept(tab, () => tab.click("Remove title"))
  expect_kept(tab, () => tab.click("Undo"))
  expect_kept(tab, () => tab.click("Redo"))
  expect_kept(tab, () => tab.click("Add a title"))
}

test "measurements stay saved through every change to the warehouse" {
  tab = open_with(measured.map(it => Title { ..it, choice: Choice { carton_id: 1 } }))
  tab.click("Cartons and pallet")
  expect_kept(tab, () => tab.click("Euro"))
  expect_kept(tab, () => tab.click("Remove Box"))
  expect_kept(tab, () => tab.click("Add a carton"))
  tab.type(css(".stocked input"), "Spare")
  expect_kept(tab, () => tab.press("enter"))
}

test "a measurement is saved for the title on its row, and Undo brings back one that's deleted" {
  tab = open_with([otter, heron])
  tab.click("Title")
  driver.enter(tab, 1, :weight, "0.31 kg")
  driver.enter(tab, 2, :thickness, "2.4 cm")
  expect saved_measurements(tab) == ["Otter 24.0 0", "Heron - 310"]
  tab.click(cell(1, :weight))
  tab.press("delete")
  expect saved_measurements(tab) == ["Otter 24.0 0", "Heron - 0"]
  tab.click("Undo")
  expect saved_measurements(tab) == ["Otter 24.0 0", "Heron - 310"]
}

test "a list, an edit or an Undo keeps a measurement that this tab hasn't yet heard of" {
  tab = open_with([heron, otter])
  driver.enter(tab, 1, :run, "100")
  var elsewhere = saved_plan(tab)
  for (id, mm, grams) in [(1, "25", "310"), (2, "24", "700")] {
    elsewhere.enter(Entry { id, field: :thickness, text: mm })
    elsewhere.enter(Entry { id, field: :weight, text: grams })
  }

  way = each("list", "edit", "undo")
  if way == "list" { tab.paste(css("h1"), "Title,Pages,Run\nHeron,400,200") }
  tab.store(:local, "plan", json.encode(elsewhere), is_heard: false)
  match way {
    "list" => tab.click("Update 1 title")
    "edit" => driver.enter(tab, 1, :run, "200")
    else => tab.click("Undo")
  }

  expect saved_measurements(tab) == as_measured
  expect saved_plan(tab).titles[0].run == if way == "undo" { 100 } else { 200 }
}

test "Undo takes back a hundred changes" {
  set_time_limit(120s)
  tab = open_with([])
  tab.click("Cartons and pallet")
  tab.type("Weight limit (kg)", "900")
  for _ in 0..50 {
    tab.click("Euro")
    tab.click("US")
  }

  for _ in 0..100 { tab.press("ctrl+z") }
  expect saved_plan(tab).warehouse.pallet == Pallet { ..fixtures.pallet, max_kg: 900 }
}
