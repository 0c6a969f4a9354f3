import test_tabs { css, open_tab, role }
import ./driver { cell, enter, open_saved, open_with, results, shown, total_spaces, totals }
import ./fixtures { heron }

with test_tabs

test "a first visit shows sample titles, one of which a measurement has repacked" {
  tab = open_tab("/")
  expect tab.count(css(".titles tbody tr[aria-rowindex]")) == 7
  expect tab.count(css(".titles .is-repacked")) == 1
}

test "a wide screen also has columns for how each print run is split" {
  tab = open_with([heron])
  tab.resize(1600, 900)
  expect tab.texts(css(".titles thead th")) == [
    "Title", "Width mm", "Height mm", "Pages", "Paper µm", "Print run", "Binding", "Paper g/m²",
    "Thickness mm", "Weight g", "Carton", "Books per carton", "Cartons per pallet", "Full pallets",
    "Spare cartons", "Loose books", "Floor spaces", "Status",
  ]
  expect results(tab, 1) == "Small | 12 | 126 | 3 | 38 | 8 | 4 | Estimated"
  expect not tab.overflows_horizontally(css(".titles"))
  tab.resize(1280, 800)
  expect results(tab, 1) == "Small | 12 | 126 | 4 | Estimated"
  expect not tab.overflows_horizontally(css(".titles"))
}

test "the grid still fits when it has a column for shared pallets" {
  tab = driver.open_sharing(fixtures.five_titles)
  for width in [1280, 1600] {
    tab.resize(width, 900)
    expect tab.is_visible("Shared pallet") and not tab.overflows_horizontally(css(".titles"))
  }
}

test "the page fits a phone, where a cell can still be edited" {
  tab = open_with([heron])
  tab.resize(375, 700)
  expect not tab.overflows_horizontally(css("html"))
  enter(tab, 1, :pages, "488")
  expect tab.texts(css(".run-step h3")) == ["5 floor spaces"]
}

test "a plan that can't be read is reported, and isn't lost at the next save" {
  tab = open_saved("damaged")
  expect tab.has_text(role(:alert), "can't be read")
  enter(tab, 1, :run, "1")
  expect tab.stored(:local, "plan.unread") == "damaged" and tab.count(css(".masthead .notice")) == 0
}

test "an empty plan says what to do, and takes its first title" {
  tab = open_with([])
  expect tab.has_text(css(".titles"), "Paste a list anywhere on this page, or add one.")
  expect tab.count(css(".placeholder")) == 1 and tab.is_disabled("Export")
  tab.click("Add a title")
  tab.type(css(".titles input"), "Wren")
  tab.press("enter")
  expect shown(tab, 1, :name) == "Wren" and tab.count(css(".placeholder")) == 0
}

test "a thousand titles can be pasted, and the first of them edited" {
  set_time_limit(120s)
  tab = open_with([])
  tab.paste(css("h1"), List.filled_by(1000, i => "Title {i}\t130\t200\t388\t100\t1513").join("\n"))
  tab.click("Add 1,000 titles")
  enter(tab, 1, :run, "1512")
  expect totals(tab) == ["Titles 1,000", "Books 1,512,999", "Floor spaces 1,999"]
}

test "random steps never break the page" {
  set_time_limit(120s)
  open_tab("/").run_random_steps(80)
}

test "random steps never break a page whose titles share" {
  set_time_limit(120s)
  driver.open_sharing(fixtures.five_titles).run_random_steps(60)
}

test "the example in README.md runs as shown" {
  set_time_limit(120s)
  tab = open_tab("/")
  tab.click("Paste titles")
  tab.paste(driver.list_box, """
    Title,Size,Pages,Paper µm,Print run
    The Long Tide,129 x 198,304,110,9000
    Harbor Lights,156 x 234,416,100,3000
    """)
  tab.click("Remove the titles that are there now")
  tab.click("Add 2 titles")
  expect (shown(tab, 1, :thickness), shown(tab, 1, :weight)) == ("≈17.4", "≈357")
  expect (shown(tab, 2, :thickness), shown(tab, 2, :weight)) == ("≈21.4", "≈630")
  expect results(tab, 1) == "Small | 22 | 90 | 5 | Estimated"
  expect results(tab, 2) == "Royal | 20 | 70 | 3 | Estimated" and total_spaces(tab) == "8"
  enter(tab, 1, :thickness, "21")
  expect results(tab, 1) == "Small | 18 | 90 | 6 | Packing changed" and total_spaces(tab) == "9"
  tab.click(cell(1, :thickness))
  expect tab.texts(css(".notice span")) == ["Books per carton 22 → 18", "Floor spaces 5 → 6"]
  tab.press("delete")
  expect total_spaces(tab) == "8"
}
