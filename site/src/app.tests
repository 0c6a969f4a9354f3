import test_tabs { css, open_tab, role }
import ./driver { enter, open_saved, open_with, results, shown, totals }
import ./fixtures { heron }

with test_tabs

test "a first visit shows sample titles, one of which a measurement has repacked" {
  tab = open_tab("/")
  expect tab.count(css(".titles tbody tr[aria-rowindex]")) == 7
  expect tab.count(css(".titles .is-repacked")) == 1
}

test "a wide screen also has columns for how each print run is split" {
  tab = open_with([heron])
  tab.resize(1600, 900)
  expect tab.texts(css(".titles thead th")) == [
    "Title", "Width mm", "Height mm", "Pages", "Paper µm", "Print run", "Binding", "Paper g/m²",
    "Thickness mm", "Weight g", "Carton", "Books per carton", "Cartons per pallet", "Full pallets",
    "Spare cartons", "Loose books", "Floor spaces", "Status",
  ]
  expect results(tab, 1) == "Small | 12 | 126 | 3 | 38 | 8 | 4 | Estimated"
  expect not tab.overflows_horizontally(css(".titles"))
  tab.resize(1280, 800)
  expect results(tab, 1) == "Small | 12 | 126 | 4 | Estimated"
  expect not tab.overflows_horizontally(css(".titles"))
}

test "the grid still fits when it has a column for shared pallets" {
  tab = driver.open_sharing(fixtures.five_titles)
  for width in [1280, 1600] {
    tab.resize(width, 900)
    expect tab.is_visible("Shared pallet") and not tab.overflows_horizontally(css(".titles"))
  }
}

test "the page fits a phone, where a cell can still be edited" {
  tab = open_with([heron])
  tab.resize(375, 700)
  expect not tab.overflows_horizontally(css("html"))
  enter(tab, 1, :pages, "488")
  expect tab.texts(css(".run-step h3")) == ["5 floor spaces"]
}

test "a plan that can't be read is reported, and isn't lost at the next save" {
  tab = open_saved("damaged")
  expect tab.has_text(role(:alert), "can't be read")
  enter(tab, 1, :run, "1")
  expect tab.stored(:local, "plan.unread") == "damaged" and tab.count(css(".masthead .notice")) == 0
}

test "an empty plan says what to do, and takes its first title" {
  tab = open_with([])
  expect tab.has_text(css(".titles"), "Paste a list anywhere on this page, or add one.")
  expect tab.count(css(".placeholder")) == 1 and tab.is_disabled("Export")
  tab.click("Add a title")
  tab.type(css(".titles input"), "Wren")
  tab.press("enter")
  expect shown(tab, 1, :name) == "Wren" and tab.count(css(".placeholder")) == 0
}

test "a thousand titles can be pasted, and the first of them edited" {
  set_time_limit(120s)
  tab = open_with([])
  tab.paste(css("h1"), List.filled_by(1000, i => "Title {i}\t130\t200\t388\t100\t1513").join("\n"))
  tab.click("Add 1,000 titles")
  enter(tab, 1, :run, "1512")
  expect totals(tab) == ["Titles 1,000", "Books 1,512,999", "Floor spaces 1,999"]
}

test "random steps never break the page" {
  set_time_limit(120s)
  open_tab("/").run_random_steps(80)
}

test "random steps never break a page whose titles share" {
  set_time_limit(120s)
  driver.open_sharing(fixtures.five_titles).run_random_steps(60)
}
