// The owner's cases for which title a click or an entry goes to, on a first visit's samples.
import test_tabs { BrowserTab, css, open_tab }
import ./driver {
  cell, click_by_hand, enter, filter_by, number_box, results, row_of, saved_plan, search,
  total_spaces, type_text,
}

with test_tabs

const field_guide = "A Field Guide to Weather"

fn pick(tab: BrowserTab, name: Str) { tab.click(cell(row_of(tab, name), :name)) }

fn results_of(tab: BrowserTab, name: Str) -> Text { results(tab, row_of(tab, name)) }

fn chosen_by_hand(tab: BrowserTab) -> List<Text> {
  saved_plan(tab).titles.filter(it => it.choice is not none).map(it => it.name)
}

test "a carton that takes a title out of the filter leaves it in the panel, for its number" {
  tab = open_tab("/")
  enter(tab, row_of(tab, "Night Ferry"), :thickness, "20.5")
  filter_by(tab, "Packing changed")
  pick(tab, field_guide)
  tab.click(css(".cartons button", showing: "Small"))
  tab.type(number_box, "8")
  tab.press("enter")
  expect chosen_by_hand(tab) == [field_guide] and tab.texts(css("h2")) == [field_guide]
  expect results_of(tab, field_guide) == "Small | 8 | 90 | 7 | Measured"
  expect results_of(tab, "Night Ferry") == "Folio | 30 | 72 | 12 | Packing changed"
  expect total_spaces(tab) == "49"
}

test "a double click on a carton repacks one title, though the search was for its old carton" {
  tab = open_tab("/")
  search(tab, "Wide")
  pick(tab, "Winter Kitchen")
  tab.double_click(css(".cartons button", showing: "Folio"))
  expect chosen_by_hand(tab) == ["Winter Kitchen"] and total_spaces(tab) == "48"
  expect results_of(tab, "Winter Kitchen") == "Folio | 10 | 72 | 12 | Estimated"
  expect results_of(tab, "Otto Counts the Stars") == "Wide | 53 | 60 | 5 | Estimated"
}

fn run_of(tab: BrowserTab, name: Str) -> Text { cell(row_of(tab, name), :run) }

test "a click that ends a number in a sorted grid picks the title that was pressed" {
  tab = open_tab("/")
  tab.click("Books per carton")
  pick(tab, "Night Ferry")
  tab.type(number_box, "12")
  click_by_hand(tab, run_of(tab, "The Salt Road"))
  type_text(tab, "15000")
  tab.press("enter")
  expect saved_plan(tab).titles[..2].map(it => it.run else 0) == [15_000, 4500]
  expect results_of(tab, "Night Ferry") == "Royal | 12 | 70 | 30 | Estimated"
  expect results_of(tab, "The Salt Road") == "Small | 20 | 90 | 9 | Estimated"
  expect total_spaces(tab) == "67"
}

test "a click that ends a cell's typing in a sorted grid picks the title that was pressed" {
  tab = open_tab("/")
  tab.click("Floor spaces")
  tab.click(run_of(tab, "Letters from the Delta"))
  type_text(tab, "25000")
  click_by_hand(tab, run_of(tab, "Otto Counts the Stars"))
  type_text(tab, "16000")
  tab.press("enter")
  expect saved_plan(tab).titles[4..].map(it => it.run else 0) == [16_000, 25_000, 1800]
  expect results_of(tab, "Letters from the Delta") == "Wide | 36 | 60 | 12 | Measured"
  expect results_of(tab, "Otto Counts the Stars") == "Wide | 53 | 60 | 6 | Estimated"
  expect total_spaces(tab) == "57"
}
