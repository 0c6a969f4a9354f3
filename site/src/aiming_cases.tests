// The owner's cases for which title a click or an entry goes to, on a first visit's samples.
import test_tabs { BrowserTab, css, open_tab, wait }
import ./driver {
  cell, enter, filter_by, names, number_box, results, row_of, saved_plan, total_spaces,
}

with test_tabs

const field_guide = "A Field Guide to Weather"

fn pick(tab: BrowserTab, name: Str) { tab.click(cell(row_of(tab, name), :name)) }

fn results_of(tab: BrowserTab, name: Str) -> Text { results(tab, row_of(tab, name)) }

fn chosen_by_hand(tab: BrowserTab) -> List<Text> {
  saved_plan(tab).titles.filter(it => it.choice is not none).map(it => it.name)
}

test "a carton that takes a title out of the filter leaves it in the panel, for its number" {
  tab = open_tab("/")
  enter(tab, row_of(tab, "Night Ferry"), :thickness, "20.5")
  filter_by(tab, "Packing changed")
  pick(tab, field_guide)
  tab.click(css(".cartons button", showing: "Small"))
  tab.type(number_box, "8")
  tab.press("enter")
  expect chosen_by_hand(tab) == [field_guide] and tab.texts(css("h2")) == [field_guide]
  expect results_of(tab, field_guide) == "Small | 8 | 90 | 7 | Measured"
  expect results_of(tab, "Night Ferry") == "Folio | 30 | 72 | 12 | Packing changed"
  expect total_spaces(tab) == "49"
}

test "a double click on a carton repacks one title, though the search was for its old carton" {
  tab = open_tab("/")
  tab.type("Find a title", "Wide")
  wait(1s)
  pick(tab, "Winter Kitchen")
  tab.double_click(css(".cartons button", showing: "Folio"))
  expect chosen_by_hand(tab) == ["Winter Kitchen"] and total_spaces(tab) == "48"
  expect results_of(tab, "Winter Kitchen") == "Folio | 10 | 72 | 12 | Estimated"
  expect results_of(tab, "Otto Counts the Stars") == "Wide | 53 | 60 | 5 | Estimated"
}
