import test_tabs { css, open_tab }
import ./driver { enter, open_with, results }
import ./fixtures { heron }

with test_tabs

test "a first visit shows sample titles, one of which a measurement has repacked" {
  tab = open_tab("/")
  expect tab.count(css(".titles tbody tr[aria-rowindex]")) == 7
  expect tab.count(css(".titles .is-repacked")) == 1
}

test "a wide screen also has columns for how each print run is split" {
  tab = open_with([heron])
  tab.resize(1600, 900)
  expect results(tab, 1) == "Small | 12 | 126 | 3 | 38 | 8 | 4 | Estimated"
  expect not tab.overflows_horizontally(css(".titles"))
  tab.resize(1280, 800)
  expect results(tab, 1) == "Small | 12 | 126 | 4 | Estimated"
  expect not tab.overflows_horizontally(css(".titles"))
}

test "the page fits a phone, where a cell can still be edited" {
  tab = open_with([heron])
  tab.resize(375, 700)
  expect not tab.overflows_horizontally(css("html"))
  enter(tab, 1, :pages, "488")
  expect tab.texts(css(".run-step h3")) == ["5 floor spaces"]
}
