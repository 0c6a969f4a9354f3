import test_tabs { css, open_tab }

with test_tabs

test "a first visit shows sample titles, one of which a measurement has repacked" {
  tab = open_tab("/")
  expect tab.count(css(".titles tbody tr[aria-rowindex]")) == 7
  expect tab.count(css(".titles .is-repacked")) == 1
}
