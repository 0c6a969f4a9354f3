import test_tabs { css, open_tab }

with test_tabs

test "the help gives the covers' thickness and weight" {
  tab = open_tab("/")
  tab.click("How it's worked out")
  expect tab.has_text(css(".help"), "0.6 mm for a paperback's cover or 6 mm for a hardback's")
  expect tab.has_text(css(".help"), "plus 600 or 3,600 g/m² for the covers")
}
