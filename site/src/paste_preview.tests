import test_tabs { css, open_tab }
import ./driver { results, row_of, saved_plan, total_spaces }
import ./sample

with test_tabs

test "every cell that can't be used is counted, the first four are named, and the rest go in" {
  tab = open_tab("/")
  tab.paste(
    css("h1"),
    "Title,Width,Height,Pages,Print run,Binding,GSM\nNight Ferry,tbc,tbc,384,tbc,spiral,tbc",
  )
  expect tab.texts(css("dialog .notice > *")) == [
    "5 cells can't be used, and will be left out.",
    "Night Ferry, Width mm: “tbc”",
    "Night Ferry, Height mm: “tbc”",
    "Night Ferry, Print run: “tbc”",
    "Night Ferry, Binding: “spiral”",
    "…",
  ]
  tab.click("Update 1 title")
  night_ferry = row_of(tab, "Night Ferry")
  var expected = sample.first_plan().titles
  expected[night_ferry - 1].pages = 384
  expect saved_plan(tab).titles == expected
  expect results(tab, night_ferry) == "Royal | 36 | 70 | 10 | Estimated"
  expect total_spaces(tab) == "45"
}
