import test_tabs { css }
import ./driver { enter, open_with, otter, results }
import ./fixtures { heron }

with test_tabs

test "every carton and pattern is listed with what it would give" {
  tab = open_with([heron])
  expect tab.texts(css(".cartons button")) == ["Box 30 1,500", "Small 12 1,512"]
  expect tab.texts(css(".patterns button"))
    == ["Lengthwise 16 × 7", "Crosswise 15 × 7", "Two blocks 18 × 7", "Pinwheel 18 × 7"]
  expect tab.texts(css("[aria-pressed=true]")) == ["Small 12 1,512", "Two blocks 18 × 7"]
  expect tab.count(css(".patterns .carton")) == 16 + 15 + 18 + 18
  enter(tab, 1, :height, "280")
  expect tab.texts(css(".cartons .refused")) == ["Small The cover is too large"]
}

test "a carton and a pattern can be chosen, for one title, and given up again" {
  tab = open_with([heron, heron])
  tab.click(css(".cartons button", showing: "Box"))
  expect results(tab, 1) == "Box | 30 | 50 | 4 | Estimated"
  tab.click(css(".patterns button", showing: "Crosswise"))
  tab.reload()
  expect tab.texts(css("[aria-pressed=true]")) == ["Box 30 1,200", "Crosswise 8 × 5"]
  expect results(tab, 1) == "Box | 30 | 40 | 5 | Estimated"
  expect results(tab, 2) == "Small | 12 | 126 | 4 | Estimated"
    and tab.count(css(".titles .pin")) == 1
  tab.click("Use the best packing")
  expect results(tab, 1) == results(tab, 2) and tab.count(css(".titles .pin")) == 0
}

test "a chosen carton gives way when the book outgrows it" {
  tab = open_with([otter])
  tab.click(css(".cartons button", showing: "Small"))
  expect results(tab, 1) == "Small | 5 | 126 | 3 | Estimated"
  enter(tab, 1, :height, "261")
  expect results(tab, 1) == "Box | 16 | 50 | 2 | Choice overruled"
  expect tab.texts(css(".notice"))
    == ["The packing that you chose no longer works, so this takes its place."]
}
