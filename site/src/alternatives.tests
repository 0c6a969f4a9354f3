import test_tabs { css }
import ./driver { enter, open_in, open_with, otter, results }
import ./fixtures { box, heron, pallet }
import ./title { Title }
import ./warehouse { Pallet, Warehouse }

with test_tabs

test "every carton and pattern is listed with what it would give" {
  tab = open_with([heron])
  expect tab.texts(css(".cartons button")) == ["Box 30 1,500", "Small 12 1,512"]
  expect tab.texts(css(".patterns button"))
    == ["Lengthwise 16 × 7", "Crosswise 15 × 7", "Two blocks 18 × 7", "Pinwheel 18 × 7"]
  expect tab.texts(css("[aria-pressed=true]")) == ["Small 12 1,512", "Two blocks 18 × 7"]
  expect tab.count(css(".patterns .carton")) == 16 + 15 + 18 + 18
  enter(tab, 1, :height, "280")
  expect tab.texts(css(".cartons .refused")) == ["Small The cover is too large"]
}

test "a carton and a pattern can be chosen, for one title, and given up again" {
  tab = open_with([heron, heron])
  tab.click(css(".cartons button", showing: "Box"))
  expect results(tab, 1) == "Box | 30 | 50 | 4 | Estimated"
  tab.click(css(".patterns button", showing: "Crosswise"))
  tab.reload()
  expect tab.texts(css("[aria-pressed=true]")) == ["Box 30 1,200", "Crosswise 8 × 5"]
  expect results(tab, 1) == "Box | 30 | 40 | 5 | Estimated"
  expect results(tab, 2) == "Small | 12 | 126 | 4 | Estimated"
    and tab.count(css(".titles .pin")) == 1
  tab.click("Use the best packing")
  expect results(tab, 1) == results(tab, 2) and tab.count(css(".titles .pin")) == 0
}

test "a chosen carton gives way when the book outgrows it" {
  tab = open_with([otter])
  tab.click(css(".cartons button", showing: "Small"))
  expect results(tab, 1) == "Small | 5 | 126 | 3 | Estimated"
  enter(tab, 1, :height, "261")
  expect results(tab, 1) == "Box | 16 | 50 | 2 | Choice overruled"
  expect tab.texts(css(".notice"))
    == ["The packing that you chose no longer works, so this takes its place."]
}

test "the other cartons and patterns are tried with the book as it was measured" {
  // At 25 mm the small box takes 8 books. At 1,400 g the box takes 10, and weighs 14.5 kg.
  tab = open_with([Title { ..heron, measured_mm: 25.0 }])
  expect tab.texts(css(".cartons button")) == ["Box 24 1,200", "Small 8 1,008"]
  enter(tab, 1, :weight, "1400")

  // The small box now weighs 11.7 kg, so the pallet may carry 83 of them.
  expect tab.texts(css(".cartons button")) == ["Box 10 500", "Small 8 640"]
  expect tab.texts(css(".patterns button"))
    == ["Lengthwise 16 × 5", "Crosswise 15 × 5", "Two blocks 18 × 4", "Pinwheel 18 × 4"]
}

test "a pattern that would break a limit or overhang can't be chosen, and says why" {
  // This pallet may carry 85 kg, which is seven boxes of otters.
  light = Warehouse { cartons: [box], pallet: Pallet { ..pallet, width: 800, max_kg: 110 } }
  tab = open_in(light, [otter])
  expect tab.texts(css(".patterns button"))
    == ["Lengthwise 6 × 1", "Two blocks 7 × 1", "Pinwheel 6 × 1"]
  expect tab.texts(css(".patterns .refused")) == ["Crosswise Too heavy"]
  tab.click("Cartons and pallet")
  tab.type("Width (mm)", "399")
  tab.click("Done")
  expect tab.texts(css(".patterns button")) == ["Lengthwise 3 × 2"]
  expect tab.texts(css(".patterns .refused"))
    == ["Crosswise No room", "Two blocks No room", "Pinwheel No room"]
}
