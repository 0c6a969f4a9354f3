import test_tabs { css, open_tab }
import ./driver { cell, enter, open_with, otter, results, shown, totals }
import ./fixtures { heron }
import ./proposal { Choice }
import ./title { Title }

with test_tabs

test "each row shows its estimates and its packing, and the totals add them up" {
  tab = open_with([heron, otter])
  expect (shown(tab, 1, :thickness), shown(tab, 1, :weight)) == ("≈20.0", "≈299")
  expect results(tab, 1) == "Small | 12 | 126 | 4 | Estimated"
  expect (shown(tab, 2, :thickness), shown(tab, 2, :weight)) == ("≈23.9", "≈656")
  expect results(tab, 2) == "Box | 16 | 50 | 2 | Estimated"
  expect totals(tab) == ["Titles 2", "Books 6,600", "Floor spaces 6"]
}

test "a new print run or page count changes the floor spaces, and lasts after a reload" {
  tab = open_with([heron, otter])
  enter(tab, 2, :run, "1601")
  expect results(tab, 2) == "Box | 16 | 50 | 3 | Estimated"

  // 244 leaves make it 25 mm thick.
  enter(tab, 1, :pages, "488")
  tab.reload()
  expect results(tab, 1) == "Box | 24 | 50 | 5 | Estimated"
  expect totals(tab) == ["Titles 2", "Books 6,601", "Floor spaces 8"]
}

test "a measurement replaces the estimate and flags the change, until it's cleared" {
  tab = open_with([heron])
  enter(tab, 1, :thickness, "25")
  expect shown(tab, 1, :thickness) == "25.0"
  expect results(tab, 1) == "Box | 24 | 50 | 5 | Packing changed"
  expect totals(tab)[0] == "Packing changed 1"
  enter(tab, 1, :pages, "100")
  expect results(tab, 1) == "Box | 24 | 50 | 5 | Packing changed Measure again"
  tab.click(cell(1, :thickness))
  tab.press("delete")
  expect shown(tab, 1, :thickness) == "≈5.6" and shown(tab, 1, :status) == "Estimated"
}

test "opening an estimate and leaving it doesn't make it a measurement" {
  tab = open_with([heron])
  tab.double_click(cell(1, :weight))
  tab.press("enter")
  expect shown(tab, 1, :weight) == "≈299" and shown(tab, 1, :status) == "Estimated"
}

test "a number in the wrong unit is refused, with the reason" {
  tab = open_with([heron])
  enter(tab, 1, :width, "13")
  expect tab.has_text(css("main"), "must be from 30 to 1,000 mm")
  tab.press("escape")
  expect shown(tab, 1, :width) == "130"
}

test "a title that's incomplete or too large is left out of the totals, which say so" {
  tab = open_with([heron, otter])
  enter(tab, 1, :run, "")
  enter(tab, 2, :height, "400")
  expect results(tab, 1) == "Small | 12 | 126 |  | Incomplete"
  expect shown(tab, 2, :status) == "Doesn't fit"
  expect totals(tab) == ["Not counted 2", "Titles 2", "Books 0", "Floor spaces 0"]
}

test "an edit in a sorted grid goes to the row that's shown there" {
  tab = open_with([heron, otter])
  tab.click("Floor spaces")
  enter(tab, 1, :run, "800")
  expect shown(tab, 1, :name) == "Otter" and shown(tab, 1, :spaces) == "1"
  expect shown(tab, 2, :spaces) == "4"
}

test "numbers can be typed and pasted as people write them" {
  tab = open_with([heron, otter])
  enter(tab, 1, :width, "5 in")
  tab.click(cell(1, :paper))
  tab.paste(css(":focus"), "0.09\t12,000\n80 µm\t900")
  expect [shown(tab, 1, :width), shown(tab, 1, :paper), shown(tab, 1, :run)]
    == ["127", "90", "12,000"]
  tab.click("Print run")
  expect [shown(tab, 1, :run), shown(tab, 1, :paper), shown(tab, 2, :run)]
    == ["900", "80", "12,000"]
}

test "a binding is picked from a list" {
  tab = open_with([heron])
  enter(tab, 1, :binding, "Hardback")
  expect shown(tab, 1, :binding) == "Hardback" and shown(tab, 1, :thickness) == "≈25.4"
}

test "the paper's weight is estimated from its thickness until it's given" {
  tab = open_with([otter])
  enter(tab, 1, :gsm, "")

  // 0.0475 m² of 194 × 96 + 600 g/m² is 913.1 g.
  expect (shown(tab, 1, :gsm), shown(tab, 1, :weight)) == ("≈96", "≈914")
}

test "a copy of an estimate is blank, so it can't be pasted as a measurement" {
  tab = open_with([heron])
  tab.click(cell(1, :gsm))
  tab.press("shift+right")
  tab.press("ctrl+c")
  expect tab.copied()?.trim() == "56"
}

test "a flag reaches the grid, the totals, the panel and the export, with a choice or no run" {
  thicker = Title { ..heron, measured_mm: 25.0 }
  tab = open_with([
    Title { ..thicker, choice: Choice { carton_id: 2 } },
    Title { ..thicker, run: none },
    Title { ..heron, measured_grams: 1300 },
    Title { ..heron, measured_mm: 201.0 },
    Title { ..heron, measured_mm: 19.0, choice: Choice { carton_id: 1 } },
  ])
  statuses = ["Packing changed", "Packing changed", "Packing changed", "Doesn't fit", "Measured"]
  for at, status in statuses {
    expect shown(tab, at + 1, :status) == status
    tab.click(cell(at + 1, :name))
    expect tab.is_visible("Measuring changed the packing.") == (status != "Measured")
  }

  expect totals(tab)[..2] == ["Not counted 2", "Packing changed 4"]
  tab.click("Export")
  expect driver.exported(tab, "Status") == statuses.map(it => Text(it))
}

test "a number that's outside its field's range is refused, with that range" {
  set_time_limit(120s)
  tab = open_tab("/")
  for (heading, text, reason) in [
    (driver.Heading.pages, "10001", "must be a whole number from 1 to 10,000"),
    (:paper, "19 µm", "must be one leaf's thickness, from 20 to 3,000 µm"),
    (:run, "2.5", "must be a whole number from 0 to 100,000,000"),
    (:gsm, "9 g/m²", "must be from 10 to 3,000 g/m²"),
    (:thickness, "0", "must be from 0.1 to 1,000 mm"),
    (:weight, "9", "must be from 10 to 100,000 g"),
  ] {
    enter(tab, driver.row_of(tab, "The Salt Road"), heading, text)
    expect tab.has_text(css(".sheet"), reason)
    tab.press("escape")
    expect driver.total_spaces(tab) == "46" and tab.is_disabled("Undo")
  }
}
