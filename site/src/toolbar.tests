import test_tabs { css, open_tab }
import ./driver {
  cell, enter, filter_by, names, offered, open_paperbacks, open_with, otter, results, search, shown,
  totals, type_text,
}
import ./fixtures { heron }
import ./title { Title }

with test_tabs

test "a new title is typed in from left to right, and packs once it's complete" {
  tab = open_with([otter])
  tab.click("Add a title")
  type_text(tab, "Wren\t130\t200\t388\t100\t")
  expect names(tab) == ["Otter", "Wren"] and tab.texts(css("h2")) == ["Wren"]
  expect tab.texts(css(".notice")) == ["To count its floor spaces, enter its print run."]
  enter(tab, 2, :run, "1513")
  expect results(tab, 2) == "Small | 12 | 126 | 2 | Estimated"
}

test "a search doesn't hide a new title, or change the totals" {
  tab = open_with([heron, otter])
  search(tab, "ott")
  expect names(tab) == ["Otter"] and tab.texts(css("h2")) == ["Otter"]
  expect totals(tab) == ["Titles 2", "Books 6,600", "Floor spaces 6"]
  tab.click("Add a title")
  tab.press("escape")
  expect names(tab) == ["Heron", "Otter", ""] and tab.texts(css("h2")) == ["Untitled"]
}

test "the selected titles are removed, in a sorted grid too, and Undo brings them back" {
  tab = open_with([heron, otter, Title { ..heron, name: "Auk" }])
  tab.click("Title")
  tab.click(cell(1, :pages))
  tab.press("shift+down")
  tab.click("Remove 2 titles")
  expect names(tab) == ["Otter"]
  tab.click("Remove title")
  expect tab.is_visible("Removed “Otter”.") and tab.is_disabled("Remove title")
  expect totals(tab) == ["Titles 0", "Books 0", "Floor spaces 0"]
  tab.click("Undo")
  tab.click("Undo")
  expect names(tab) == ["Auk", "Heron", "Otter"] and tab.is_disabled("Undo")
}

test "the keys undo and redo an edit, and a new edit ends the redoing" {
  tab = open_with([heron])
  enter(tab, 1, :run, "100")
  tab.press("ctrl+z")
  expect shown(tab, 1, :run) == "5,000"
  tab.press("ctrl+shift+z")
  expect shown(tab, 1, :run) == "100"
  tab.press("ctrl+z")
  enter(tab, 1, :pages, "100")
  expect tab.is_disabled("Redo")
}

test "two tabs share the plan, and neither can undo the other's work" {
  set_time_limit(120s)
  first = open_with([heron, otter])
  second = open_tab("/")
  enter(first, 1, :run, "100")
  second.double_click(cell(2, :run))
  second.type(css(".titles input"), "200")
  enter(first, 2, :pages, "300")
  second.press("enter")
  for tab in [first, second] {
    expect [shown(tab, 1, :run), shown(tab, 2, :run), shown(tab, 2, :pages)]
      == ["100", "200", "300"]
  }

  expect first.is_disabled("Undo")
}

test "the export has every title and its results, whatever is searched for" {
  tab = open_with([heron, Title { ..otter, height: 900 }])
  search(tab, "ott")
  tab.click("Export")
  expect tab.downloads()[0].text().lines()[1..] == [
    "Heron,130,200,388,100,5000,Paperback,56,,,20.0,299,Small,12,4.1,Two blocks,18,7,126,1130,540.1,3,38,8,4,Estimated,,,,",
    "Otter,190,900,388,120,1600,Paperback,68,,,23.9,2359,,,,,,,,,,,,,,Doesn't fit,,,,",
  ]
}

test "the status filter finds the titles whose packing changed" {
  tab = open_with([otter, Title { ..heron, measured_mm: 25.0 }])
  tab.click(css(".finders button", showing: "Status"))
  tab.click("Packing changed")
  expect names(tab) == ["Heron"]
}

test "a title that its measurement leaves with no packing is found by both filters" {
  tab = open_paperbacks()
  enter(tab, 1, :thickness, "300")
  expect shown(tab, 1, :status) == "Doesn't fit"
  expect totals(tab)[..2] == ["Not counted 1", "Packing changed 1"]
  filter_by(tab, each("Packing changed", "Doesn't fit"))
  expect names(tab) == ["The Salt Road"]
}

test "a marked title is counted, found by the filter and exported as one" {
  set_time_limit(120s)
  tab = open_paperbacks()
  enter(tab, 1, :pages, "344")
  tab.reload()
  expect totals(tab) == ["Measure again 1", "Titles 2", "Books 37,000", "Floor spaces 18"]
  filter_by(tab, "Measure again")
  expect names(tab) == ["The Salt Road"] and offered(tab, "Measured") == 1
  tab.click("Export")
  expect driver.exported(tab, "Measure again") == ["Yes", ""]
}

test "the filter finds marked titles of every status, and a double click accepts only one" {
  set_time_limit(120s)
  marked = Title { ..heron, gsm: 57, measured_grams: 300, weight_of: heron.makeup() }
  tab = open_with([
    Title { ..marked, name: "Auk" },
    Title { ..marked, name: "Kite", run: none },
    otter,
    Title { ..marked, name: "Tern", measured_mm: 25.0 },
    Title { ..marked, name: "Wren", measured_mm: 300.0 },
  ])
  filter_by(tab, "Measure again")
  expect names(tab) == ["Auk", "Kite", "Tern", "Wren"] and totals(tab).has("Measure again 4")
  expect shown(tab, 4, :status) == "Doesn't fit Measure again"
  tab.double_click("Still right")
  expect names(tab) == ["Kite", "Tern", "Wren"] and totals(tab).has("Measure again 3")
}

test "a double click removes only the titles that were picked" {
  tab = open_with([heron, otter, Title { ..heron, name: "Auk" }, Title { ..heron, name: "Wren" }])
  (label, left) = each(("Remove title", "Otter Auk Wren"), ("Remove 2 titles", "Auk Wren"))
  tab.click(cell(1, :pages))
  if label != "Remove title" { tab.press("shift+down") }
  tab.double_click(label)
  expect names(tab).join(" ") == left
}

test "the export is called packing-plan.csv, and starts with a byte order mark" {
  tab = open_tab("/")
  tab.click("Export")
  expect tab.downloads().map(file => file.name) == ["packing-plan.csv"]
  expect tab.downloads()[0].body[..3] == [0xef, 0xbb, 0xbf]
}
