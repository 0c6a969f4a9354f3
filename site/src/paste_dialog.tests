import test_tabs { css }
import ./driver {
  cell, change_list, enter, list_box, open_paperbacks, open_with, otter, results, shown, totals,
}
import ./fixtures { heron, schedule }
import ./title { Title }

with test_tabs

test "a pasted schedule is previewed, and then adds and updates titles as one step" {
  tab = open_with([otter])
  tab.click("Paste titles")
  expect tab.is_disabled("Add 0 titles")
  tab.paste(list_box, schedule)
  expect tab.texts(css(".preview tbody tr[aria-rowindex]")) == [
    "New Wren 130 200 388 100 1513 Paperback 2",
    "Update Otter 190 250 388 120 2401 Paperback 68 4",
  ]
  expect shown(tab, 1, :run) == "1,600"
  tab.click("Add 1 and update 1")
  expect tab.is_visible("1 title added, 1 updated.") and tab.texts(css("h2")) == ["Wren"]
  expect results(tab, 2) == "Small | 12 | 126 | 2 | Estimated"
  expect totals(tab) == ["Titles 2", "Books 3,914", "Floor spaces 6"]
  tab.click("Undo")
  expect totals(tab) == ["Titles 1", "Books 1,600", "Floor spaces 2"]
}

test "pasting the same list twice doesn't double it, and a measurement outlasts it" {
  tab = open_with([])
  tab.paste(css("h1"), schedule)
  tab.click("Add 2 titles")
  enter(tab, 1, :thickness, "25")
  tab.paste(css("h1"), schedule)
  tab.click("Update 2 titles")
  expect shown(tab, 1, :thickness) == "25.0" and totals(tab).has("Titles 2")
}

test "a cell that can't be used is named, and a column that was guessed wrong can be set" {
  tab = open_with([heron])
  tab.paste(css("h1"), "Wren\t130\t200\t388\t15000\t100")
  expect tab.texts(css("dialog .notice span")) == ["Wren, Paper µm: “15000”"]
  tab.type("Column 5", "Print run")
  expect tab.value("Column 6") == "Leave out" and tab.count(css("dialog .notice")) == 0
  tab.type("Column 6", "Paper µm")
  tab.press_in(list_box, "ctrl+end")
  tab.press("enter")
  tab.press("x")
  expect tab.value("Column 5") == "Print run" and tab.is_visible("Add 2 titles")
  tab.press("backspace")
  tab.click("Remove the titles that are there now")
  tab.click("Add 1 title")
  expect totals(tab) == ["Titles 1", "Books 15,000", "Floor spaces 10"]
}

test "headings that aren't known can be marked, and a dialog that's left starts afresh" {
  tab = open_with([heron])
  tab.paste(css("h1"), "Titel\tBreite\tHöhe\nZaunkönig\t130\t200")
  expect tab.is_visible("Add 2 titles")
  tab.click("The first row has headings")
  expect tab.is_visible("Add 1 title")
  tab.click("Remove the titles that are there now")
  tab.press("escape")
  tab.click("Paste titles")
  expect tab.value(list_box) == "" and not tab.is_checked("Remove the titles that are there now")
}

test "a list that replaces the titles is previewed without their measurements" {
  tab = open_with([Title { ..heron, measured_mm: 25.0 }])
  tab.paste(css("h1"), "Title,Size,Pages,Paper,Run\nHeron,130x200,388,100,5000")
  preview = css(".preview tbody tr[aria-rowindex]")
  expect tab.texts(preview) == ["Update Heron 130 200 388 100 5000 Paperback 56 25.0 5"]
  tab.click("Remove the titles that are there now")
  expect tab.texts(preview) == ["New Heron 130 200 388 100 5000 Paperback 4"]
  tab.click("Add 1 title")
  expect results(tab, 1) == "Small | 12 | 126 | 4 | Estimated" and totals(tab)[0] == "Titles 1"
}

test "changes to measured books only mark their titles, and a list can then be added" {
  set_time_limit(120s)
  tab = open_with([heron, otter].map(it => Title { ..it, measured_mm: 22.0 }))
  for (row, pages) in [(1, "400"), (1, "410"), (2, "420"), (1, "430")] {
    enter(tab, row, :pages, pages)
  }

  tab.paste(css("h1"), List.filled_by(20, i => "Title {i}\t130\t200").join("\n"))
  tab.click("Add 20 titles")
  expect tab.count(css(".toast[data-kind=warning]")) == 0 and tab.count(css(".mark")) == 2
}

test "a row of CSV that has more cells than its headings is pointed out" {
  tab = open_with([])
  tab.paste(css("h1"), "Title,Pages,Run\nAuk,320,900\nWren,320,12,000")
  expect tab.texts(css("dialog .notice")) == [
    "1 row has more cells than the headings, and will be left out, starting with “Wren”. In CSV, a name or a number that has a comma needs quotes.",
  ]
  change_list(tab, "Title,Pages,Run\nAuk,320,900\nWren,320,\"12,000\"")
  expect tab.count(css("dialog .notice")) == 0
}

test "a print run of 12,000 that has no quotes isn't added as 12" {
  tab = open_paperbacks()
  tab.click("Paste titles")
  tab.paste(
    list_box,
    "Title,Width,Height,Pages,Paper µm,Print run\nWren,129,198,352,110,12,000\nLark,129,198,352,110,\"12,000\"",
  )
  expect tab.texts(css(".preview tbody tr[aria-rowindex]"))
    == ["New Lark 129 198 352 110 12000 Paperback 7"]
  expect tab.texts(css("dialog .notice")) == [
    "1 row has more cells than the headings, and will be left out, starting with “Wren”. In CSV, a name or a number that has a comma needs quotes.",
  ]
  tab.click("Add 1 title")
  expect [shown(tab, 3, :name), shown(tab, 3, :run), shown(tab, 3, :spaces)]
    == ["Lark", "12,000", "7"]
  expect totals(tab) == ["Titles 3", "Books 49,000", "Floor spaces 25"]
}

test "rows that are left out are counted, and the first is named wherever its title stands" {
  tab = open_with([heron])
  tab.paste(css("h1"), "Run,Title\n12,000,Heron\n900,Auk,")
  expect tab.has_text(
    css("dialog .notice"),
    "2 rows have more cells than the headings, and will be left out, starting with “12, 000, Heron”.",
  )
  expect tab.is_disabled("Add 0 titles")
  change_list(tab, "Title\tRun\nHeron\t900\tlate")
  expect tab.has_text(css("dialog .notice"), "than the headings, starting with “Heron”.")
  tab.click("Update 1 title")
  expect shown(tab, 1, :run) == "900"
}
