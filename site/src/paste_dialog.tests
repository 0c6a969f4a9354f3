import test_tabs { BrowserTab, css }
import ./driver {
  cell, change_list, enter, list_box, open_paperbacks, open_with, otter, results, saved_plan, shown,
  totals,
}
import ./entry { Field }
import ./fixtures { heron }
import ./title { Title }

with test_tabs

const schedule =
  "Title\tSize (cm)\tExtent\tCaliper\tQty\nWren\t13 x 20\t388\t0.1\t1,513\nOtter\t\t\t\t2,401\n"

test "a pasted schedule is previewed, and then adds and updates titles as one step" {
  tab = open_with([otter])
  tab.click("Paste titles")
  expect tab.is_disabled("Add 0 titles")
  tab.paste(list_box, schedule)
  expect tab.texts(css(".preview tbody tr[aria-rowindex]")) == [
    "New Wren 130 200 388 100 1513 Paperback 2",
    "Update Otter 190 250 388 120 2401 Paperback 68 4",
  ]
  expect shown(tab, 1, :run) == "1,600"
  tab.click("Add 1 and update 1")
  expect tab.is_visible("1 title added, 1 updated.") and tab.texts(css("h2")) == ["Wren"]
  expect results(tab, 2) == "Small | 12 | 126 | 2 | Estimated"
  expect totals(tab) == ["Titles 2", "Books 3,914", "Floor spaces 6"]
  tab.click("Undo")
  expect totals(tab) == ["Titles 1", "Books 1,600", "Floor spaces 2"]
}

test "pasting the same list twice doesn't double it, and a measurement outlasts it" {
  tab = open_with([])
  tab.paste(css("h1"), schedule)
  tab.click("Add 2 titles")
  enter(tab, 1, :thickness, "25")
  tab.paste(css("h1"), schedule)
  tab.click("Update 2 titles")
  expect shown(tab, 1, :thickness) == "25.0" and totals(tab).has("Titles 2")
}

test "a list that the grid has no room for opens the dialog, and one that fits goes in" {
  tab = open_with([heron, otter])
  tab.click(cell(2, :width))
  tab.paste(css(":focus"), "130\t200\t96\n140\t210\t64")
  expect tab.value(list_box) == "130\t200\t96\n140\t210\t64"
  tab.click("Cancel")
  expect shown(tab, 2, :width) == "190"
  tab.click(cell(1, :width))
  tab.paste(css(":focus"), "130\t200\t96\n140\t210\t64")
  expect tab.count(css("dialog")) == 0 and shown(tab, 2, :width) == "140"
}

test "a list with headings that's pasted on the grid goes only to the dialog" {
  tab = open_with([heron, otter, heron, heron])
  tab.click(cell(1, :name))
  tab.paste(css(":focus"), schedule)
  expect shown(tab, 1, :name) == "Heron"
  tab.click("Add 1 and update 1")
  expect not tab.has_text(css(".sheet"), "Nothing was")
  tab.paste(css(":focus"), "1\n2")
  expect tab.has_text(css(".sheet"), "Nothing was")
}

test "a cell that can't be used is named, and a column that was guessed wrong can be set" {
  tab = open_with([heron])
  tab.paste(css("h1"), "Wren\t130\t200\t388\t15000\t100")
  expect tab.texts(css("dialog .notice span")) == ["Wren, Paper µm: “15000”"]
  tab.type("Column 5", "Print run")
  expect tab.value("Column 6") == "Leave out" and tab.count(css("dialog .notice")) == 0
  tab.type("Column 6", "Paper µm")
  tab.press_in(list_box, "ctrl+end")
  tab.press("enter")
  tab.press("x")
  expect tab.value("Column 5") == "Print run" and tab.is_visible("Add 2 titles")
  tab.press("backspace")
  tab.click("Remove the titles that are there now")
  tab.click("Add 1 title")
  expect totals(tab) == ["Titles 1", "Books 15,000", "Floor spaces 10"]
}

test "headings that aren't known can be marked, and a dialog that's left starts afresh" {
  tab = open_with([heron])
  tab.paste(css("h1"), "Titel\tBreite\tHöhe\nZaunkönig\t130\t200")
  expect tab.is_visible("Add 2 titles")
  tab.click("The first row has headings")
  expect tab.is_visible("Add 1 title")
  tab.click("Remove the titles that are there now")
  tab.press("escape")
  tab.click("Paste titles")
  expect tab.value(list_box) == "" and not tab.is_checked("Remove the titles that are there now")
}

test "a list that replaces the titles is previewed without their measurements" {
  tab = open_with([Title { ..heron, measured_mm: 25.0 }])
  tab.paste(css("h1"), "Title,Size,Pages,Paper,Run\nHeron,130x200,388,100,5000")
  preview = css(".preview tbody tr[aria-rowindex]")
  expect tab.texts(preview) == ["Update Heron 130 200 388 100 5000 Paperback 56 25.0 5"]
  tab.click("Remove the titles that are there now")
  expect tab.texts(preview) == ["New Heron 130 200 388 100 5000 Paperback 4"]
  tab.click("Add 1 title")
  expect results(tab, 1) == "Small | 12 | 126 | 4 | Estimated" and totals(tab)[0] == "Titles 1"
}

test "a column that may be wanted, but isn't known, is named until it's set" {
  tab = open_with([heron])
  tab.paste(css("h1"), "Title,Author,UK print run\nHeron,Ann,900")
  expect tab.texts(css("dialog .notice"))
    == ["“Author” and “UK print run” will be left out. To use a column, choose what it holds."]
  tab.type("Column 3", "Print run")
  expect tab.texts(css("dialog .notice"))
    == ["“Author” will be left out. To use a column, choose what it holds."]
  tab.click("Update 1 title")
  expect shown(tab, 1, :run) == "900"
}

test "a CSV list that's pasted on the grid doesn't rename its titles" {
  tab = open_with([heron, otter])
  tab.click(cell(1, :name))
  tab.paste(css(":focus"), "Title,Size,Pages,Paper,Run\nWren,130x200,388,100,5000")
  expect [shown(tab, 1, :name), shown(tab, 2, :name)] == ["Heron", "Otter"]
  tab.click("Add 1 title")
  expect totals(tab) == ["Titles 3", "Books 11,600", "Floor spaces 10"]
}

test "a list in any form goes from the grid to the dialog, and a name with commas goes in its cell" {
  set_time_limit(120s)
  tab = open_with([heron, otter])
  before = saved_plan(tab)
  tab.click(cell(1, :name))
  for list in [
    "Wren,130,200,388,100,5000",
    "\"Eats, Shoots\",130 x 200\nAuk,,",
    "Wren;130;200",
    "Title,Print run\nOtter,100",
    "Title\tPrint run\nOtter\t100",
  ] {
    tab.paste(css(":focus"), list)
    expect saved_plan(tab) == before and tab.value(list_box) == list
    tab.click("Cancel")
  }

  tab.paste(css(":focus"), "Red, White, and Blue\n1, 2, 3 to the Zoo")
  expect saved_plan(tab).titles.map(it => it.name) == ["Red, White, and Blue", "1, 2, 3 to the Zoo"]
  tab.click(cell(1, :run))
  tab.paste(css(":focus"), "1,250,500")
  expect shown(tab, 1, :run) == "1,250,500" and tab.count(css("dialog")) == 0
}

test "a whole row that's entered as a name is refused" {
  tab = open_with([heron])
  enter(tab, 1, :name, "Wren\t130\t200\t388")
  expect tab.has_text(css(".sheet"), "Use “Paste titles”")
  expect saved_plan(tab).titles == [heron]
}

test "changes to measured books only mark their titles, and a list can then be added" {
  set_time_limit(120s)
  tab = open_with([heron, otter].map(it => Title { ..it, measured_mm: 22.0 }))
  for (row, pages) in [(1, "400"), (1, "410"), (2, "420"), (1, "430")] {
    enter(tab, row, :pages, pages)
  }

  tab.paste(css("h1"), List.filled_by(20, i => "Title {i}\t130\t200").join("\n"))
  tab.click("Add 20 titles")
  expect tab.count(css(".toast[data-kind=warning]")) == 0 and tab.count(css(".mark")) == 2
}

test "correcting a cell of the first row keeps the columns that were set" {
  tab = open_with([])
  tab.paste(css("h1"), "Wren\t130\t200\t388\t1500\t100")
  tab.type("Column 5", "Print run")
  tab.type("Column 6", "Paper µm")
  change_list(tab, "Wren\t130\t200\t390\t1500\t100")
  tab.click("Add 1 title")
  expect [shown(tab, 1, :paper), shown(tab, 1, :run)] == ["100", "1,500"]
}

test "columns that were set outlast any one correction, and only another list gets new guesses" {
  set_time_limit(120s)
  tab = open_with([])
  var cells: List<Text> = ["Wren", "130", "200", "388"]
  tab.paste(css("h1"), cells.join(","))
  tab.type("Column 4", "Print run")
  for at in 0..cells.size {
    cells[at] += "1"
    change_list(tab, cells.join(","))
    expect tab.value("Column 4") == "Print run"
  }

  change_list(tab, "{cells.join(",")}\nAuk,130,200,388,100")
  expect (tab.value("Column 4"), tab.value("Column 5")) == ("Print run", "Leave out")
  change_list(tab, "Tern,140,210,388,100")
  expect (tab.value("Column 4"), tab.value("Column 5")) == ("Pages", "Paper µm")
}

test "guesses that haven't been changed follow the rows that are added under the headings" {
  tab = open_with([])
  tab.paste(css("h1"), "Title,Format,Thickness")
  change_list(tab, "Title,Format,Thickness\nWren,130x200,100")
  expect (tab.value("Column 2"), tab.value("Column 3")) == ("Width × height", "Paper µm")
}

test "a row of CSV that has more cells than its headings is pointed out" {
  tab = open_with([])
  tab.paste(css("h1"), "Title,Pages,Run\nAuk,320,900\nWren,320,12,000")
  expect tab.texts(css("dialog .notice")) == [
    "1 row has more cells than the headings, and will be left out, starting with “Wren”. In CSV, a name or a number that has a comma needs quotes.",
  ]
  change_list(tab, "Title,Pages,Run\nAuk,320,900\nWren,320,\"12,000\"")
  expect tab.count(css("dialog .notice")) == 0
}

test "a re-sorted list that's pasted on the Title column leaves each measurement with its book" {
  tab = open_paperbacks()
  before = saved_plan(tab)
  tab.click(cell(1, :name))
  tab.paste(
    css(":focus"),
    "Night Ferry\t111\t178\t416\t90\t25000\nThe Salt Road\t129\t198\t352\t110\t12000",
  )
  expect [shown(tab, 1, :name), shown(tab, 1, :thickness)] == ["The Salt Road", "20.0"]
  expect tab.is_visible("Update 2 titles")
  tab.click(each("Cancel", "Update 2 titles"))
  expect results(tab, 1) == "Small | 20 | 90 | 7 | Measured"
  expect results(tab, 2) == "Royal | 33 | 70 | 11 | Estimated"
  expect saved_plan(tab) == before
}

test "rows of any width that start in the Title column go to the dialog, and change nothing" {
  set_time_limit(120s)
  tab = open_with([Title { ..heron, measured_mm: 25.0 }, Title { ..otter, measured_grams: 700 }])
  before = saved_plan(tab)
  way = each("a cell", "a block", "an open editor")
  cells = Field.all.map(field => field.text_in(otter))
  var lists = List.filled_by(cells.size - 1, more => cells[..more + 2].join("\t"))
  lists.extend(["Otter\t", "Otter\nHeron\t130\r\n", "\t190", "Otter,190,250"])
  for list in lists {
    match way {
      "a cell" => tab.click(cell(1, :name))
      "an open editor" => tab.double_click(cell(1, :name))
      else => {
        tab.click(cell(1, :name))
        tab.press("shift+right")
        tab.press("shift+down")
      }
    }

    tab.paste(css(":focus"), list)
    expect saved_plan(tab) == before and tab.value(list_box) == list.replace("\r", "")
    tab.click("Cancel")
    expect saved_plan(tab) == before and tab.count(css(".titles input")) == 0
  }
}

test "one column of names, and a block that starts in any other column, go into their cells" {
  tab = open_with([heron, otter])
  tab.click(cell(1, :name))
  tab.paste(css(":focus"), "Auk\r\nTern\r\n")
  tab.click(cell(1, :width))
  tab.paste(css(":focus"), "120\t180\n140\t210")
  expect tab.count(css("dialog")) == 0
  expect saved_plan(tab).titles == [
    Title { ..heron, name: "Auk", width: 120, height: 180 },
    Title { ..otter, id: 2, name: "Tern", width: 140, height: 210 },
  ]
}

test "a print run of 12,000 that has no quotes isn't added as 12" {
  tab = open_paperbacks()
  tab.click("Paste titles")
  tab.paste(
    list_box,
    "Title,Width,Height,Pages,Paper µm,Print run\nWren,129,198,352,110,12,000\nLark,129,198,352,110,\"12,000\"",
  )
  expect tab.texts(css(".preview tbody tr[aria-rowindex]"))
    == ["New Lark 129 198 352 110 12000 Paperback 7"]
  expect tab.texts(css("dialog .notice")) == [
    "1 row has more cells than the headings, and will be left out, starting with “Wren”. In CSV, a name or a number that has a comma needs quotes.",
  ]
  tab.click("Add 1 title")
  expect [shown(tab, 3, :name), shown(tab, 3, :run), shown(tab, 3, :spaces)]
    == ["Lark", "12,000", "7"]
  expect totals(tab) == ["Titles 3", "Books 49,000", "Floor spaces 25"]
}

test "rows that are left out are counted, and the first is named wherever its title stands" {
  tab = open_with([heron])
  tab.paste(css("h1"), "Run,Title\n12,000,Heron\n900,Auk,")
  expect tab.has_text(
    css("dialog .notice"),
    "2 rows have more cells than the headings, and will be left out, starting with “12, 000, Heron”.",
  )
  expect tab.is_disabled("Add 0 titles")
  change_list(tab, "Title\tRun\nHeron\t900\tlate")
  expect tab.has_text(css("dialog .notice"), "than the headings, starting with “Heron”.")
  tab.click("Update 1 title")
  expect shown(tab, 1, :run) == "900"
}
