// Whether a paste on the grid goes into its cells, or to the paste dialog.
import test_tabs { css }
import ./driver {
  cell, enter, list_box, open_paperbacks, open_with, otter, results, saved_plan, shown, totals,
}
import ./entry { Field }
import ./fixtures { heron, schedule }
import ./title { Title }

with test_tabs

test "a list that the grid has no room for opens the dialog, and one that fits goes in" {
  tab = open_with([heron, otter])
  tab.click(cell(2, :width))
  tab.paste(css(":focus"), "130\t200\t96\n140\t210\t64")
  expect tab.value(list_box) == "130\t200\t96\n140\t210\t64"
  tab.click("Cancel")
  expect shown(tab, 2, :width) == "190"
  tab.click(cell(1, :width))
  tab.paste(css(":focus"), "130\t200\t96\n140\t210\t64")
  expect tab.count(css("dialog")) == 0 and shown(tab, 2, :width) == "140"
}

test "a list with headings that's pasted on the grid goes only to the dialog" {
  tab = open_with([heron, otter, heron, heron])
  tab.click(cell(1, :name))
  tab.paste(css(":focus"), schedule)
  expect shown(tab, 1, :name) == "Heron"
  tab.click("Add 1 and update 1")
  expect not tab.has_text(css(".sheet"), "Nothing was")
  tab.paste(css(":focus"), "1\n2")
  expect tab.has_text(css(".sheet"), "Nothing was")
}

test "a CSV list that's pasted on the grid doesn't rename its titles" {
  tab = open_with([heron, otter])
  tab.click(cell(1, :name))
  tab.paste(css(":focus"), "Title,Size,Pages,Paper,Run\nWren,130x200,388,100,5000")
  expect [shown(tab, 1, :name), shown(tab, 2, :name)] == ["Heron", "Otter"]
  tab.click("Add 1 title")
  expect totals(tab) == ["Titles 3", "Books 11,600", "Floor spaces 10"]
}

test "a list in any form goes from the grid to the dialog, and a name with commas goes in its cell" {
  set_time_limit(120s)
  tab = open_with([heron, otter])
  before = saved_plan(tab)
  tab.click(cell(1, :name))
  for list in [
    "Wren,130,200,388,100,5000",
    "\"Eats, Shoots\",130 x 200\nAuk,,",
    "Wren;130;200",
    "Title,Print run\nOtter,100",
    "Title\tPrint run\nOtter\t100",
  ] {
    tab.paste(css(":focus"), list)
    expect saved_plan(tab) == before and tab.value(list_box) == list
    tab.click("Cancel")
  }

  tab.paste(css(":focus"), "Red, White, and Blue\n1, 2, 3 to the Zoo")
  expect saved_plan(tab).titles.map(it => it.name) == ["Red, White, and Blue", "1, 2, 3 to the Zoo"]
  tab.click(cell(1, :run))
  tab.paste(css(":focus"), "1,250,500")
  expect shown(tab, 1, :run) == "1,250,500" and tab.count(css("dialog")) == 0
}

test "a whole row that's entered as a name is refused" {
  tab = open_with([heron])
  enter(tab, 1, :name, "Wren\t130\t200\t388")
  expect tab.has_text(css(".sheet"), "Use “Paste titles”")
  expect saved_plan(tab).titles == [heron]
}

test "a re-sorted list that's pasted on the Title column leaves each measurement with its book" {
  tab = open_paperbacks()
  before = saved_plan(tab)
  tab.click(cell(1, :name))
  tab.paste(
    css(":focus"),
    "Night Ferry\t111\t178\t416\t90\t25000\nThe Salt Road\t129\t198\t352\t110\t12000",
  )
  expect [shown(tab, 1, :name), shown(tab, 1, :thickness)] == ["The Salt Road", "20.0"]
  expect tab.is_visible("Update 2 titles")
  tab.click(each("Cancel", "Update 2 titles"))
  expect results(tab, 1) == "Small | 20 | 90 | 7 | Measured"
  expect results(tab, 2) == "Royal | 33 | 70 | 11 | Estimated"
  expect saved_plan(tab) == before
}

test "rows of any width that start in the Title column go to the dialog, and change nothing" {
  set_time_limit(120s)
  tab = open_with([Title { ..heron, measured_mm: 25.0 }, Title { ..otter, measured_grams: 700 }])
  before = saved_plan(tab)
  way = each("a cell", "a block", "an open editor")
  cells = Field.all.map(field => field.text_in(otter))
  var lists = List.filled_by(cells.size - 1, more => cells[..more + 2].join("\t"))
  lists.extend(["Otter\t", "Otter\nHeron\t130\r\n", "\t190", "Otter,190,250"])
  for list in lists {
    match way {
      "a cell" => tab.click(cell(1, :name))
      "an open editor" => tab.double_click(cell(1, :name))
      else => {
        tab.click(cell(1, :name))
        tab.press("shift+right")
        tab.press("shift+down")
      }
    }

    tab.paste(css(":focus"), list)
    expect saved_plan(tab) == before and tab.value(list_box) == list.replace("\r", "")
    tab.click("Cancel")
    expect saved_plan(tab) == before and tab.count(css(".titles input")) == 0
  }
}

test "one column of names, and a block that starts in any other column, go into their cells" {
  tab = open_with([heron, otter])
  tab.click(cell(1, :name))
  tab.paste(css(":focus"), "Auk\r\nTern\r\n")
  tab.click(cell(1, :width))
  tab.paste(css(":focus"), "120\t180\n140\t210")
  expect tab.count(css("dialog")) == 0
  expect saved_plan(tab).titles == [
    Title { ..heron, name: "Auk", width: 120, height: 180 },
    Title { ..otter, id: 2, name: "Tern", width: 140, height: 210 },
  ]
}
