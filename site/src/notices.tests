// The mark "Measure again", in the row and in the panel.
import test_tabs { BrowserTab, css, open_tab }
import ./driver { cell, enter, open_paperbacks, results, shown }

with test_tabs

// What's said of the first title. Enter moves the cursor down, and the panel with it.
fn panel(tab: BrowserTab) -> List<Text> {
  tab.click(cell(1, :status))
  tab.texts(css(".old span"))
}

test "a new page count marks a title, through a reload, until it's put back" {
  tab = open_paperbacks()
  enter(tab, 1, :pages, "344")
  tab.reload()
  expect results(tab, 1) == "Small | 20 | 90 | 7 | Measured Measure again"
  expect panel(tab) == ["Since the thickness and weight were measured:", "Pages 352 → 344"]
  enter(tab, 1, :pages, "352")
  expect shown(tab, 1, :status) == "Measured" and panel(tab).is_empty()
  enter(tab, 1, :run, "9000")
  expect shown(tab, 1, :status) == "Measured"
}

test "a new thickness leaves the weight old until it's accepted, which can be undone" {
  tab = open_paperbacks()
  enter(tab, 1, :pages, "480")
  expect results(tab, 1) == "Small | 20 | 90 | 7 | Packing changed Measure again"
  enter(tab, 1, :thickness, "27.5")
  expect results(tab, 1) == "Small | 14 | 90 | 10 | Measured Measure again"
  expect panel(tab) == ["Since the weight was measured:", "Pages 352 → 480"]
  tab.click("Still right")
  expect [shown(tab, 1, :thickness), shown(tab, 1, :weight), shown(tab, 1, :status)]
    == ["27.5", "290", "Measured"]
  tab.press("ctrl+z")
  expect shown(tab, 1, :status) == "Measured Measure again"
  tab.click("Redo")
  tab.reload()
  expect shown(tab, 1, :status) == "Measured" and not tab.is_visible("Still right")
}

test "pasted with new pages, the same measurements are old and different ones aren't" {
  set_time_limit(120s)
  tab = open_paperbacks()
  (measurements, result) = each(
    ("20.0\t290", "Small | 20 | 90 | 7 | Packing changed Measure again"),
    ("27.5\t390", "Small | 14 | 90 | 10 | Measured"),
  )
  tab.paste(css("h1"), "Title\tThickness mm\tWeight g\tPages\nThe Salt Road\t{measurements}\t480")
  tab.click("Update 1 title")
  expect results(tab, 1) == result

  tab.click("Undo")
  tab.click(cell(1, :pages))
  tab.paste(css(":focus"), "480\t110\t12000\tPaperback\t60\t{measurements}")
  expect results(tab, 1) == result
}

test "a title that was measured with no pages takes its first page count as what was measured" {
  tab = open_paperbacks()
  tab.paste(css("h1"), "Title,Size,Print run,Spine,Weight\nWren,129x198,12000,20.0,290")
  tab.click("Add 1 title")
  for (pages, marks) in [("352", 0), ("", 0), ("368", 1)] {
    enter(tab, 3, :pages, pages)
    expect shown(tab, 3, :pages) == pages and tab.count(css(".mark")) == marks
  }
}

test "the panel has each measurement's own changes, and leaves out a blank" {
  tab = open_paperbacks()
  tab.click(cell(1, :width))
  tab.paste(css(":focus"), "130\t200\t1200\t100\t12000\tHardback\t70\t30")
  enter(tab, 1, :pages, "")
  enter(tab, 1, :gsm, "80")
  expect panel(tab) == [
    "Since the thickness was measured:", "Paper g/m² 70 → 80",
    "Since the weight was measured:", "Width mm 129 → 130", "Height mm 198 → 200",
    "Paper µm 110 → 100", "Binding Paperback → Hardback", "Paper g/m² 60 → 80",
  ]
}

test "two tabs keep track of one title's measurements between them" {
  set_time_limit(120s)
  first = open_paperbacks()
  second = open_tab("/")
  second.double_click(cell(1, :thickness))
  second.type(css(".titles input"), "27.5")
  enter(first, 1, :pages, "480")
  second.press("enter")
  expect panel(first) == ["Since the weight was measured:", "Pages 352 → 480"]
  first.click("Still right")
  expect results(second, 1) == "Small | 14 | 90 | 10 | Measured"
}
