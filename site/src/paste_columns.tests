// The paste dialog's columns: which are left out and named, and what becomes of those that are set.
import test_tabs { BrowserTab, css, open_tab }
import ./driver { cell, change_list, list_box, names, open_with, results, shown, total_spaces }
import ./fixtures { heron }

with test_tabs

// Their rows among a first visit's samples.
const field_guide = 2
const night_ferry = 3
const letters = 6

fn offer(list: Str) -> BrowserTab {
  tab = open_tab("/")
  tab.click("Paste titles")
  tab.paste(list_box, list)
  tab
}

// The headings that the dialog's notice names, in their quotes.
fn left_out(tab: BrowserTab) -> Text {
  tab.texts(css("dialog .notice.change")).join("").cut_text(" will be left out.").0
}

test "a spine that's headed as an estimate is named, and the measured one stays" {
  set_time_limit(120s)
  heading = each("Spine (approx)", "Planned spine", "Estimated spine")
  tab = offer("Title,{heading}\nA Field Guide to Weather,22.6")
  expect left_out(tab) == "“{heading}”"
  tab.click("Update 1 title")
  expect names(tab).size == 7 and shown(tab, field_guide, :thickness) == "24.5"
  expect results(tab, field_guide) == "Royal | 16 | 70 | 5 | Packing changed"
}

test "an estimate's column is a measurement once it's chosen" {
  set_time_limit(120s)
  heading = each("Spine (approx)", "Estimated spine")
  tab = offer("Title,{heading}\nA Field Guide to Weather,22.6")
  tab.type("Column 2", "Thickness mm")
  expect left_out(tab) == ""
  tab.click("Update 1 title")
  expect shown(tab, field_guide, :thickness) == "22.6"
  expect results(tab, field_guide) == "Royal | 18 | 70 | 4 | Measured"
}

test "an approximate weight is left out, and a planned print run is taken" {
  tab = offer("Title,Approx weight,Planned print run\nLetters from the Delta,300,5000")
  expect left_out(tab) == "“Approx weight”"
  tab.click("Update 1 title")
  expect [shown(tab, letters, :weight), shown(tab, letters, :run), shown(tab, letters, :spaces)]
    == ["335", "5,000", "3"]
}

test "a list of estimates that's pasted on the Title column goes to the dialog" {
  set_time_limit(120s)
  heading = each("Spine (approx)", "Estimated spine")
  tab = open_tab("/")
  before = names(tab)
  tab.click(cell(1, :name))
  tab.paste(css(":focus"), "Title,{heading}\nA Field Guide to Weather,22.6")
  expect names(tab) == before and left_out(tab) == "“{heading}”"
}

test "a correction that heads a column as an estimate leaves it out, until it's chosen" {
  tab = offer("Title,Spine,Reprint\nA Field Guide to Weather,24.5,4500")
  tab.type("Column 3", "Print run")
  change_list(tab, "Title,Spine (approx),Reprint\nA Field Guide to Weather,22.6,4500")
  expect left_out(tab) == "“Spine (approx)”" and tab.value("Column 3") == "Print run"
  tab.type("Column 2", "Thickness mm")
  change_list(tab, "Title,Spine (approx),Reprint\nA Field Guide to Weather,22.7,4500")
  expect tab.value("Column 2") == "Thickness mm"

  // The choice was of that estimate, and not of another in its place.
  change_list(tab, "Title,Approx weight,Reprint\nA Field Guide to Weather,600,4500")
  expect left_out(tab) == "“Approx weight”"
}

test "every column that's left out is named, until it's chosen" {
  tab = offer("Title,Author,Pages,Estimated print run\nNight Ferry,Anon,416,60000")
  expect left_out(tab) == "“Author” and “Estimated print run”"
  tab.type("Column 4", "Print run")
  expect left_out(tab) == "“Author”"
  tab.click("Update 1 title")
  expect (shown(tab, night_ferry, :run), shown(tab, night_ferry, :spaces)) == ("60,000", "26")
}

test "the page's own export has no column named, and changes nothing" {
  tab = open_tab("/")
  tab.click("Export")
  tab.click("Paste titles")
  tab.paste(list_box, tab.downloads()[0].text())
  expect tab.count(css("dialog .notice")) == 0
  tab.click("Update 7 titles")
  expect total_spaces(tab) == "46" and tab.is_disabled("Undo")
}

test "of two columns for one field, the one that isn't used is named" {
  tab = offer(
    "Title,Size,Pages,Paper stock,Paper thickness,Print run\nWren,129x198,400,80,110,20000"
  )
  expect left_out(tab) == "“Paper thickness”"
  tab.type("Column 5", "Paper µm")
  expect left_out(tab) == "“Paper stock”"
  tab.click("Add 1 title")
  expect shown(tab, 8, :paper) == "110" and results(tab, 8) == "Small | 16 | 90 | 14 | Estimated"
}

test "a column that may be wanted, but isn't known, is named until it's set" {
  tab = open_with([heron])
  tab.paste(css("h1"), "Title,Author,UK print run\nHeron,Ann,900")
  expect tab.texts(css("dialog .notice"))
    == ["“Author” and “UK print run” will be left out. To use a column, choose what it holds."]
  tab.type("Column 3", "Print run")
  expect tab.texts(css("dialog .notice"))
    == ["“Author” will be left out. To use a column, choose what it holds."]
  tab.click("Update 1 title")
  expect shown(tab, 1, :run) == "900"
}

test "correcting a cell of the first row keeps the columns that were set" {
  tab = open_with([])
  tab.paste(css("h1"), "Wren\t130\t200\t388\t1500\t100")
  tab.type("Column 5", "Print run")
  tab.type("Column 6", "Paper µm")
  change_list(tab, "Wren\t130\t200\t390\t1500\t100")
  tab.click("Add 1 title")
  expect [shown(tab, 1, :paper), shown(tab, 1, :run)] == ["100", "1,500"]
}

test "columns that were set outlast any one correction, and only another list gets new guesses" {
  set_time_limit(120s)
  tab = open_with([])
  var cells: List<Text> = ["Wren", "130", "200", "388"]
  tab.paste(css("h1"), cells.join(","))
  tab.type("Column 4", "Print run")
  for at in 0..cells.size {
    cells[at] += "1"
    change_list(tab, cells.join(","))
    expect tab.value("Column 4") == "Print run"
  }

  change_list(tab, "{cells.join(",")}\nAuk,130,200,388,100")
  expect (tab.value("Column 4"), tab.value("Column 5")) == ("Print run", "Leave out")
  change_list(tab, "Tern,140,210,388,100")
  expect (tab.value("Column 4"), tab.value("Column 5")) == ("Pages", "Paper µm")
}

test "guesses that haven't been changed follow the rows that are added under the headings" {
  tab = open_with([])
  tab.paste(css("h1"), "Title,Format,Thickness")
  change_list(tab, "Title,Format,Thickness\nWren,130x200,100")
  expect (tab.value("Column 2"), tab.value("Column 3")) == ("Width × height", "Paper µm")
}
