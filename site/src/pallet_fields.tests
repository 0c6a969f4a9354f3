import test_tabs { BrowserTab, css, open_tab }
import ./driver { open_with, otter, results, row_of, saved_plan, shown, total_spaces, type_text }
import ./sample
import ./fixtures

with test_tabs

const height_limit = "Height limit (mm)"

fn open_dialog() -> BrowserTab {
  tab = open_tab("/")
  tab.click("Cartons and pallet")
  tab
}

fn type_over(tab: BrowserTab, label: Str, text: Str) {
  tab.press_in(label, "ctrl+a")
  type_text(tab, text)
}

fn leave_field(tab: BrowserTab) { tab.click(css(".stocked td", text: "390")) }

test "a pallet's limits and size repack every title" {
  tab = open_with([otter])
  tab.click("Cartons and pallet")
  tab.type("Height limit (mm)", "1,249")
  tab.click("Euro")

  // Four layers of eight cartons of 16 books make 512.
  expect tab.texts(css("dialog footer p")) == ["The titles need 4 floor spaces."]
  expect tab.value("Width (mm)") == "800"
  tab.type("Weight limit (kg)", "300")
  tab.click("Done")

  // A carton weighs 10,996 g, so 275 kg allows 25 of them, which is 4 layers of 6.
  expect results(tab, 1) == "Box | 16 | 24 | 5 | Estimated"
}

test "each of the pallet's fields is saved as itself" {
  tab = open_with([])
  labels = [
    "Length (mm)", "Width (mm)", "Empty height (mm)", "Empty weight (kg)", "Height limit (mm)",
    "Weight limit (kg)",
  ]
  numbers = ["1100", "900", "120", "18", "1600", "750"]
  tab.click("Cartons and pallet")
  for i, label in labels { tab.type(label, numbers[i]) }
  tab.click("Done")
  expect saved_plan(tab).warehouse.pallet
    == Pallet { length: 1100, width: 900, deck: 120, empty_kg: 18, max_height: 1600, max_kg: 750 }
  tab.reload()
  tab.click("Cartons and pallet")
  expect labels.map(label => tab.value(label)).join(" ") == numbers.join(" ")
}

test "the titles on a pallet have to be a whole number from 1 to 8" {
  tab = open_with([otter])
  tab.click("Cartons and pallet")
  tab.type("Titles on a pallet", each("0", "9", "2.5"))
  leave_field(tab)
  expect tab.is_visible("Titles on a pallet must be a whole number from 1 to 8, so it stays at 1.")
  expect tab.value("Titles on a pallet") == "1"
    and saved_plan(tab).warehouse.pallet == fixtures.pallet
}

test "the titles on a pallet are saved, and follow Undo and Redo" {
  tab = open_with([otter])
  tab.click("Cartons and pallet")
  tab.type("Titles on a pallet", "8")
  tab.click("Done")
  expect saved_plan(tab).warehouse.pallet == Pallet { ..fixtures.pallet, max_titles: 8 }
  tab.click("Undo")
  expect saved_plan(tab).warehouse.pallet.max_titles == 1 and tab.is_disabled("Undo")
  tab.click("Redo")
  tab.reload()
  tab.click("Cartons and pallet")
  expect tab.value("Titles on a pallet") == "8"
}

test "a standard size shows as pressed, and another repacks the titles" {
  tab = open_dialog()
  pressed = css(".segmented [aria-pressed=true]")
  expect tab.texts(pressed) == ["UK"]
  tab.click("US")
  expect (tab.value("Length (mm)"), tab.value("Width (mm)")) == ("1219", "1016")
  expect tab.texts(pressed) == ["US"] and total_spaces(tab) == "46"
  atlas = row_of(tab, "Atlas of Lost Rivers")
  expect shown(tab, atlas, :carton) == "Folio"
  tab.click("Euro")
  expect total_spaces(tab) == "59"
  expect (shown(tab, atlas, :carton), shown(tab, atlas, :spaces)) == ("Wide", "8")
}

test "a height or a weight that's out of range is refused, with its range and what it stays at" {
  tab = open_dialog()
  for (label, text, range, kept) in [
    ("Empty height (mm)", "501", "0 to 500", "150"),
    ("Empty weight (kg)", "201", "0 to 200", "25"),
    (height_limit, "99", "100 to 4,000", "1,400"),
    ("Weight limit (kg)", "5001", "10 to 5,000", "1,000"),
  ] {
    tab.type(label, text)
    tab.press("enter")
    expect tab.is_visible("{label} must be a whole number from {range}, so it stays at {kept}.")
    expect tab.value(label) == kept.replace(",", "")
  }
}

test "a length that's out of range changes nothing" {
  tab = open_with([otter])
  tab.click("Cartons and pallet")
  tab.type("Length (mm)", "12")
  leave_field(tab)
  expect tab.is_visible(
    "Length (mm) must be a whole number from 300 to 3,000, so it stays at 1,200."
  )
  expect tab.value("Length (mm)") == "1200"
  tab.click("Done")
  expect results(tab, 1) == "Box | 16 | 50 | 2 | Estimated" and tab.is_disabled("Undo")
}

test "Ctrl+Z in a pallet's field takes its entry back in the plan too" {
  tab = open_dialog()
  type_over(tab, height_limit, "1800")
  tab.press("enter")
  expect total_spaces(tab) == "38"
  tab.press("ctrl+z")
  expect tab.value(height_limit) == "1400" and total_spaces(tab) == "46"
  tab.press("escape")
  tab.reload()
  expect total_spaces(tab) == "46" and tab.is_visible("1,230 of 1,400 mm")
}

// Every field shows the number that the saved plan has.
fn agree(tab: BrowserTab) -> Bool {
  saved = saved_plan(tab).warehouse.pallet
  Setting.all.all(setting => tab.value(setting.label) == "{setting.number_in(saved)}")
}

test "each field and the plan go back and forth together, however the dialog is left" {
  set_time_limit(120s)
  (ending, leaving) = each(("enter", "escape"), ("enter", "Done"), ("tab", "escape"))
  tab = open_dialog()
  var pallets = [sample.first_plan().warehouse.pallet].list()
  for at, text in ["1,100", "900", "120", "18", "1800", "750", "3"] {
    type_over(tab, Setting.all[at].label, text)
    tab.press(ending)
    pallets.push(saved_plan(tab).warehouse.pallet)
  }

  for earlier in reverse pallets[..pallets.size - 1] {
    tab.press_in(height_limit, "ctrl+z")
    expect saved_plan(tab).warehouse.pallet == earlier and agree(tab)
  }

  tab.press("ctrl+y")
  tab.press("ctrl+shift+z")
  tab.press("ctrl+z")
  if leaving == "Done" { tab.click("Done") } else { tab.press(leaving) }
  expect saved_plan(tab).warehouse.pallet == Pallet { ..pallets[0], length: 1100 }
}

test "the browser's own Undo never leaves a field with a limit that the plan hasn't" {
  set_time_limit(120s)
  tab = open_dialog()
  type_over(tab, height_limit, "1800")
  tab.press("enter")
  match each("more typing", "another field", "a carton") {
    "more typing" => tab.press("backspace")
    "another field" => type_over(tab, "Weight limit (kg)", "9")
    else => tab.double_click(css(".stocked td", text: "390"))
  }

  tab.press("ctrl+z")
  expect agree(tab) and saved_plan(tab).warehouse.pallet.max_height == 1800
  tab.press("ctrl+z")
  expect agree(tab)
}

test "Ctrl+Z in a pallet's field takes back the plan's last change, even one made in the grid" {
  tab = open_tab("/")
  night_ferry = row_of(tab, "Night Ferry")
  driver.enter(tab, night_ferry, :run, "60000")
  expect total_spaces(tab) == "61"
  tab.click("Cartons and pallet")
  tab.press_in(height_limit, "ctrl+z")
  expect shown(tab, night_ferry, :run) == "25,000" and total_spaces(tab) == "46"
}

test "Escape closes the dialog, and drops a limit that was typed without Enter" {
  tab = open_dialog()
  type_over(tab, height_limit, "1800")
  tab.press("escape")
  expect tab.count(css("dialog")) == 0 and total_spaces(tab) == "46"
}
