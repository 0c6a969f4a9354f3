import test_tabs { BrowserTab, css, open_tab }
import ./driver { saved_plan, total_spaces, type_text }
import ./sample

with test_tabs

const height_limit = "Height limit (mm)"

fn open_dialog() -> BrowserTab {
  tab = open_tab("/")
  tab.click("Cartons and pallet")
  tab
}

fn type_over(tab: BrowserTab, label: Str, text: Str) {
  tab.press_in(label, "ctrl+a")
  type_text(tab, text)
}

test "Ctrl+Z in a pallet's field takes its entry back in the plan too" {
  tab = open_dialog()
  type_over(tab, height_limit, "1800")
  tab.press("enter")
  expect total_spaces(tab) == "38"
  tab.press("ctrl+z")
  expect tab.value(height_limit) == "1400" and total_spaces(tab) == "46"
  tab.press("escape")
  tab.reload()
  expect total_spaces(tab) == "46" and tab.is_visible("1,230 of 1,400 mm")
}

// Every field shows the number that the saved plan has.
fn agree(tab: BrowserTab) -> Bool {
  saved = saved_plan(tab).warehouse.pallet
  Setting.all.all(setting => tab.value(setting.label) == "{setting.number_in(saved)}")
}

test "each field and the plan go back and forth together, however the dialog is left" {
  set_time_limit(120s)
  (ending, leaving) = each(("enter", "escape"), ("enter", "Done"), ("tab", "escape"))
  tab = open_dialog()
  var pallets = [sample.first_plan().warehouse.pallet].list()
  for at, text in ["1,100", "900", "120", "18", "1800", "750", "3"] {
    type_over(tab, Setting.all[at].label, text)
    tab.press(ending)
    pallets.push(saved_plan(tab).warehouse.pallet)
  }

  for earlier in reverse pallets[..pallets.size - 1] {
    tab.press_in(height_limit, "ctrl+z")
    expect saved_plan(tab).warehouse.pallet == earlier and agree(tab)
  }

  tab.press("ctrl+y")
  tab.press("ctrl+shift+z")
  tab.press("ctrl+z")
  if leaving == "Done" { tab.click("Done") } else { tab.press(leaving) }
  expect saved_plan(tab).warehouse.pallet == Pallet { ..pallets[0], length: 1100 }
}

test "the browser's own Undo never leaves a field with a limit that the plan hasn't" {
  set_time_limit(120s)
  tab = open_dialog()
  type_over(tab, height_limit, "1800")
  tab.press("enter")
  match each("more typing", "another field", "a carton") {
    "more typing" => tab.press("backspace")
    "another field" => type_over(tab, "Weight limit (kg)", "9")
    else => tab.double_click(css(".stocked td", text: "390"))
  }

  tab.press("ctrl+z")
  expect agree(tab) and saved_plan(tab).warehouse.pallet.max_height == 1800
  tab.press("ctrl+z")
  expect agree(tab)
}

test "a height or a weight that's out of range is refused, with its range and what it stays at" {
  tab = open_dialog()
  for (label, text, range, kept) in [
    ("Empty height (mm)", "501", "0 to 500", "150"),
    ("Empty weight (kg)", "201", "0 to 200", "25"),
    (height_limit, "99", "100 to 4,000", "1,400"),
    ("Weight limit (kg)", "5001", "10 to 5,000", "1,000"),
  ] {
    tab.type(label, text)
    tab.press("enter")
    expect tab.is_visible("{label} must be a whole number from {range}, so it stays at {kept}.")
    expect tab.value(label) == kept.replace(",", "")
  }
}

test "a standard size shows as pressed, and another repacks the titles" {
  tab = open_dialog()
  pressed = css(".segmented [aria-pressed=true]")
  expect tab.texts(pressed) == ["UK"]
  tab.click("US")
  expect (tab.value("Length (mm)"), tab.value("Width (mm)")) == ("1219", "1016")
  expect tab.texts(pressed) == ["US"] and total_spaces(tab) == "46"
  atlas = driver.row_of(tab, "Atlas of Lost Rivers")
  expect driver.shown(tab, atlas, :carton) == "Folio"
  tab.click("Euro")
  expect total_spaces(tab) == "59"
  expect (driver.shown(tab, atlas, :carton), driver.shown(tab, atlas, :spaces)) == ("Wide", "8")
}

test "Ctrl+Z in a pallet's field takes back the plan's last change, even one made in the grid" {
  tab = open_tab("/")
  night_ferry = driver.row_of(tab, "Night Ferry")
  driver.enter(tab, night_ferry, :run, "60000")
  expect total_spaces(tab) == "61"
  tab.click("Cartons and pallet")
  tab.press_in(height_limit, "ctrl+z")
  expect driver.shown(tab, night_ferry, :run) == "25,000" and total_spaces(tab) == "46"
}

test "Escape closes the dialog, and drops a limit that was typed without Enter" {
  tab = open_dialog()
  type_over(tab, height_limit, "1800")
  tab.press("escape")
  expect tab.count(css("dialog")) == 0 and total_spaces(tab) == "46"
}
