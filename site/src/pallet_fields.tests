import test_tabs { BrowserTab, css, open_tab }
import ./driver { saved_plan, total_spaces, type_text }

with test_tabs

const height_limit = "Height limit (mm)"

fn open_dialog() -> BrowserTab {
  tab = open_tab("/")
  tab.click("Cartons and pallet")
  tab
}

fn type_over(tab: BrowserTab, label: Str, text: Str) {
  tab.press_in(label, "ctrl+a")
  type_text(tab, text)
}

test "Ctrl+Z in a pallet's field takes its entry back in the plan too" {
  tab = open_dialog()
  type_over(tab, height_limit, "1800")
  tab.press("enter")
  expect total_spaces(tab) == "38"
  tab.press("ctrl+z")
  expect tab.value(height_limit) == "1400" and total_spaces(tab) == "46"
  tab.press("escape")
  tab.reload()
  expect total_spaces(tab) == "46" and tab.is_visible("1,230 of 1,400 mm")
}
