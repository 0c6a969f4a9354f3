// What the page tests share: a plan with round numbers, and the steps that a person takes.
import json
import test_tabs { BrowserTab, css, open_blank_tab, wait }
import ./fixtures { heron, plan_with, sharing_stock, stock }
import ./plan { Plan }
import ./sample
import ./title { Title }
import ./warehouse { TitleLimit, Warehouse }

// Its 2 stacks of 8 in the box weigh 16 × 656 + 500 g, and 50 such cartons hold 800 books.
pub const otter = Title {
  ..heron,
  name: "Otter",
  width: 190,
  height: 250,
  microns: 120,
  gsm: 68,
  run: 1600,
}

pub fn open_with(titles: [Title]) -> BrowserTab { open_in(stock, titles) }

// The Salt Road, which has been measured, and Night Ferry. In the sample cartons they need 7 and 11
// floor spaces.
pub fn open_paperbacks() -> BrowserTab {
  first = sample.first_plan()
  salt_road = Title { ..first.titles[0], measured_mm: 20.0, measured_grams: 290 }
  open_in(first.warehouse, [salt_road, first.titles[2]])
}

// These titles in the sample cartons, with sharing allowed.
pub fn open_sharing(titles: [Title], max_titles: TitleLimit = 3) -> BrowserTab {
  open_in(sharing_stock(max_titles: max_titles), titles)
}

pub fn open_in(warehouse: Warehouse, titles: [Title]) -> BrowserTab {
  open_saved(json.encode(plan_with(titles, warehouse: warehouse)))
}

pub fn open_touched(titles: [Title]) -> BrowserTab {
  open_saved(json.encode(plan_with(titles)), is_touched: true)
}

// Opens the page in a browser that has this text saved as its plan.
pub fn open_saved(saved: Str, is_touched: Bool = false) -> BrowserTab {
  tab = open_blank_tab()
  if is_touched { tab.add_touch_screen() }
  tab.store(:local, "plan", saved)
  tab.visit("/")
  tab
}

pub fn saved_plan(tab: BrowserTab) -> Plan {
  json.try_decode<Plan>(tab.stored(:local, "plan") else "") else panic("the plan can't be read")
}

// The grid's columns, in order.
pub type Heading =
  | name
  | width
  | height
  | pages
  | paper
  | run
  | binding
  | gsm
  | thickness
  | weight
  | carton
  | per_carton
  | per_pallet
  | spaces
  | status

// Rows count from 1.
pub fn cell(row: Int, heading: Heading) -> Text {
  css(".titles tbody tr[aria-rowindex='{row + 1}'] > :nth-child({Int(heading) + 1})")
}

pub fn enter(tab: BrowserTab, row: Int, heading: Heading, text: Str) {
  tab.double_click(cell(row, heading))
  tab.type(css(".titles td :is(input, select), .titles th input"), text)
  tab.press("enter")
}

// Types wherever the focus is, a key at a time. A tab, a line break and → stand for their keys.
pub fn type_text(tab: BrowserTab, text: Str) {
  for letter in text.chars {
    match letter {
      '\t' => tab.press("tab")
      '\n' => tab.press("enter")
      '→' => tab.press("right")
      else => tab.press("{letter}")
    }
  }
}

// A click as a hand makes it, which lasts a while and slips by a pixel. The page may be redrawn
// under it.
pub fn click_by_hand(tab: BrowserTab, target: Str) {
  aim = tab.bounding_box(target)
  tab.point_at(target, 20.0, 10.0)
  tab.pointer_down()
  wait(100ms)
  page = tab.bounding_box(css(".app"))
  tab.point_at(css(".app"), aim.x - page.x + 21.0, aim.y - page.y + 10.0)
  tab.pointer_up()
}

pub const number_box = "Pack in cartons of"

// Enters a number of books per carton for the title on a row.
pub fn pack_in(tab: BrowserTab, row: Int, text: Str) {
  tab.click(cell(row, :name))
  tab.type(number_box, text)
  tab.press("enter")
}

pub fn shown(tab: BrowserTab, row: Int, heading: Heading) -> Text {
  tab.texts(cell(row, heading)).join("")
}

// The result columns of one row.
pub fn results(tab: BrowserTab, row: Int) -> Text {
  tab.texts(css(".titles tbody tr[aria-rowindex='{row + 1}'] > .result")).join(" | ")
}

// Each row's floor spaces, and its shared pallet if it has one.
pub fn spaces(tab: BrowserTab) -> Text {
  List
    .filled_by(names(tab).size, at => {
      cells = tab.texts(css(".titles tbody tr[aria-rowindex='{at + 2}'] > .result"))
      Text(cells[3..cells.size - 1].join(" ").trim())
    })
    .join(", ")
}

pub fn totals(tab: BrowserTab) -> List<Text> { tab.texts(css(".totals div")) }

pub fn floor_totals(tab: BrowserTab) -> Text {
  totals(tab).filter(it => it.lower_ascii().contains("spaces")).join(", ")
}

pub fn total_spaces(tab: BrowserTab) -> Text { tab.texts(css(".totals .grand dd")).join("") }

pub fn names(tab: BrowserTab) -> List<Text> {
  tab.texts(css(".titles tbody tr[aria-rowindex] > :first-child"))
}

pub fn row_of(tab: BrowserTab, name: Str) -> Int {
  (names(tab).find(name) else panic("{name} isn't in the grid")) + 1
}

pub fn pick(tab: BrowserTab, name: Str) { tab.click(cell(row_of(tab, name), :name)) }

pub fn results_of(tab: BrowserTab, name: Str) -> Text { results(tab, row_of(tab, name)) }

pub const list_box = "Rows from a spreadsheet, or CSV"

// Replaces the paste dialog's list in one edit, where `type` would start again from the first
// letter.
pub fn change_list(tab: BrowserTab, list: Str) {
  tab.press_in(list_box, "ctrl+a")
  tab.paste(list_box, list)
}

// The heading of a row's shared pallet, its titles in loading order, and its height and weight.
pub fn pallet_of(tab: BrowserTab, row: Int) -> Text {
  tab.click(cell(row, :name))
  parts = [".shared-step h3", ".shared-step li b", ".shared-step .gauge > :nth-child(2)"]
  parts.map(it => tab.texts(css(it)).join(", ")).join(" | ")
}

// One column of the latest export, without its heading. No cell may have a comma in it.
pub fn exported(tab: BrowserTab, heading: Str) -> List<Text> {
  file = tab.downloads().last() else panic("nothing was exported")
  rows = file.text().lines().map(line => line.split(',').list().map(text => Text(text)))
  column = rows[0].find(heading) else panic("no column is called {heading}")
  rows[1..].map(row => row[column])
}

// Ticks one of the filter's boxes, or unticks it.
pub fn filter_by(tab: BrowserTab, label: Str) {
  tab.click(css(".finders button", showing: "Status"))
  tab.click(label)
  tab.press("escape")
}

// The search waits for a pause in the typing.
pub fn search(tab: BrowserTab, words: Str) {
  tab.type("Find a title", words)
  wait(1s)
}

// The number that the filter has beside one of its boxes.
pub fn offered(tab: BrowserTab, label: Str) -> Int? {
  tab.click(css(".finders button", showing: "Status"))
  text = tab.texts(css(".finders label", showing: label)).join("")
  tab.press("escape")
  (try text.strip_prefix(label)).trim().to_int()
}
