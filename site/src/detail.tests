import test_tabs { css, wait }
import ./driver { cell, enter, open_with, otter }
import ./fixtures { heron }
import ./title { Title }

with test_tabs

test "the current title's figures are spelled out, and add up to its print run" {
  tab = open_with([heron])
  expect tab.texts(css(".fact"))
    == ["130 × 200 mm", "20.0 mm thick (estimated)", "299 g (estimated)"]
  expect tab.texts(css(".detail h3"))
    == ["12 books per carton", "18 cartons per layer", "126 cartons per pallet", "4 floor spaces"]
  expect tab.texts(css(".caption")) == [
    "Small: 2 stacks of 6, 100% full",
    "Two blocks: 270 × 210 on 1200 × 1000 mm",
    "7 layers, 1,512 books, limited by height",
    "3 full pallets and 1 part pallet",
  ]

  // A carton weighs 12 × 299 + 500 = 4,088 g, and 126 of them go on a pallet of 25 kg.
  expect tab.texts(css(".gauge")) == [
    "Pallet height 1,130 of 1,250 mm",
    "Pallet weight 540.1 of 1,000 kg",
    "Carton weight 4.1 of 15.0 kg",
  ]
  expect tab.texts(css(".sum div")) == [
    "3 full pallets × 1,512 4,536",
    "38 spare cartons × 12 456",
    "Loose books 8",
    "Print run 5,000",
  ]
}

test "the detail follows the cursor, through a sort too" {
  tab = open_with([heron, otter])
  tab.click(cell(1, :pages))
  tab.press("down")
  expect tab.texts(css("h2")) == ["Otter"]
  tab.click("Print run")
  tab.click(cell(2, :pages))
  expect tab.texts(css("h2")) == ["Heron"]
}

test "a flag says what a measurement changed" {
  tab = open_with([heron])
  expect tab.count(css(".notice")) == 0
  enter(tab, 1, :thickness, "25")
  expect tab.texts(css(".fact"))[1..]
    == ["25.0 mm thick (measured, in place of ≈20.0)", "299 g (estimated)"]
  expect tab.texts(css(".notice span")) == [
    "Carton Small → Box",
    "Books per carton 12 → 24",
    "Cartons per pallet 126 → 50",
    "Floor spaces 4 → 5",
  ]
}

test "a heavy book is held back by the weight limits, and says so" {
  // 12 books and a small box weigh 12.5 kg, and 5 layers of 15 are 962.5 kg with the pallet.
  tab = open_with([Title { ..heron, measured_grams: 1000 }])
  expect tab.texts(css(".caption"))[2] == "5 layers, 900 books, limited by weight"
  enter(tab, 1, :weight, "1300")
  expect tab.texts(css(".caption"))[0] == "Small: 2 stacks of 5 or 6, 91% full, at its weight limit"
}

test "a title with no packing says why" {
  tab = open_with([Title { ..heron, pages: none, run: none }, Title { ..otter, pages: 4000 }])
  expect tab.texts(css(".notice")) == ["To count its floor spaces, enter its pages and print run."]
  tab.click(cell(2, :name))
  expect tab.texts(css(".notice span"))
    == ["Box: the book is too thick.", "Small: the book is too thick."]
  expect tab.count(css(".steps")) == 0
}

test "a measurement outlasts a new page count, with a mark" {
  tab = open_with([Title { ..heron, measured_mm: 20.0 }])
  enter(tab, 1, :run, "100")
  expect tab.count(css(".mark")) == 0

  // The estimate is now 30 mm, of which the measurement is just two thirds.
  enter(tab, 1, :pages, "588")
  expect tab.texts(css(".mark")) == ["Measure again"]
  expect tab.count(css(".doubt")) == 0
  enter(tab, 1, :pages, "590")
  expect tab.has_text(css(".doubt"), "Check the measured thickness.")
  expect tab.has_text(css(".detail header"), "20.0 mm thick (measured, in place of ≈30.1)")
}

test "each gauge is filled to its share of the limit" {
  tab = open_with([heron])
  whole = tab.bounding_boxes(css(".bar"))[0].width
  expect tab.bounding_boxes(css(".bar div")).map(bar => (bar.width * 100.0 / whole).to_fixed(0))
    == ["90", "54", "27"]
}

test "a weight is doubted past one and a half times its estimate" {
  tab = open_with([Title { ..heron, measured_grams: 448 }])
  expect tab.count(css(".doubt")) == 0
  enter(tab, 1, :weight, "449")
  expect tab.has_text(css(".doubt"), "Check the measured weight.")
}

test "a measured weight is named as one, and with a thickness it's packed without any pages" {
  tab = open_with([Title { ..heron, measured_grams: 310 }])
  expect tab.texts(css(".fact"))[1..]
    == ["20.0 mm thick (estimated)", "310 g (measured, in place of ≈299)"]
  enter(tab, 1, :thickness, "25")
  enter(tab, 1, :pages, "")
  expect tab.texts(css(".fact"))[1..] == ["25.0 mm thick (measured)", "310 g (measured)"]
  expect tab.texts(css(".detail h3"))
    == ["24 books per carton", "10 cartons per layer", "50 cartons per pallet", "5 floor spaces"]
}

test "a page count that's deleted and then typed again still brings the mark" {
  tab = open_with([Title { ..heron, measured_mm: 20.0 }])
  enter(tab, 1, :pages, "")
  enter(tab, 1, :pages, "500")
  expect tab.texts(css(".old span")) == ["Since the thickness was measured:", "Pages 388 → 500"]
}

test "a pasted column of page counts marks every title, and the marks last" {
  names = ["Auk", "Tern", "Wren", "Swift", "Kite"]
  tab = open_with(names.map(name => Title { ..heron, name, measured_mm: 20.0 }))
  tab.click(cell(1, :pages))
  tab.paste(css(":focus"), "400\n400\n400\n400\n400")
  wait(11s)
  expect tab.count(css(".mark")) == 5
}

test "a title's tick is its own, and is saved and undone" {
  tab = open_with([heron, otter])
  tab.click("Keep alone")
  tab.click(cell(2, :name))
  expect not tab.is_checked("Keep alone")
  expect driver.saved_plan(tab).titles.map(it => it.is_kept_alone) == [true, false]
  tab.click(cell(1, :name))
  tab.click("Undo")
  expect not tab.is_checked("Keep alone")
  tab.click("Redo")
  tab.reload()
  expect tab.is_checked("Keep alone")
  tab.click("Keep alone")
  expect driver.saved_plan(tab).titles.map(it => it.is_kept_alone) == [false, false]
  tab.press("ctrl+z")
  expect tab.is_checked("Keep alone")
}
