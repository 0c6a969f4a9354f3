import test_tabs { BrowserTab, css }
import ./driver { enter, open_with, otter }
import ./fixtures { heron }
import ./title { Title }

with test_tabs

// How many things are drawn in each pile that matches, which is one more than its seams.
fn piles(tab: BrowserTab, selector: Str) -> List<Int> {
  List.filled_by(tab.count(css(selector)), i => {
    seams = tab.attribute(css(":nth-child({i + 1} of {selector}) > .seams"), "d") else ""
    seams.bytes.count(byte => byte == 'M') + 1
  })
}

// Where a flat face's back corner is drawn. That's 0.9 (x - y) across, and 0.42 (x + y) - z down.
fn back_corner(tab: BrowserTab, selector: Str) -> Text {
  (tab.attribute(css(selector), "d") else "").cut('L').0.replace("M", "")
}

test "the layer is drawn carton for carton, in the pallet's millimeters" {
  tab = open_with([otter])
  drawn = List.filled_by(tab.count(css(".layer-step .drawing .carton")), i => {
    carton = css(".layer-step .drawing > :nth-child({i + 1} of .carton)")
    ["x", "y", "width", "height"].map(name => tab.attribute(carton, name) else "").join(" ")
  })

  // Two rows of three lie lengthwise, and the 400 mm below them take four crosswise.
  expect drawn == [
    "0 0 400 300", "400 0 400 300", "800 0 400 300", "0 300 400 300", "400 300 400 300",
    "800 300 400 300", "0 600 300 400", "300 600 300 400", "600 600 300 400", "900 600 300 400",
  ]
}

test "the drawings have every book, carton and pallet that the figures give" {
  tab = open_with([Title { ..otter, run: 1600 + 12 * 16 + 1 }])
  expect piles(tab, ".books") == [8, 8]
  expect piles(tab, ".column") == List.filled(10, 5)
  expect piles(tab, ".full-load") == [5, 5] and tab.count(css(".bay")) == 3

  // Twelve spare cartons, and one for the loose book.
  expect piles(tab, ".part-load") == [2, 2, 2, 1, 1, 1, 1, 1, 1, 1]
  enter(tab, 1, :run, "1600")
  expect tab.count(css(".bay")) == 2 and tab.count(css(".part-load")) == 0
  expect tab.texts(css(".run-step .caption")) == ["2 full pallets, and nothing over"]
}

test "stacks that the weight limit cuts short are drawn short" {
  tab = open_with([Title { ..heron, measured_grams: 1300 }])
  expect piles(tab, ".books") == [6, 5]
}

test "a huge run says how many pallets aren't drawn, and an empty one draws none" {
  tab = open_with([Title { ..otter, run: 800_001 }])
  expect tab.count(css(".bay")) == 64 and tab.texts(css(".more")) == ["and 937 more full pallets"]
  enter(tab, 1, :run, "0")
  expect tab.count(css(".bay")) == 0
    and tab.texts(css(".run-step .caption")) == ["Nothing to store"]
}

test "the books are drawn to scale, and the cartons are numbered" {
  tab = open_with([otter])

  // Eight books of 23.9 mm are 191.2 mm high, and the first stack is 5 and 20 mm from the walls.
  expect back_corner(tab, ":nth-child(1 of .books) > .top") == "-13.5 -180.7"
  expect tab.texts(css(".layer-step text")).join(" ") == "1 2 3 4 5 6 7 8 9 10"
}

test "the height limit is drawn above a load that stops short of it" {
  tab = open_with([heron])
  expect back_corner(tab, ".limit") == "0.0 -1250.0"

  // The first carton is 60 and 20 mm from the edges, and the load is 1,130 mm high.
  expect back_corner(tab, ":nth-child(1 of .column) > .top") == "36.0 -1096.4"
}
