// No claim says what a view draws. So these tests measure each box in the pictures, in millimeters,
// and hold it to the rules. They call none of the code that placed it.
import test_tabs { BrowserTab, css }
import ./driver { open_in }
import ./fixtures { box, heron, pallet }
import ./patterns { Pattern }
import ./proposal { Choice }
import ./title { Title }
import ./warehouse { Carton, Pallet, Warehouse }
import ./print_run

with test_tabs

data Patch { left: Int, top: Int, right: Int, bottom: Int }
data Drawn { patch: Patch, height: Int }

fn Patch.sides(self) -> (Int, Int) {
  (length, width) = (@right - @left, @bottom - @top)
  (max(length, width), min(length, width))
}

fn Patch.holds(self, inner: Patch) -> Bool {
  @left <= inner.left and inner.right <= @right and @top <= inner.top and inner.bottom <= @bottom
}

fn are_apart(patches: [Patch]) -> Bool {
  for later, a in patches {
    for b in patches[..later] {
      shares_length = max(a.left, b.left) < min(a.right, b.right)
      if shares_length and max(a.top, b.top) < min(a.bottom, b.bottom) { return false }
    }
  }

  true
}

fn rounded(number: F64) -> Int { number.round().to_int() else panic("it's a size") }

// A path's corners in the picture.
fn corners(tab: BrowserTab, selector: Str) -> List<(F64, F64)> {
  path = tab.attribute(css(selector), "d") else ""
  spaced = path.replace("M", " ").replace("L", " ").replace("Z", " ")
  numbers = spaced.words().list().filter_map(word => word.to_float())
  List.filled_by(numbers.size / 2, i => (numbers[2 * i], numbers[2 * i + 1]))
}

// The point of the floor that's `z` below a corner. That's drawn 0.9 (x - y) across, and
// 0.42 (x + y) - z down.
fn under(corner: (F64, F64), z: F64) -> (Int, Int) {
  (difference, sum) = (corner.0 / 0.9, (corner.1 + z) / 0.42)
  (rounded((sum + difference) / 2.0), rounded((sum - difference) / 2.0))
}

// A flat face that's at this height.
fn face(tab: BrowserTab, selector: Str, z: F64) -> Patch {
  points = corners(tab, selector).map(corner => under(corner, z))
  ((left, top), (right, bottom)) = (points[0], points[2])
  expect points == [(left, top), (right, top), (right, bottom), (left, bottom)]
  Patch { left, top, right, bottom }
}

// The boxes of one class in a step's picture, which all stand at the height `base`.
fn boxes(tab: BrowserTab, step: Str, class: Str, base: F64) -> List<Drawn> {
  List.filled_by(tab.count(css("{step} {class}")), i => {
    solid = "{step} :nth-child({i + 1} of {class})"
    (front, side) = (corners(tab, "{solid} > .front"), corners(tab, "{solid} > .side"))
    height = front[0].1 - front[3].1
    patch = face(tab, "{solid} > .top", base + height)
    Patch { left, top, right, bottom } = patch
    expect [under(front[0], base), under(front[1], base), under(side[1], base)]
      == [(left, bottom), (right, bottom), (right, top)]
    Drawn { patch, height: rounded(height) }
  })
}

// The rectangles of one class in the picture of a layer from above.
fn rectangles(tab: BrowserTab, class: Str) -> List<Patch> {
  List.filled_by(tab.count(css(".layer-step .drawing {class}")), i => {
    shape = css(".layer-step .drawing > :nth-child({i + 1} of {class})")
    at = ["x", "y", "width", "height"].map(name => tab.attribute(shape, name)?.to_int() else 0)
    Patch { left: at[0], top: at[1], right: at[0] + at[2], bottom: at[1] + at[3] }
  })
}

fn expect_layer(patches: [Patch], floor: Patch, sides: (Int, Int)) {
  expect patches.filter(it => not floor.holds(it) or it.sides() != sides).is_empty()
  expect are_apart(patches)
}

// Its outside is 430 × 310 × 240 mm. It takes 40 herons in four stacks, and four layers fit.
const crate = Carton { ..box, length: 410, width: 290, wall: 10 }

table per_layer(pattern: Pattern) -> Int {
  :lengthwise => 6
  :crosswise  => 6
  :two_blocks => 8
  :pinwheel   => 6
}

fn open_packed(pattern: Pattern, run: print_run.PrintRun) -> BrowserTab {
  tab = open_in(Warehouse { cartons: [crate], pallet }, [
    Title { ..heron, run, choice: Choice { carton_id: 1, pattern } },
  ])

  // A transform would move a shape without changing what's measured here.
  expect tab.count(css(".drawing [transform], .drawing [style]")) == 0
  tab
}

test "the drawn cartons are full size, and neither overlap nor overhang their pallet" {
  set_time_limit(120s)
  pattern = each(Pattern.all)
  tab = open_packed(pattern, 1)
  deck = Patch { left: 0, top: 0, right: 1200, bottom: 1000 }
  from_above = rectangles(tab, ".carton")
  expect rectangles(tab, ".deck") == [deck] and from_above.size == per_layer(pattern)
  expect_layer(from_above, deck, (430, 310))

  // The full pallet has that same layer, four high, on boards that are 150 mm up.
  expect face(tab, ".pallet-step :nth-child(4 of .timber) > .top", 150.0) == deck
  expect boxes(tab, ".pallet-step", ".column", 150.0)
    == from_above.map(patch => Drawn { patch, height: 4 * 240 })
  expect face(tab, ".limit", 1250.0) == deck
}

test "the drawn spare cartons stand on the last pallet, and every pallet has its own floor" {
  set_time_limit(120s)

  // The last pallet is in turn the first, in the first row, in the first column, and in neither.
  (pattern, full_pallets, spare_cartons, loose_books) = each(
    (Pattern.lengthwise, 0, 0, 1),
    (Pattern.crosswise, 1, 7, 0),
    (Pattern.pinwheel, 2, 23, 39),
    (Pattern.two_blocks, 4, 9, 5),
  )
  tab = open_packed(
    pattern,
    (full_pallets * per_layer(pattern) * 4 + spare_cartons) * 40 + loose_books,
  )
  decks = boxes(tab, ".run-step", ".timber", 0.0)
  expect decks.size == full_pallets + 1 and are_apart(decks.map(it => it.patch))
  expect decks.all(it => it.patch.sides() == (1200, 1000) and it.height == 150)
  expect boxes(tab, ".run-step", ".full-load", 150.0)
    == decks[..full_pallets].map(it => Drawn { ..it, height: 4 * 240 })

  spare = boxes(tab, ".run-step", ".part-load", 150.0)
  expect_layer(spare.map(it => it.patch), decks[full_pallets].patch, (430, 310))
  expect spare.all(it => it.height % 240 == 0 and it.height <= 4 * 240)
  expect spare.sum(it => it.height / 240) == spare_cartons + min(loose_books, 1)
}

test "the drawn books are full size, and stay inside their carton" {
  tab = open_packed(:lengthwise, 1)
  inside = face(tab, ".carton-step .kraft > .side", 0.0)
  wall = corners(tab, ".carton-step .kraft > .front")
  expect inside == Patch { left: 0, top: 0, right: 410, bottom: 290 }
  expect rounded(wall[0].1 - wall[3].1) == 200

  stacks = boxes(tab, ".carton-step", ".books", 0.0)
  expect_layer(stacks.map(it => it.patch), inside, (200, 130))
  expect stacks.map(it => it.height) == [200, 200, 200, 200]
}

test "just the number of books that was entered is drawn" {
  tab = open_packed(:lengthwise, 1)
  (number, heights) = each(("30", "160 160 140 140"), ("2", "20 20"))
  driver.pack_in(tab, 1, number)
  expect boxes(tab, ".carton-step", ".books", 0.0).map(it => "{it.height}").join(" ") == heights
}

// A drawn pile of one title's cartons, from the layer `low` up to `high`.
data Piece { patch: Patch, low: Int, high: Int, order: Int, is_loose: Bool }

// A picture can't show how high a box starts. So each is tried at every layer, and has to be over
// one of the pattern's places at just one of them.
fn pieces(tab: BrowserTab, step: Str, places: [Patch]) -> List<Piece> {
  List.filled_by(tab.count(css("{step} .shared-load")), i => {
    solid = "{step} :nth-child({i + 1} of .shared-load)"
    (front, top) = (corners(tab, "{solid} > .front"), corners(tab, "{solid} > .top"))
    height = rounded(front[0].1 - front[3].1)
    var found = List<Piece>()
    for low in 0..6 {
      base = 150 + low * 216
      ((left, back), (right, bottom)) =
        (under(top[0], F64(base + height)), under(top[2], F64(base + height)))
      patch = Patch { left, top: back, right, bottom }
      if places.has(patch) and under(front[0], F64(base)) == (left, bottom) {
        class = tab.attribute(css(solid), "class") else ""
        order = class.cut_text("tint-").1?.to_int() else panic("it has a title's color")
        is_loose = tab.count(css("{solid} > .loose")) == 1
        found.push(Piece { patch, low, high: low + height / 216, order, is_loose })
      }
    }

    expect found.size == 1 and height % 216 == 0
    found[0]
  })
}

// How many cartons of each color a layer has, and then how many of those are of loose books.
fn colors_in(drawn: [Piece], number: Int) -> List<Int> {
  here = drawn.filter(it => it.low < number <= it.high)
  List.filled_by(3, i => here.count(it => it.order == i + 1)) + [here.count(it => it.is_loose)]
}

test "a shared pallet's drawn cartons never overlap, overhang or float, and have their titles' colors" {
  set_time_limit(120s)

  // Elm and Fir's pallet is a layer higher than a full one of either.
  (titles, layers) = each(
    (
      fixtures.five_titles,
      [[18, 0, 0, 0], [17, 1, 0, 0], [0, 18, 0, 0], [0, 18, 0, 0], [1, 13, 4, 1]],
    ),
    (
      fixtures.elm_and_fir,
      [[18, 0, 0, 0], [18, 0, 0, 0], [14, 4, 0, 0], [0, 18, 0, 0], [0, 11, 0, 1]],
    ),
  )
  tab = driver.open_sharing(titles)
  expect tab.count(css(".drawing [transform], .drawing [style], .part-load")) == 0
  layer = rectangles(tab, ".carton")
  on_floor = boxes(tab, ".run-step", ".timber", 0.0).last()?.patch else panic("it has a space")
  by_itself = face(tab, ".shared-step :nth-child(4 of .timber) > .top", 150.0)
  for (step, deck) in [(".run-step", on_floor), (".shared-step", by_itself)] {
    places = layer.map(it => Patch {
      left: it.left + deck.left,
      top: it.top + deck.top,
      right: it.right + deck.left,
      bottom: it.bottom + deck.top,
    })

    expect deck.sides() == (1200, 1000)
    expect_layer(places, deck, (278, 213))
    drawn = pieces(tab, step, places)
    for place in places {
      var reached = 0
      for piece in drawn.filter(it => it.patch == place) {
        expect piece.low == reached
        reached = piece.high
      }

      expect reached <= 5
    }

    for at, colors in layers { expect colors_in(drawn, at + 1) == colors }
  }

  expect tab.texts(css(".shared-step li.tint-2 b"))
    == [if titles.size == 2 { "Fir" } else { "Ash" }]
}
