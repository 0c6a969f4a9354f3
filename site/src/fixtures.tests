// Round numbers, so that the tests' answers can be worked out by hand.
import ./book { Book }
import ./guesses { guess_contents }
import ./pasted
import ./plan { Plan }
import ./proposal { Choice }
import ./sample
import ./sheet { Sheet }
import ./title { Title }
import ./warehouse { Carton, Pallet, TitleLimit, Warehouse }

pub const novel = Book { width: 130, height: 200, thickness: 20.0, grams: 300 }

// Its outside is 400 × 300 × 220 mm.
pub const box = Carton {
  id: 1,
  name: "Box",
  length: 390,
  width: 290,
  height: 200,
  wall: 5,
  empty_grams: 500,
  max_kg: 15.0,
}

pub const pallet = Pallet {
  length: 1200,
  width: 1000,
  deck: 150,
  empty_kg: 25,
  max_height: 1250,
  max_kg: 1000,
}

// Its outside is 270 × 210 × 140 mm.
pub const small_box = Carton { ..box, id: 2, name: "Small", length: 260, width: 200, height: 120 }

pub const stock = Warehouse { cartons: [box, small_box], pallet }

// 194 leaves and a cover come to just 20 mm, and 0.026 m² of 194 × 56 + 600 g/m² is 298.1 g.
pub const heron = Title {
  id: 1,
  name: "Heron",
  width: 130,
  height: 200,
  pages: 388,
  microns: 100,
  gsm: 56,
  run: 5000,
}

// In the sample cartons, 20 go in Small, and 90 of those on a pallet. That leaves 50 spare cartons.
pub const ash = Title {
  id: 1,
  name: "Ash",
  width: 129,
  height: 198,
  run: 2800,
  measured_mm: 20.0,
  measured_grams: 290,
}

// Birch leaves 45 cartons, Cedar 35 and 7 books, and Damson 4. Night Ferry goes in Royal.
pub const five_titles: List<Title> = [
  ash,
  Title { ..ash, name: "Birch", run: 900, measured_grams: 400 },
  Title { ..ash, name: "Cedar", run: 707, measured_grams: 350 },
  Title { ..ash, name: "Damson", run: 80 },
  Title {
    id: 0,
    name: "Night Ferry",
    width: 111,
    height: 178,
    pages: 416,
    microns: 90,
    gsm: 52,
    run: 25_000,
  },
]

// The weight limit allows four whole layers of these, which is 72 cartons.
const elm = Title {
  ..ash,
  name: "Elm",
  run: 1000,
  measured_grams: 580,
  choice: Choice { carton_id: 1, pattern: :two_blocks },
}

pub const elm_and_fir: List<Title> = [elm, Title { ..elm, name: "Fir", run: 643 }]

// A list that has a new title, and a new print run for Otter.
pub const schedule =
  "Title\tSize (cm)\tExtent\tCaliper\tQty\nWren\t13 x 20\t388\t0.1\t1,513\nOtter\t\t\t\t2,401\n"

// The sample cartons and pallet, with sharing allowed.
pub fn sharing_stock(max_titles: TitleLimit = 3) -> Warehouse {
  var samples = sample.first_plan().warehouse
  samples.pallet.max_titles = max_titles
  samples
}

pub fn plan_with(titles: [Title], warehouse: Warehouse = stock) -> Plan {
  var made = Plan(warehouse)
  for each in titles { made.add(each) }
  made
}

pub fn headed(list: Str) -> Sheet { Sheet(list).with_headings(true) }

// The headings that the dialog would name as left out, under its first guesses.
pub fn left_out_of(sheet: Sheet) -> List<Text> { pasted.passed_over(sheet, guess_contents(sheet)) }

// The titles of a plan that has taken in a list with headings, under the dialog's first guesses.
pub fn after_pasting(titles: [Title], list: Str) -> List<Title> {
  var pasted_into = plan_with(titles)
  sheet = headed(list)
  pasted_into.take_in(pasted.lines(sheet, guess_contents(sheet)))
  pasted_into.titles
}
