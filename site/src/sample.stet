// What the page shows on a first visit. The titles are made up.
import ./book { Binding, CoverSide, Gsm, Microns, Pages }
import ./plan { Plan }
import ./print_run { PrintRun }
import ./title { Title }
import ./warehouse {
  Carton, CartonGrams, CartonHeight, CartonLimit, CartonName, CartonSide, Pallet, Warehouse,
}

table Stocked | label: CartonName | length: CartonSide | width: CartonSide | height: CartonHeight
    | grams: CartonGrams | max_kg: CartonLimit {
  small | "Small" | 270 | 205 | 200 | 260 | 12.0
  royal | "Royal" | 325 | 240 | 220 | 340 | 15.0
  wide  | "Wide"  | 390 | 285 | 170 | 420 | 15.0
  folio | "Folio" | 380 | 320 | 130 | 520 | 18.0
}

const pallet = Pallet {
  length: 1200,
  width: 1000,
  deck: 150,
  empty_kg: 25,
  max_height: 1400,
  max_kg: 1000,
}

fn listed(
  name: Str,
  cover: (CoverSide, CoverSide),
  pages: Pages,
  microns: Microns,
  run: PrintRun,
  gsm: Gsm? = none,
  binding: Binding = :paperback,
) -> Title {
  Title { id: 0, name, width: cover.0, height: cover.1, pages, microns, run, gsm, binding }
}

pub fn first_plan() -> Plan {
  cartons = Stocked.all.map(it => Carton {
    id: Int(it) + 1,
    name: it.label,
    length: it.length,
    width: it.width,
    height: it.height,
    wall: 4,
    empty_grams: it.grams,
    max_kg: it.max_kg,
  })

  var first = Plan(Warehouse { cartons, pallet })
  first.add(listed("The Salt Road", (129, 198), 352, 110, 12_000, gsm: 60))
  weather =
    listed("A Field Guide to Weather", (156, 234), 288, 115, 4500, gsm: 90, binding: :hardback)
  first.add(Title { ..weather, measured_mm: 24.5 })
  first.add(listed("Night Ferry", (111, 178), 416, 90, 25_000, gsm: 52))
  first.add(listed("Winter Kitchen", (189, 246), 256, 130, 8000, gsm: 140, binding: :hardback))
  first.add(listed("Otto Counts the Stars", (250, 275), 32, 160, 15_000, gsm: 157))
  letters = listed("Letters from the Delta", (135, 216), 224, 120, 2500)
  first.add(Title { ..letters, measured_mm: 14.0, measured_grams: 335 })
  first.add(
    listed("Atlas of Lost Rivers", (280, 360), 320, 125, 1800, gsm: 150, binding: :hardback)
  )
  first
}
