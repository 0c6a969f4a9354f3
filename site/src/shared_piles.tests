import ./fixtures { ash, five_titles, sharing_stock }
import ./sharing
import ./title { Title }

// The pallet that the first of these titles shares, in the sample cartons.
fn shared_by(titles: [Title]) -> PartPallet? {
  sharing.work_out_together(titles, sharing_stock())[0].share?.pallet
}

fn Batch.text(self) -> Text {
  "{@cartons} of {@order}{if @is_loose { " loose" } else { "" }}"
}

test "full cartons go on title by title, and the loose books last" {
  shared = shared_by(five_titles) else panic("Ash shares with Cedar and Damson")
  expect tiers(shared)
      .map(it => "{it.first}-{it.last}: {it.parts.map(part => part.text()).join(", ")}")
    == [
      "1-1: 18 of 1",
      "2-2: 17 of 1, 1 of 2",
      "3-4: 18 of 2",
      "5-5: 13 of 2, 4 of 3, 1 of 1 loose",
    ]
}

type Run = Int where 1 <= it <= 700

test "the piles and the list of layers both match putting on one carton at a time" (
  runs: (Run, Run, Run),
) {
  shared = shared_by([
    Title { ..ash, run: runs.0 },
    Title { ..ash, run: runs.1, measured_grams: 400 },
    Title { ..ash, run: runs.2 },
  ]) else return

  var one_by_one = List<(Int, Bool)>()
  for is_loose in [false, true] {
    for i, each in shared.loading_order() {
      run = [runs.0, runs.1, runs.2][each.at]
      one_by_one.grow_by(if is_loose { min(run % 20, 1) } else { run / 20 }, (i + 1, is_loose))
    }
  }

  var listed = List<(Int, Bool)>()
  for tier in tiers(shared) {
    for number in tier.first..=tier.last {
      expect listed.size == (number - 1) * 18
      for part in tier.parts { listed.grow_by(part.cartons, (part.order, part.is_loose)) }
    }
  }

  expect listed == one_by_one

  heights = levels(shared)
  var piled = 0
  for i, batch in batches(shared) {
    for at in 0..18 {
      for level in heights[i][at]..heights[i + 1][at] {
        expect one_by_one[level * 18 + at] == (batch.order, batch.is_loose)
        piled += 1
      }
    }
  }

  expect piled == one_by_one.size
}
