import ./fixtures { heron, stock }
import ./proposal { Choice }
import ./sharing
import ./title { Title }
import ./totals { add_up }
import ./warehouse { Pallet, TitleLimit, Warehouse }

fn title_that_is(status: Status) -> Title {
  match status {
    :no_fit => Title { ..heron, height: 900 }
    :repacked => Title { ..heron, measured_mm: 25.0 }
    :incomplete => Title { ..heron, run: none }
    :overruled => Title { ..heron, height: 280, choice: Choice { carton_id: 2 } }
    :measured => Title { ..heron, measured_grams: 300 }
    :estimated => heron
  }
}

test "the total is the sum of the rows' floor spaces, whatever their status" (
  statuses: List<Status>,
  max_titles: TitleLimit,
) {
  pallet = Pallet { ..stock.pallet, max_titles }
  outcomes = sharing.work_out_together(statuses.map(title_that_is), Warehouse { ..stock, pallet })
  listed = outcomes.map(row_for)
  expect listed.map(row => row.status) == statuses
  expect add_up(outcomes).floor_spaces == listed.sum(row => row.floor_spaces else 0)
}
