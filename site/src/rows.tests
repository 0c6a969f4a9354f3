import ./fixtures { heron, stock }
import ./proposal { Choice }
import ./title { Title }

fn title_that_is(status: Status) -> Title {
  match status {
    :no_fit => Title { ..heron, height: 900 }
    :repacked => Title { ..heron, measured_mm: 25.0 }
    :incomplete => Title { ..heron, run: none }
    :overruled => Title { ..heron, height: 280, choice: Choice { carton_id: 2 } }
    :measured => Title { ..heron, measured_grams: 300 }
    :estimated => heron
  }
}

test "the total is the sum of the rows' floor spaces, whatever their status" (
  statuses: List<Status>,
) {
  outcomes = statuses.map(it => outcome.work_out(title_that_is(it), stock))
  listed = outcomes.map(row_for)
  expect listed.map(row => row.status) == statuses
  expect outcome.add_up(outcomes).floor_spaces == listed.sum(row => row.floor_spaces else 0)
}
