// The page's state: the saved plan, and what's worked out from it.
import storage
import ./outcome
import ./plan { Plan }
import ./sample
import ./title { Title }

live saved = storage.slot("plan", sample.first_plan())

pub live stock = @saved.value.warehouse
pub live outcomes = @saved.value.titles.map(it => outcome.work_out(it, @stock))
pub live totals = outcome.add_up(@outcomes)

pub fn update_titles(changed: [Title]) {
  @saved.change(it => for each in changed { it.update(each) })
}
