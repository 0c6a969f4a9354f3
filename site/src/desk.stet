// The page's state: the saved plan, and what's worked out from it.
import storage
import ./outcome
import ./plan { Plan }
import ./proposal { Choice }
import ./sample
import ./plan { Entry }

live saved = storage.slot("plan", sample.first_plan())

pub live stock = @saved.value.warehouse
pub live outcomes = @saved.value.titles.map(it => outcome.work_out(it, @stock))
pub live totals = outcome.add_up(@outcomes)

pub fn outcome_of(id: Int) -> outcome.Outcome? { @outcomes.first_where(it => it.title.id == id) }

pub fn enter(entries: [Entry]) {
  @saved.change(it => for typed in entries { it.enter(typed) })
}

pub fn choose(id: Int, choice: Choice?) { @saved.change(it => it.choose(id, choice)) }
