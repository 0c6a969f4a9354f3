// The page's state: the saved plan, its history, and what's worked out from it.
import storage
import extra/undo { History }
import widgets/toasts
import ./outcome { Outcome }
import ./pasted { Cell }
import ./plan { Entry, Plan }
import ./proposal { Choice }
import ./sample
import ./title { Title }
import ./warehouse { Carton, Pallet }
import ./wording

var history = History<Plan>.new(max_steps: 100)

// Once another tab has changed the plan, to undo here would erase its work.
live saved = storage.slot("plan", sample.first_plan(), on.outside_change: @history.clear())

pub live titles = @saved.value.titles
pub live stock = @saved.value.warehouse
pub live outcomes = @titles.map(it => outcome.work_out(it, @stock))
pub live totals = outcome.add_up(@outcomes)
pub live is_unreadable = @saved.is_unreadable
pub live can_undo = @history.can_undo()
pub live can_redo = @history.can_redo()

pub fn outcome_of(id: Int) -> Outcome? { @outcomes.first_where(it => it.title.id == id) }

// Every change goes through here, and is one step of Undo.
fn change(make_change: pure fn(edit Plan)) {
  @saved.read_again()
  before = copy @saved.value
  @saved.change(make_change)
  if @saved.value == before { return }
  outdated = @saved.value.outdated_since(before)
  if not outdated.is_empty() { warn_of_old_measurements(outdated) }
  @history.record(before)
}

// The titles that the warning on the screen is about.
var warned_of = Set<Text>()

const most_named = 3

// A warning takes the place of the last one and keeps its titles, so that they never pile up.
action warn_of_old_measurements(names: List<Text>) {
  restart if running

  for name in names { _ = @warned_of.add(name) }
  var which = List<Text>()
  for name in @warned_of {
    if which.size < most_named { which.push("“{name}”") }
  }

  if @warned_of.size > most_named {
    which.push("{(@warned_of.size - most_named).with_commas()} more")
  }

  _ = await toasts.show_with_button(
    "What was measured for {wording.listed(which)} still applies. Measure again, or delete it to use the new estimate.",
    "OK",
    kind: :warning,
  )
  @warned_of.clear()
}

pub fn undo() {
  @saved.read_again()
  var restored = copy @saved.value
  if @history.undo(edit restored) { @saved.set(restored) }
}

pub fn redo() {
  @saved.read_again()
  var restored = copy @saved.value
  if @history.redo(edit restored) { @saved.set(restored) }
}

// Measurements go in last, so that they're of the book as the whole edit leaves it.
pub fn enter(entries: [Entry]) {
  in_order = entries.sorted_by(typed => typed.field is :thickness | :weight)
  change(it => for typed in in_order { it.enter(typed) })
}

pub fn choose(id: Int, choice: Choice?) { change(it => it.choose(id, choice)) }

pub fn add_blank_title() { change(it => it.add(Title { id: 0 })) }

pub fn remove_titles(ids: [Int]) { change(it => it.remove(Set.of(ids))) }

pub fn take_in(lines: [List<Cell>], replaces_all: Bool) {
  change(it => {
    if replaces_all { it.remove_all() }
    it.take_in(lines)
  })
}

// `revise` is given the newest saved pallet, which may not be the one that's shown.
pub fn revise_pallet(revise: pure fn(Pallet) -> Pallet) {
  change(it => it.set_pallet(revise(it.warehouse.pallet)))
}

pub fn add_carton(carton: Carton) { change(it => it.add_carton(carton)) }

pub fn update_cartons(edits: [(Carton, Carton)]) {
  change(it => for (before, after) in edits { it.update_carton(before, after) })
}

pub fn remove_carton(id: Int) { change(it => it.remove_carton(id)) }
