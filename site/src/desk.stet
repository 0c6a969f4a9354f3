// The page's state: the saved plan, its history, and what's worked out from it.
import storage
import extra/undo { History }
import ./entry { Cell }
import ./filling { PerCarton }
import ./outcome { Outcome }
import ./patterns { Pattern }
import ./plan { Entry, Plan }
import ./sample
import ./sharing
import ./title { Title }
import ./totals { add_up }
import ./warehouse { Carton, Pallet }

var history = History<Plan>.new(max_steps: 100)

// Once another tab has changed the plan, to undo here would erase its work.
live saved = storage.slot("plan", sample.first_plan(), on.outside_change: @history.clear())

pub live titles = @saved.value.titles
pub live stock = @saved.value.warehouse
pub live allows_sharing = @stock.pallet.max_titles > 1
pub live outcomes = sharing.work_out_together(@titles, @stock)
pub live totals = add_up(@outcomes)
pub live is_unreadable = @saved.is_unreadable
pub live can_undo = @history.can_undo()
pub live can_redo = @history.can_redo()

pub fn outcome_of(id: Int) -> Outcome? { @outcomes.first_where(it => it.title.id == id) }

// Every change goes through here, and is one step of Undo.
fn change(make_change: pure fn(edit Plan)) {
  @saved.read_again()
  before = copy @saved.value
  @saved.change(make_change)
  if @saved.value == before { return }
  @history.record(before)
}

pub fn undo() {
  @saved.read_again()
  var restored = copy @saved.value
  if @history.undo(edit restored) { @saved.set(restored) }
}

pub fn redo() {
  @saved.read_again()
  var restored = copy @saved.value
  if @history.redo(edit restored) { @saved.set(restored) }
}

// Measurements go in last, so that they're of the book as the whole edit leaves it.
pub fn enter(entries: [Entry]) {
  in_order = entries.sorted_by(typed => typed.field is :thickness | :weight)
  change(it => for typed in in_order { it.enter(typed) })
}

pub fn accept_measurements(id: Int) { change(it => it.accept_measurements(id)) }

pub fn choose(id: Int, carton_id: Int, pattern: Pattern?) {
  change(it => it.choose(id, carton_id, pattern))
}

pub fn pack_in(id: Int, carton_in_use: Int, per_carton: PerCarton?) {
  change(it => it.pack_in(id, carton_in_use, per_carton))
}

pub fn drop_choice(id: Int) { change(it => it.drop_choice(id)) }

pub fn keep_alone(id: Int, is_kept_alone: Bool) { change(it => it.keep_alone(id, is_kept_alone)) }

pub fn add_blank_title() { change(it => it.add(Title { id: 0 })) }

pub fn remove_titles(ids: [Int]) { change(it => it.remove(Set.of(ids))) }

pub fn take_in(lines: [List<Cell>], replaces_all: Bool) {
  change(it => {
    if replaces_all { it.remove_all() }
    it.take_in(lines)
  })
}

// `revise` is given the newest saved pallet, which may not be the one that's shown.
pub fn revise_pallet(revise: pure fn(Pallet) -> Pallet) {
  change(it => it.set_pallet(revise(it.warehouse.pallet)))
}

pub fn add_carton(carton: Carton) { change(it => it.add_carton(carton)) }

pub fn update_cartons(edits: [(Carton, Carton)]) {
  change(it => for (before, after) in edits { it.update_carton(before, after) })
}

pub fn remove_carton(id: Int) { change(it => it.remove_carton(id)) }
