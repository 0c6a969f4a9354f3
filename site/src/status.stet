// A title's status, and what a planner can rely on when it shows one.
import ./outcome { Outcome, is_changed_by_measuring, work_out_alone }
import ./title { Title }
import ./warehouse { Warehouse }

// They're listed from the most pressing, and a title has the first that applies.
pub table Status | label: Str {
  no_fit         | "Doesn't fit"
  repacked       | "Packing changed"
  incomplete     | "Incomplete"
  overruled      | "Choice overruled"
  measured       | "Measured"
  estimated      | "Estimated"
}

pub fn status_of(shown: Outcome) -> Status {
  claim (result == :no_fit) == (shown.book is not none and shown.load is none)
  claim if result == :incomplete { shown.split is none }
  claim if result == :overruled {
    shown.title.choice is some(choice) and shown.load is some(load) and not choice.is_met_by(load)
  }

  if shown.book is not none and shown.load is none { return :no_fit }
  if shown.is_repacked() { return :repacked }
  if shown.split is none { return :incomplete }
  if shown.is_choice_overruled() { return :overruled }
  if shown.title.is_measured() { :measured } else { :estimated }
}

// The totals and the panel go by `is_repacked`, and the grid and the export by `status_of`. Neither
// depends on whether the title has a print run, or a carton that was chosen by hand.
pub proof fn flags_any_change(title: Title, warehouse: Warehouse) {
  spec shown = work_out_alone(title, warehouse)
  spec is_changed = is_changed_by_measuring(title, warehouse)
  claim shown.is_repacked() == is_changed
  claim (status_of(shown) == :repacked) == (is_changed and shown.load is not none)

  // A book that its measurements leave with no packing at all gets the louder flag.
  claim if is_changed and shown.load is none { status_of(shown) == :no_fit }
}

// A planner can trust a row that has no flag. It's counted, packed as it was chosen, and packed
// just as it would have been before anything was measured.
pub proof fn hides_nothing(title: Title, warehouse: Warehouse) {
  spec shown = work_out_alone(title, warehouse)

  require status_of(shown) is :measured | :estimated

  claim shown.split is not none and not is_changed_by_measuring(title, warehouse)
  claim if title.choice is some(choice) { shown.load is some(load) and choice.is_met_by(load) }
  claim if title.per_carton() is some(wanted) { shown.load?.full.books == wanted }
  claim (status_of(shown) == :estimated)
    == (title.measured_mm is none and title.measured_grams is none)
}
