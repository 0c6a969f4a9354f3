// The changes that the panel makes to its title. Those to its packing hold its row first, or a
// search or a filter could move the panel on, and the next click would change another title.
import ./desk
import ./filling { PerCarton }
import ./patterns { Pattern }
import ./rows_in_view { hold_title }

pub fn keep_alone(id: Int, is_kept_alone: Bool) {
  hold_title(id)
  desk.keep_alone(id, is_kept_alone)
}

pub fn choose(id: Int, carton_id: Int, pattern: Pattern?) {
  hold_title(id)
  desk.choose(id, carton_id, pattern)
}

pub fn drop_choice(id: Int) {
  hold_title(id)
  desk.drop_choice(id)
}

pub fn pack_in(id: Int, carton_in_use: Int, per_carton: PerCarton?) {
  hold_title(id)
  desk.pack_in(id, carton_in_use, per_carton)
}

// "Still right" is meant to hold nothing. It finishes with its title, so under the "Measure again"
// filter the panel moves on to the next that's marked.
pub fn accept_measurements(id: Int) { desk.accept_measurements(id) }
