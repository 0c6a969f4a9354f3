// The planner's whole document, which is saved, and undone, as one value.
import json { Json }
import ./arrivals { Arrival }
import ./entry { Cell, Field }
import ./filling { PerCarton }
import ./patterns { Pattern }
import ./proposal { Choice }
import ./title { Title }
import ./warehouse { Carton, Pallet, Warehouse }

pub type Plan {
  pub readonly titles: List<Title> = [],
  pub readonly warehouse: Warehouse,
  next_id: Int = 1,
}
  // The ids rise, so no two titles share one.
  claim every at in 1..@titles.size { @titles[at - 1].id < @titles[at].id }
  claim every each in @titles { each.id < @next_id }
  // A title names its chosen carton by id, so no change gives two cartons the same one.
  claim every method {
    if have_own_ids(old @warehouse.cartons) { have_own_ids(@warehouse.cartons) }
  }
  // Any other change keeps every title and its measurements, including one that's added later.
  // These four have claims of their own.
  claim every method except [enter, take_in, remove, remove_all] {
    @titles.size >= old @titles.size and every at, was in old @titles {
      @titles[at].id == was.id
        and @titles[at].measured_mm == was.measured_mm
        and @titles[at].measured_grams == was.measured_grams
    }
  }
  // Nor does any other change mark a title, or take its mark away.
  claim every method except [enter, take_in, remove, remove_all, accept_measurements] {
    @titles.size >= old @titles.size and every at, was in old @titles {
      @titles[at].makeup() == was.makeup()
        and @titles[at].thickness_of == was.thickness_of
        and @titles[at].weight_of == was.weight_of
    }
  }
  // Only its own tick keeps a title alone or lets it share, and a pasted list never does.
  claim every method except [keep_alone, remove, remove_all] {
    @titles.size >= old @titles.size
      and every at, was in old @titles { @titles[at].is_kept_alone == was.is_kept_alone }
  }
  // A title keeps its number of books per carton through any other change, typed or pasted.
  claim every method except [pack_in, drop_choice, remove_carton, remove, remove_all] {
    @titles.size >= old @titles.size
      and every at, was in old @titles { @titles[at].per_carton() == was.per_carton() }
  }

pub Plan is Json

spec fn have_own_ids(cartons: [Carton]) -> Bool {
  every later in 0..cartons.size {
    every earlier in 0..later { cartons[earlier].id != cartons[later].id }
  }
}

proof fn ids_differ(titles: [Title]) {
  require every at in 1..titles.size { titles[at - 1].id < titles[at].id }
  claim every later in 0..titles.size {
    every earlier in 0..later { titles[earlier].id < titles[later].id }
  }

  if titles.size > 1 { ids_differ(titles[..titles.size - 1]) }
}

pub fn Plan.new(take stock: Warehouse) -> Plan { Plan { warehouse: stock } }

// Adds a title at the end, under a new id.
pub fn Plan.add(edit self, take added: Title) {
  claim @titles == old @titles + [Title { ..added, id: old @next_id }]
  claim @warehouse == old @warehouse

  @titles.push(Title { ..added, id: @next_id })
  @next_id += 1
}

// The text that was typed or pasted into one cell.
pub data Entry { id: Int, field: Field, text: Text }

// Nothing changes if the title has gone, or if the text isn't a value of its field.
pub fn Plan.enter(edit self, typed: Entry) {
  claim @titles.size == old @titles.size and @warehouse == old @warehouse
  claim every at, was in old @titles {
    if was.id == typed.id {
      @titles[at].id == was.id
        and @titles[at].measured_mm == typed.field.thickness_after(was.measured_mm, typed.text)
        and @titles[at].measured_grams == typed.field.weight_after(was.measured_grams, typed.text)
        and @titles[at].keeps_track_from(was)
    } else {
      @titles[at] == was
    }
  }

  at = @titles.find_where(it => it.id == typed.id) else return
  before = copy @titles[at]
  _ = typed.field.set(edit @titles[at], typed.text)
  @titles[at].finish_edit(before)
}

// Takes a title's measurements to be of the book as it is now.
pub fn Plan.accept_measurements(edit self, id: Int) {
  claim @titles.size == old @titles.size and @warehouse == old @warehouse
  claim every at, was in old @titles {
    @titles[at]
      == if was.id == id { Title { ..was, thickness_of: none, weight_of: none } } else { was }
  }

  claim every each in @titles { each.id != id or not each.is_marked() }

  proof ids_differ(@titles)
  at = @titles.find_where(it => it.id == id) else return
  @titles[at].thickness_of = none
  @titles[at].weight_of = none
}

pub fn Plan.choose(edit self, id: Int, carton_id: Int, pattern: Pattern?) {
  claim @titles.size == old @titles.size and @warehouse == old @warehouse
  claim every at, was in old @titles {
    choice = Choice { carton_id, pattern, per_carton: was.per_carton() }
    @titles[at] == if was.id == id { Title { ..was, choice } } else { was }
  }

  at = @titles.find_where(it => it.id == id) else return
  @titles[at].choice = Choice { carton_id, pattern, per_carton: @titles[at].per_carton() }
}

// A number chooses the carton in use, and none only drops the number. Any chosen pattern stays.
pub fn Plan.pack_in(edit self, id: Int, carton_in_use: Int, per_carton: PerCarton?) {
  claim @titles.size == old @titles.size and @warehouse == old @warehouse
  claim every at, was in old @titles {
    now = @titles[at]
    if was.id == id {
      now == Title { ..was, choice: now.choice }
        and now.per_carton() == per_carton
        and now.choice?.pattern == was.choice?.pattern
        and now.choice?.carton_id
          == if per_carton is none { was.choice?.carton_id } else { some(carton_in_use) }
    } else {
      now == was
    }
  }

  at = @titles.find_where(it => it.id == id) else return
  edit target = @titles[at]
  if per_carton is not none {
    target.choice = Choice { carton_id: carton_in_use, pattern: target.choice?.pattern, per_carton }
  } else if edit target.choice is some(choice) {
    choice.per_carton = none
  }
}

// Goes back to the best packing.
pub fn Plan.drop_choice(edit self, id: Int) {
  claim @titles.size == old @titles.size and @warehouse == old @warehouse
  claim every at, was in old @titles {
    @titles[at] == if was.id == id { Title { ..was, choice: none } } else { was }
  }

  at = @titles.find_where(it => it.id == id) else return
  @titles[at].choice = none
}

pub fn Plan.keep_alone(edit self, id: Int, is_kept_alone: Bool) {
  claim @titles.size == old @titles.size and @warehouse == old @warehouse
  claim every at, was in old @titles {
    @titles[at] == if was.id == id { Title { ..was, is_kept_alone } } else { was }
  }

  at = @titles.find_where(it => it.id == id) else return
  @titles[at].is_kept_alone = is_kept_alone
}

pub fn Plan.remove(edit self, ids: Set<Int>) {
  claim @titles == (old @titles).filter(it => not ids.has(it.id))
  claim @warehouse == old @warehouse

  var kept = List<Title>()
  for at, each in @titles {
    invariant if at < @titles.size and kept.size > 0 { kept[kept.size - 1].id < @titles[at].id }

    if not ids.has(each.id) { kept.push(each) }
  }

  @titles = kept
}

// Adds the pasted titles that are new, and updates the others.
pub fn Plan.take_in(edit self, lines: [List<Cell>]) {
  claim @titles.size >= old @titles.size and @warehouse == old @warehouse
  claim every at, was in old @titles { is_kept_or_updated(was, lines, @titles[at]) }

  // No list erases a measurement, and one that has none doesn't alter any.
  spec gives_thickness = any cells in lines {
    any cell in cells { cell.field == :thickness }
  }

  spec gives_weight = any cells in lines {
    any cell in cells { cell.field == :weight }
  }

  claim every at, was in old @titles {
    (@titles[at].measured_mm == was.measured_mm
        or (gives_thickness and @titles[at].measured_mm is not none))
      and (@titles[at].measured_grams == was.measured_grams
        or (gives_weight and @titles[at].measured_grams is not none))
  }

  // Nothing is added but the lines that were previewed as new.
  claim @titles.size
    == old @titles.size + arrivals.match_up(old @titles, lines).count(it => it.is_new)

  // Each line is saved just as the preview showed it, measurements and all.
  claim every arrival in arrivals.match_up(old @titles, lines) {
    has_arrived(arrival, old @titles, @titles)
  }

  proof ids_differ(@titles)
  spec before = @titles
  spec first_new_id = @next_id
  coming = arrivals.match_up(@titles, lines)
  for done, arrival in coming {
    // An added title has a later id than any that's updated, so no update can land on it.
    invariant @titles.size >= before.size and @next_id >= first_new_id
    invariant every at in before.size..@titles.size { @titles[at].id >= first_new_id }

    invariant @titles.size == before.size + coming[..done].count(it => it.is_new)
    invariant every at, was in before { is_kept_or_updated(was, lines, @titles[at]) }
    invariant every earlier in coming[..done] { has_arrived(earlier, before, @titles) }

    if arrival.is_new {
      @add(arrival.title)
    } else if @titles.find_where(it => it.id == arrival.title.id) is some(at) {
      @titles[at] = arrival.title
    }
  }
}

spec fn is_kept_or_updated(was: Title, lines: [List<Cell>], now: Title) -> Bool {
  now == was or any cells in lines { arrivals.is_update(was, cells, now) }
}

spec fn has_arrived(arrival: Arrival, before: [Title], now: [Title]) -> Bool {
  if arrival.is_new {
    any at in before.size..now.size { now[at] == Title { ..arrival.title, id: now[at].id } }
  } else {
    every at, was in before {
      if was.id == arrival.title.id { now.get(at) == arrival.title }
    }
  }
}

pub fn Plan.remove_all(edit self) {
  claim @titles.is_empty() and @warehouse == old @warehouse

  @titles.clear()
}

pub fn Plan.set_pallet(edit self, pallet: Pallet) {
  claim @warehouse == Warehouse { ..old @warehouse, pallet } and @titles == old @titles

  @warehouse.pallet = pallet
}

// Adds a carton at the end, under a new id.
pub fn Plan.add_carton(edit self, take added: Carton) {
  claim @warehouse.pallet == old @warehouse.pallet and @titles == old @titles
  claim @warehouse.cartons.last() is some(last)
    and @warehouse.cartons == old @warehouse.cartons + [Carton { ..added, id: last.id }]

  last_id = @warehouse.cartons.map(it => it.id).max() else 0
  @warehouse.cartons.push(Carton { ..added, id: last_id + 1 })
}

pub fn Plan.update_carton(edit self, before: Carton, after: Carton) {
  claim @warehouse.pallet == old @warehouse.pallet and @titles == old @titles
  claim if have_own_ids(old @warehouse.cartons) {
    @warehouse.cartons == (old @warehouse.cartons).map(it => if it.id == before.id {
      it.edited(before, after)
    } else {
      it
    })
  }

  at = @warehouse.cartons.find_where(it => it.id == before.id) else return
  @warehouse.cartons[at] = @warehouse.cartons[at].edited(before, after)
}

// Titles forget that they chose it, since a later carton may get the same id.
pub fn Plan.remove_carton(edit self, id: Int) {
  claim @warehouse.cartons == (old @warehouse.cartons).filter(it => it.id != id)
  claim @titles.size == old @titles.size and @warehouse.pallet == old @warehouse.pallet
  claim every at, was in old @titles {
    @titles[at] == if was.choice?.carton_id == id { Title { ..was, choice: none } } else { was }
  }

  @warehouse.cartons.retain(it => it.id != id)
  for edit each in @titles {
    if each.choice?.carton_id == id { each.choice = none }
  }
}
