// Works out what a pasted list does to the titles, so that a revised schedule can be pasted over
// the last one.
import unicode
import ./book { MeasuredThickness, MeasuredWeight }
import ./entry { Field }
import ./pasted { Cell }
import ./title { Title }

// A title as it will be. `unread` has the cells that couldn't be read, which change nothing.
pub data Arrival { title: Title, is_new: Bool, unread: List<Cell> }

// A line updates the first title that has its name, and its binding if it gives one. Each title is
// updated at most once, so a second line with the same name is another title.
pub fn match_up(titles: [Title], lines: [List<Cell>]) -> List<Arrival> {
  claim result.size == lines.size
  claim every at, arrival in result { is_made_of(arrival, titles, lines[at]) }
  claim if have_own_ids(titles) { are_for_different_titles(result) }

  var waiting = Map<Text, List<Title>>()
  for at, each in titles {
    invariant is_filed_by_name(waiting, titles[..at])
    invariant if have_own_ids(titles) { waits_once(waiting, []) }

    if not each.name.is_blank() {
      waiting.get_or_insert(unicode.name_key(each.name), []).push(each)
    }
  }

  var arrivals = List<Arrival>()
  for done, cells in lines {
    invariant arrivals.size == done
    invariant every at, arrival in arrivals { is_made_of(arrival, titles, lines[at]) }
    invariant is_filed_by_name(waiting, titles)
    invariant if have_own_ids(titles) {
      waits_once(waiting, arrivals) and are_for_different_titles(arrivals)
    }

    fresh = apply(Title { id: 0 }, cells, is_new: true)
    has_binding = cells.any(cell => cell.field == :binding and cell.field.accepts(cell.text))
    edit namesakes = waiting.get_or_insert(unicode.name_key(fresh.title.name), [])
    found = namesakes.find_where(it => not has_binding or it.binding == fresh.title.binding)
    arrivals.push(if found is some(at) { apply(namesakes.remove(at), cells) } else { fresh })
  }

  arrivals
}

fn apply(take target: Title, cells: [Cell], is_new: Bool = false) -> Arrival {
  claim result.title.id == target.id and result.is_new == is_new
  claim result.title.name == name_after(target.name, cells)
  claim is_measured_as(result.title, target.measured_mm, target.measured_grams, cells)

  // A list that has no measurements leaves those that have been taken.
  claim if cells.all(cell => cell.field != :thickness) {
    result.title.measured_mm == target.measured_mm
  }

  claim if cells.all(cell => cell.field != :weight) {
    result.title.measured_grams == target.measured_grams
  }

  var changed = target, unread = List<Cell>()
  for cell in cells {
    if not cell.field.set(edit changed, cell.text) { unread.push(cell) }
  }

  Arrival { title: changed, is_new, unread }
}

spec fn is_made_of(arrival: Arrival, titles: [Title], cells: [Cell]) -> Bool {
  if arrival.is_new { return is_measured_as(arrival.title, none, none, cells) }
  any was in titles { is_update(was, cells, arrival.title) }
}

// Whether a line has a title's name, and leaves it with the measurements that it should.
pub spec fn is_update(was: Title, cells: [Cell], now: Title) -> Bool {
  now.id == was.id
    and unicode.name_key(name_after("", cells)) == unicode.name_key(was.name)
    and is_measured_as(now, was.measured_mm, was.measured_grams, cells)
}

spec fn is_measured_as(
  now: Title,
  mm: MeasuredThickness?,
  grams: MeasuredWeight?,
  cells: [Cell],
) -> Bool {
  now.measured_mm == thickness_after(mm, cells) and now.measured_grams == weight_after(grams, cells)
}

// These three go through a line's cells from left to right.
spec fn name_after(was: Str, cells: [Cell]) -> Str {
  last = cells.last() else return was
  if last.field is :title {
    unicode.trim(last.text)
  } else {
    name_after(was, cells[..cells.size - 1])
  }
}

spec fn thickness_after(was: MeasuredThickness?, cells: [Cell]) -> MeasuredThickness? {
  claim if was is not none { result is not none }
  claim if cells.all(cell => cell.field != :thickness) { result == was }

  last = cells.last() else return was
  last.field.thickness_after(thickness_after(was, cells[..cells.size - 1]), last.text)
}

spec fn weight_after(was: MeasuredWeight?, cells: [Cell]) -> MeasuredWeight? {
  claim if was is not none { result is not none }
  claim if cells.all(cell => cell.field != :weight) { result == was }

  last = cells.last() else return was
  last.field.weight_after(weight_after(was, cells[..cells.size - 1]), last.text)
}

spec fn have_own_ids(titles: [Title]) -> Bool {
  every later in 0..titles.size {
    every earlier in 0..later { titles[earlier].id != titles[later].id }
  }
}

spec fn are_for_different_titles(arrivals: [Arrival]) -> Bool {
  every later in 0..arrivals.size {
    every earlier in 0..later {
      arrivals[earlier].is_new
        or arrivals[later].is_new
        or arrivals[earlier].title.id != arrivals[later].title.id
    }
  }
}

spec fn is_filed_by_name(waiting: Map<Text, List<Title>>, titles: [Title]) -> Bool {
  every key, namesakes in waiting {
    every each in namesakes { titles.has(each) and unicode.name_key(each.name) == key }
  }
}

// No title waits twice, or goes on waiting once it has been updated.
spec fn waits_once(waiting: Map<Text, List<Title>>, arrivals: [Arrival]) -> Bool {
  every _, namesakes in waiting {
    have_own_ids(namesakes) and every each in namesakes {
      every arrival in arrivals { arrival.is_new or arrival.title.id != each.id }
    }
  }
}
