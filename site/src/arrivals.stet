// Works out what a pasted list does to the titles, so that a revised schedule can be pasted over
// the last one.
import unicode
import ./book { Binding, MeasuredThickness, MeasuredWeight }
import ./entry { Cell, Field }
import ./title { Title }

// A title as it will be. `unread` has the cells that couldn't be read, which change nothing.
pub data Arrival { title: Title, is_new: Bool, unread: List<Cell> }

// A line updates a title that has its name, and its binding if it gives one. Each title is updated
// at most once, so a line that finds none left is another title.
pub fn match_up(titles: [Title], lines: [List<Cell>]) -> List<Arrival> {
  claim result.size == lines.size
  claim every at, arrival in result { is_made_of(arrival, titles, lines[at]) }
  claim if have_own_ids(titles) { are_for_different_titles(result) }

  described = lines.map(describe)
  partners = pair_up(titles, described)
  List.filled_by(lines.size, line => match partners[line] {
    some(at) => apply(titles[at], lines[line])
    none => described[line].if_new
  })
}

// What a line says by itself. `key` is its name, in the form that names are compared in.
data Description { if_new: Arrival, key: Text, binding: Binding? }

fn describe(cells: [Cell]) -> Description {
  if_new = apply(Title { id: 0 }, cells, is_new: true)
  has_binding = cells.any(cell => cell.field == :binding and cell.field.accepts(cell.text))
  Description {
    if_new,
    key: unicode.name_key(if_new.title.name),
    binding: if has_binding { if_new.title.binding } else { none },
  }
}

const most_in_common = 6

// How many of the things that tell editions apart the line gives just as this title has them. The
// print run isn't one, since it's what a revised list most often changes.
fn Description.in_common(self, other: Title) -> Int {
  said = @if_new.title
  [
    @binding == other.binding,
    said.width is not none and said.width == other.width,
    said.height is not none and said.height == other.height,
    said.pages is not none and said.pages == other.pages,
    said.microns is not none and said.microns == other.microns,
    said.gsm is not none and said.gsm == other.gsm,
  ].count(is_same => is_same)
}

// The position of each line's title. Where titles share a name, the pairs that have the most in
// common are made first, and the order of the lines and the titles only settles ties.
fn pair_up(titles: [Title], lines: [Description]) -> List<Size?> {
  claim result.size == lines.size and are_paired(titles, lines, result)

  named = file_by_name(titles)
  var partners = List<Size?>.filled(lines.size, none), is_taken = List.filled(titles.size, false)
  for needed in reverse 0..=most_in_common {
    for line, wanted in lines {
      invariant are_paired(titles, lines, partners)
      invariant every partner in partners {
        if partner is some(at) { is_taken[at] }
      }

      if partners[line] is not none { continue }
      namesakes = named.get(wanted.key) else continue
      at = namesakes.first_where(
        it => not is_taken[it]
          and (wanted.binding is none or wanted.binding == titles[it].binding)
          and wanted.in_common(titles[it]) >= needed
      ) else continue
      partners[line] = at
      is_taken[at] = true
    }
  }

  partners
}

fn file_by_name(titles: [Title]) -> Map<Text, List<Size>> {
  claim every key, namesakes in result {
    every at in namesakes {
      at < titles.size and unicode.name_key(titles[at].name) == key
    }
  }

  var named = Map<Text, List<Size>>()
  for at, each in titles {
    if not each.name.is_blank() {
      named.get_or_insert(unicode.name_key(each.name), []).push(at)
    }
  }

  named
}

fn apply(target: Title, cells: [Cell], is_new: Bool = false) -> Arrival {
  claim result.title.id == target.id and result.is_new == is_new
  claim result.title.name == name_after(target.name, cells)
  claim is_measured_as(result.title, target.measured_mm, target.measured_grams, cells)
  claim result.title.keeps_track_from(target) and result.title.is_kept_alone == target.is_kept_alone
  claim result.title.choice == target.choice

  // A list that has no measurements leaves those that have been taken.
  claim if cells.all(cell => cell.field != :thickness) {
    result.title.measured_mm == target.measured_mm
  }

  claim if cells.all(cell => cell.field != :weight) {
    result.title.measured_grams == target.measured_grams
  }

  var changed = target, unread = List<Cell>()
  for cell in cells {
    if not cell.field.set(edit changed, cell.text) { unread.push(cell) }
  }

  changed.finish_edit(target)
  Arrival { title: changed, is_new, unread }
}

spec fn is_made_of(arrival: Arrival, titles: [Title], cells: [Cell]) -> Bool {
  if arrival.is_new {
    return is_measured_as(arrival.title, none, none, cells) and not arrival.title.is_marked()
  }

  any was in titles { is_update(was, cells, arrival.title) }
}

// Whether a line has a title's name, and leaves it with the measurements, the tick and the choice
// that it should.
pub spec fn is_update(was: Title, cells: [Cell], now: Title) -> Bool {
  now.id == was.id
    and unicode.name_key(name_after("", cells)) == unicode.name_key(was.name)
    and is_measured_as(now, was.measured_mm, was.measured_grams, cells)
    and now.keeps_track_from(was)
    and now.is_kept_alone == was.is_kept_alone
    and now.choice == was.choice
}

spec fn is_measured_as(
  now: Title,
  mm: MeasuredThickness?,
  grams: MeasuredWeight?,
  cells: [Cell],
) -> Bool {
  now.measured_mm == thickness_after(mm, cells) and now.measured_grams == weight_after(grams, cells)
}

// These three go through a line's cells from left to right.
spec fn name_after(was: Str, cells: [Cell]) -> Str {
  last = cells.last() else return was
  if last.field is :title {
    unicode.trim(last.text)
  } else {
    name_after(was, cells[..cells.size - 1])
  }
}

spec fn thickness_after(was: MeasuredThickness?, cells: [Cell]) -> MeasuredThickness? {
  claim if was is not none { result is not none }
  claim if cells.all(cell => cell.field != :thickness) { result == was }

  last = cells.last() else return was
  last.field.thickness_after(thickness_after(was, cells[..cells.size - 1]), last.text)
}

spec fn weight_after(was: MeasuredWeight?, cells: [Cell]) -> MeasuredWeight? {
  claim if was is not none { result is not none }
  claim if cells.all(cell => cell.field != :weight) { result == was }

  last = cells.last() else return was
  last.field.weight_after(weight_after(was, cells[..cells.size - 1]), last.text)
}

spec fn have_own_ids(titles: [Title]) -> Bool {
  every later in 0..titles.size {
    every earlier in 0..later { titles[earlier].id != titles[later].id }
  }
}

spec fn are_for_different_titles(arrivals: [Arrival]) -> Bool {
  every later in 0..arrivals.size {
    every earlier in 0..later {
      arrivals[earlier].is_new
        or arrivals[later].is_new
        or arrivals[earlier].title.id != arrivals[later].title.id
    }
  }
}

// Each line's title has its name, and its binding if it gives one. No two lines have the same
// title.
spec fn are_paired(titles: [Title], lines: [Description], partners: [Size?]) -> Bool {
  every line, partner in partners {
    if partner is some(at) {
      at < titles.size
        and unicode.name_key(titles[at].name) == lines[line].key
        and (lines[line].binding is none or lines[line].binding == titles[at].binding)
        and every earlier in 0..line { partners[earlier] != partner }
    }
  }
}
