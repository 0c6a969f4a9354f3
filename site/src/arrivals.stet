// Works out what a pasted list does to the titles, so that a revised schedule can be pasted over
// the last one.
import unicode
import ./entry { Field }
import ./pasted { Cell }
import ./title { Title }

// A title as it will be. `unread` has the cells that couldn't be read, which change nothing.
pub data Arrival { title: Title, is_new: Bool, unread: List<Cell> }

// A line updates the first title that has its name, and its binding if it gives one. Each title is
// updated at most once, so a second line with the same name is another title.
pub fn match_up(titles: [Title], lines: [List<Cell>]) -> List<Arrival> {
  claim result.size == lines.size

  var waiting = Map<Text, List<Title>>()
  for each in titles {
    if not each.name.is_blank() {
      waiting.get_or_insert(unicode.name_key(each.name), []).push(each)
    }
  }

  var arrivals = List<Arrival>()
  for cells in lines {
    fresh = apply(Title { id: 0 }, cells, is_new: true)
    has_binding = cells.any(cell => cell.field == :binding and cell.field.accepts(cell.text))
    edit namesakes = waiting.get_or_insert(unicode.name_key(fresh.title.name), [])
    found = namesakes.find_where(it => not has_binding or it.binding == fresh.title.binding)
    arrivals.push(if found is some(at) { apply(namesakes.remove(at), cells) } else { fresh })
  }

  arrivals
}

fn apply(take target: Title, cells: [Cell], is_new: Bool = false) -> Arrival {
  claim result.title.id == target.id

  // A list that has no measurements leaves those that have been taken.
  claim if cells.all(cell => cell.field != :thickness) {
    result.title.measured_mm == target.measured_mm
  }

  claim if cells.all(cell => cell.field != :weight) {
    result.title.measured_grams == target.measured_grams
  }

  var changed = target, unread = List<Cell>()
  for cell in cells {
    if not cell.field.set(edit changed, cell.text) { unread.push(cell) }
  }

  Arrival { title: changed, is_new, unread }
}
