// Takes the same steps on a plan and on a plain list, and compares them after each.
import json
import ./book
import ./entry { Cell, Field }
import ./fixtures { box, stock }
import ./patterns { Pattern }
import ./plan { Entry, Plan }
import ./print_run
import ./proposal { Choice }
import ./title { Measurement, Title }
import ./warehouse { Carton, Warehouse }

// There are few of each, so that steps often meet the same title or carton.
type Id = Int where 1 <= it <= 4
type Name = auk | wren
type Amount = Int where 20 <= it <= 23
type Typed = blank | mistake | number(Amount)
type Number = pages | run | thickness | weight
data Line { name: Name, binding: book.Binding?, cells: List<(Number, Typed)> } where cells.size <= 3
type Lines = List<Line> where it.size <= 3

type Step =
  | paste(Lines)
  | enter(Id, Number, Typed)
  | still_right(Id)
  | choose(Id, Id, Pattern?)
  | pack_in(Id, Id, Amount)
  | empty_box(Id, Id)
  | use_best(Id)
  | keep_alone(Id, Bool)
  | remove(Id)
  | add_carton
  | resize_carton(Id, Amount)
  | remove_carton(Id)
  | reload

fn Number.field(self) -> Field { Field.from_name(@name) else panic("each is a field") }

fn Typed.text(self) -> Text {
  match self {
    :blank => ""
    :mistake => "tbc"
    :number(amount) => "{amount}"
  }
}

fn Line.as_cells(self) -> List<Cell> {
  var cells: List<Cell> = [Cell { field: :title, text: @name.name }]
  if @binding is some(binding) { cells.push(Cell { field: :binding, text: binding.label }) }
  for (number, typed) in @cells {
    if typed is not :blank {
      cells.push(Cell { field: number.field(), text: typed.text() })
    }
  }

  cells
}

// A plain version of a plan, written from README.md. It reads no text. For each measurement of each
// title, `since` has every state that the title has been in since that was taken.
data Model {
  titles: List<Title> = [],
  cartons: List<Carton>,
  next_id: Int = 1,
  since: Map<(Int, Measurement), List<Title>> = Map(),
}

fn Model.remember(edit self) {
  for now in @titles {
    for which in Measurement.all {
      edit states = @since.get_or_insert((now.id, which), [])
      if states.any(then => value_of(then, which) != value_of(now, which)) { states.clear() }
      states.push(now)
    }
  }
}

fn value_of(state: Title, which: Measurement) -> Int? {
  if which is :thickness { state.measured_mm?.units } else { state.measured_grams }
}

// Of the fields that count, these steps only change the pages. title.tests tries the others.
fn Model.is_old(self, now: Title, which: Measurement) -> Bool {
  first = @since[(now.id, which)].filter_map(then => then.pages).first()
  value_of(now, which) is not none and now.pages is not none and now.pages != first
}

fn fill_in(edit target: Title, number: Number, amount: Amount?) {
  match number {
    :pages => target.pages = amount.map(it => book.Pages(it))
    :run => target.run = amount.map(it => print_run.PrintRun(it))
    :thickness =>
      target.measured_mm = amount.map(it => book.MeasuredThickness(book.Millimeters.units(it * 10)))
    :weight => target.measured_grams = amount.map(it => book.MeasuredWeight(it))
  }
}

// A line's last page count is the one that counts.
fn Line.in_common(self, other: Title) -> Int {
  pages = @cells.last_where(cell => cell.0 is :pages and cell.1 is :number(_))
  has_pages = pages is some((_, :number(amount))) and other.pages == Int(amount)
  (if has_pages { 1 } else { 0 }) + (if @binding is none { 0 } else { 1 })
}

// The position of each line's title. It lists every pair that's allowed, and takes the likest.
fn Model.pair_up(self, lines: [Line]) -> Map<Int, Int> {
  var pairs = List<(Int, Int, Int)>(), partners = Map<Int, Int>()
  for number, line in lines {
    for at, each in @titles {
      if each.name == line.name.name and (line.binding is none or line.binding == each.binding) {
        pairs.push((-line.in_common(each), number, at))
      }
    }
  }

  for (_, number, at) in pairs.sorted() {
    if not partners.has(number) and not partners.values().has(at) { partners[number] = at }
  }

  partners
}

fn Model.paste(edit self, lines: [Line]) {
  partners = @pair_up(lines)
  for at, line in lines {
    found = partners.get(at)
    if found is none {
      @titles.push(Title {
        id: @next_id,
        name: line.name.name,
        binding: line.binding else :paperback,
      })

      @next_id += 1
    }

    edit target = @titles[found else @titles.size - 1]
    for (number, typed) in line.cells {
      if typed is :number(amount) { fill_in(edit target, number, amount) }
    }
  }
}

fn Model.revise_choice(edit self, id: Int, revise: fn(Choice?) -> Choice?) {
  for edit each in @titles {
    if each.id == id { each.choice = revise(each.choice) }
  }
}

test "a plan agrees with a plain list after any steps" (steps: List<Step>) {
  var real = Plan(stock), model = Model { cartons: stock.cartons }
  for step in steps {
    match step {
      :paste(lines) => {
        real.take_in(lines.map(line => line.as_cells()))
        model.paste(lines)
      }
      :enter(id, number, typed) => {
        real.enter(Entry { id, field: number.field(), text: typed.text() })
        for edit each in model.titles {
          if each.id == id and typed is :blank { fill_in(edit each, number, none) }
          if each.id == id and typed is :number(amount) { fill_in(edit each, number, amount) }
        }
      }
      :still_right(id) => {
        real.accept_measurements(id)
        model.since.retain((key, _) => key.0 != id)
      }
      :choose(id, carton_id, pattern) => {
        real.choose(id, carton_id, pattern)
        model.revise_choice(id, was => Choice {
          ..(was else Choice { carton_id }),
          carton_id,
          pattern,
        })
      }
      :pack_in(id, carton_id, per_carton) => {
        real.pack_in(id, carton_id, per_carton)
        model.revise_choice(id, was => Choice {
          ..(was else Choice { carton_id }),
          carton_id,
          per_carton,
        })
      }
      :empty_box(id, carton_in_use) => {
        real.pack_in(id, carton_in_use, none)
        model.revise_choice(id, was => was.map(it => Choice { ..it, per_carton: none }))
      }
      :use_best(id) => {
        real.drop_choice(id)
        model.revise_choice(id, _ => none)
      }
      :keep_alone(id, is_ticked) => {
        real.keep_alone(id, is_ticked)
        for edit each in model.titles {
          if each.id == id { each.is_kept_alone = is_ticked }
        }
      }
      :remove(id) => {
        real.remove(Set.of([Int(id)]))
        model.titles.retain(it => it.id != id)
      }
      :add_carton => {
        real.add_carton(box)
        model.cartons.push(Carton { ..box, id: (model.cartons.last()?.id else 0) + 1 })
      }
      :resize_carton(id, height) => {
        real.update_carton(Carton { ..box, id }, Carton { ..box, id, height })
        for edit each in model.cartons {
          if each.id == id { each.height = height }
        }
      }
      :remove_carton(id) => {
        real.remove_carton(id)
        model.cartons.retain(it => it.id != id)
        for edit each in model.titles {
          if each.choice is some(choice) and choice.carton_id == id { each.choice = none }
        }
      }
      :reload => real = json.try_decode<Plan>(json.encode(real)) else panic("it reads back")
    }

    model.remember()
    expect real.titles.map(it => Title { ..it, thickness_of: none, weight_of: none })
      == model.titles
    for each in real.titles {
      for which in Measurement.all { expect each.is_old(which) == model.is_old(each, which) }
    }

    expect real.warehouse == Warehouse { ..stock, cartons: model.cartons }
  }
}
