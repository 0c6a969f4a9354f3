// What a title's measurements have changed in its packing, as the panel words it.
import ./loading { Load }
import ./outcome { Outcome, split_run }
import ./title { Title }

pub data Difference { what: Text, before: Text, after: Text }

table Figure   | label: Str {
  carton       | "Carton"
  per_carton   | "Books per carton"
  pattern      | "Pattern"
  per_pallet   | "Cartons per pallet"
  floor_spaces | "Floor spaces"
}

fn Figure.text_for(self, title: Title, load: Load?) -> Text {
  found = load else return "none"
  match self {
    :carton => found.full.carton.name
    :per_carton => found.full.books.with_commas()
    :pattern => found.pattern.label
    :per_pallet => found.cartons().with_commas()
    :floor_spaces => split_run(title, load)?.floor_spaces.with_commas() else "none"
  }
}

pub fn made_by_measuring(shown: Outcome) -> List<Difference> {
  if not shown.is_repacked() { return [] }
  Figure.all.filter_map(figure => figure.difference_in(shown))
}

fn Figure.difference_in(self, shown: Outcome) -> Difference? {
  (before, after) = (@text_for(shown.title, shown.planned), @text_for(shown.title, shown.load))
  if before != after { return Difference { what: @label, before, after } }

  // Nothing stops two cartons from having one name, and each that's added starts as "New carton".
  is_namesake = self == :carton and shown.load?.full.carton != shown.planned?.full.carton
  if is_namesake {
    Difference { what: @label, before, after: "another {after}" }
  } else {
    none
  }
}
