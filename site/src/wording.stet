// The sentences that describe a packing.
import ./differences { Difference }
import ./entry { Field }
import ./filling { FullCarton }
import ./loading { Load }
import ./makeup { Makeup }
import ./outcome { Outcome }
import ./part_pallet { Remainder, Share }
import ./print_run { Split }
import ./proposal { Choice }
import ./shared_piles { Tier }
import ./title { Measurement, Title }
import ./totals { Totals }

// To a tenth of a kilogram. It rounds up, as a check against a limit should.
pub fn kilograms(grams: Int) -> Text {
  tenths = grams.ceil_div(100)
  "{(tenths / 10).with_commas()}.{tenths % 10}"
}

// As in "width, height and pages".
pub fn listed(names: [Text]) -> Text {
  last = names.last() else return ""
  if names.size == 1 { last } else { "{names[..names.size - 1].join(", ")} and {last}" }
}

pub fn describe_book(shown: Outcome) -> List<Text> {
  book = shown.book else return []
  estimate = shown.title.estimate()
  thickness = source(shown.title.measured_mm is not none, estimate?.thickness.text())
  weight = source(shown.title.measured_grams is not none, estimate?.grams.with_commas())
  [
    "{book.width} × {book.height} mm",
    "{book.thickness} mm thick ({thickness})",
    "{book.grams.with_commas()} g ({weight})",
  ]
}

fn source(is_measured: Bool, estimate: Text?) -> Text {
  if not is_measured { return "estimated" }
  "measured, in place of ≈{estimate else return "measured"}"
}

pub data OldMeasurement { since: Text, changes: List<Difference> }

// What has changed since each old measurement. If that's the same for both, it's said once.
pub fn describe_old(marked: Title) -> List<OldMeasurement> {
  found = Measurement.all.filter(which => marked.is_old(which)).map(which => OldMeasurement {
    since: "Since the {which.name} was measured:",
    changes: changes_between(marked.taken_of(which), marked.makeup()),
  })

  if found is [first, second] and first.changes == second.changes {
    return [OldMeasurement { ..first, since: "Since the thickness and weight were measured:" }]
  }

  found
}

fn changes_between(then: Makeup, now: Makeup) -> List<Difference> {
  Field.all
    .filter_map(field => Difference {
      what: field.label,
      before: try value_in(then, field),
      after: try value_in(now, field),
    })
    .filter(it => it.before != it.after)
}

fn value_in(book: Makeup, field: Field) -> Text? {
  match field {
    :width => book.width?.with_commas()
    :height => book.height?.with_commas()
    :pages => book.pages?.with_commas()
    :paper => book.microns?.with_commas()
    :gsm => book.gsm?.with_commas()
    :binding => book.binding.label
    :title | :run | :thickness | :weight => none
  }
}

// Which part of a choice couldn't be followed.
pub fn describe_overruled(choice: Choice, load: Load) -> Text {
  var sentences = List<Text>()
  if not Choice { ..choice, per_carton: none }.is_met_by(load) {
    sentences.push("The packing that you chose no longer works, so this takes its place.")
  }

  if choice.per_carton is some(wanted) and wanted != load.full.books {
    why = if load.full.is_limited_by_weight() { "may carry" } else { "has room for" }
    sentences.push(
      "{load.full.carton.name} {why} only {load.full.books} of this book, so it isn't packed in cartons of {wanted.with_commas()}."
    )
  }

  sentences.join(" ")
}

pub fn describe_carton(full: FullCarton) -> Text {
  sizes = full.stack_sizes().filter(size => size > 0)
  (fewest, most) = (sizes.min() else 0, sizes.max() else 0)
  each = if fewest == most { "{most}" } else { "{fewest} or {most}" }
  limit = if full.is_limited_by_weight() { ", at its weight limit" } else { "" }
  "{full.carton.name}: {sizes.size.with_noun("stack", "stacks")} of {each}, {full.percent_full()}% full{limit}"
}

pub fn describe_layer(load: Load) -> Text {
  (item, floor) = (load.layer.item, load.layer.floor)
  "{load.pattern.label}: {item.length} × {item.width} on {floor.length} × {floor.width} mm"
}

pub fn describe_pallet(load: Load) -> Text {
  limit = if load.is_limited_by_weight() { "weight" } else { "height" }
  "{load.layers.with_noun("layer", "layers")}, {load.books().with_noun("book", "books")}, limited by {limit}"
}

pub fn describe_floor(split: Split, share: Share?) -> Text {
  full = split.full_pallets.with_noun("full pallet", "full pallets")
  if share is some(own) {
    row = if own.is_counted_here() {
      "this row"
    } else {
      "the row of {own.pallet.remainders[0].name}"
    }

    shared = "{own.name()}, whose space is counted on {row}"
    return if split.full_pallets == 0 {
      "A share of {shared}"
    } else {
      "{full} and a share of {shared}"
    }
  }

  if split.floor_spaces == 0 { return "Nothing to store" }
  if split.floor_spaces == split.full_pallets { return "{full}, and nothing over" }
  if split.full_pallets == 0 { "1 part pallet" } else { "{full} and 1 part pallet" }
}

pub fn describe_remainder(split: Split) -> Text {
  cartons = split.spare_cartons.with_noun("spare carton", "spare cartons")
  "{cartons}, {split.loose_books.with_noun("loose book", "loose books")}"
}

pub fn name_layers(tier: Tier) -> Text {
  if tier.first == tier.last { "Layer {tier.first}" } else { "Layers {tier.first} to {tier.last}" }
}

// As in "13 of Ash and the carton of Cedar's 7 loose books". `titles` are in loading order.
pub fn describe_tier(tier: Tier, titles: [Remainder]) -> Text {
  parts = listed(tier.parts.map(part => {
    own = titles[part.order - 1]
    if part.is_loose {
      "the carton of {own.name}'s {own.split.loose_books.with_noun("loose book", "loose books")}"
    } else {
      "{part.cartons.with_commas()} of {own.name}"
    }
  }))

  if tier.first == tier.last { parts } else { "{parts} in each" }
}

pub fn describe_totals(totals: Totals) -> Text {
  needed = "The titles need {totals.floor_spaces.with_noun("floor space", "floor spaces")}"
  if totals.uncounted == 0 { return "{needed}." }
  "{needed}, apart from {totals.uncounted.with_commas()} that can't be counted."
}
