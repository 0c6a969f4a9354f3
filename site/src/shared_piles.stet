// Where the cartons stand on a part pallet that's shared. They go on in batches, and fill each
// layer before the next.
import ./layer { Place }
import ./loading { Load }
import ./part_pallet { PartPallet, cartons_in }
import ./solids

// A title's full cartons, or its carton of loose books. Either may be empty. `order` is the title's
// place in the loading order, from 1.
pub data Batch { order: Int, is_loose: Bool, cartons: Size }

pub fn batches(shared: PartPallet) -> List<Batch> {
  // Every title's full cartons go on first, and then the loose books in the same order.
  claim result.size == 2 * shared.remainders.size
  claim every i, each in shared.loading_order() {
    result[i] == Batch { order: i + 1, is_loose: false, cartons: each.split.spare_cartons }
      and result[shared.remainders.size + i] == Batch {
        order: i + 1,
        is_loose: true,
        cartons: if each.split.loose_books > 0 { 1 } else { 0 },
      }
  }

  claim result.sum(it => it.cartons) == shared.cartons

  var full = List<Batch>(), loose = List<Batch>()
  titles = shared.loading_order()
  for i, each in titles {
    invariant full.sum(it => it.cartons) + loose.sum(it => it.cartons)
      == titles[..i].sum(cartons_in)

    full.push(Batch { order: i + 1, is_loose: false, cartons: each.split.spare_cartons })
    loose.push(Batch { order: i + 1, is_loose: true, cartons: min(each.split.loose_books, 1) })
  }

  full + loose
}

// Where the piles stand, from back to front. `space` is the floor that the pallet covers.
pub fn places(shared: PartPallet, space: Place) -> List<Place> {
  require space.right - space.left == shared.load().pallet.length
  require space.bottom - space.top == shared.load().pallet.width
  claim result.size == shared.load().layer.count and layer.are_back_to_front(result)
  claim every place in result {
    place.is_inside(space) and place.has_size(shared.load().full.carton.outside())
  }

  shared.load().layer.places().map(place => solids.moved(place, space.left, space.top))
}

// How many cartons high each pile is at first, and then after each batch. A batch is drawn from one
// level up to the next, so each carton stands on the deck or on another.
pub fn levels(shared: PartPallet) -> List<List<Int>> {
  spec load = shared.load()
  claim result.size == batches(shared).size + 1
  claim every done, heights in result {
    heights.size == load.layer.count
      and heights.sum() == batches(shared)[..done].sum(it => it.cartons)
  }

  claim every height in result[0] { height == 0 }
  claim every done in 1..result.size {
    every at, height in result[done] { result[done - 1][at] <= height }
  }

  // No layer is begun before the one under it is full, and no pile is over the height limit.
  claim every heights in result {
    every height in heights {
      is_under_limit(load, height) and every other in heights { height <= other + 1 }
    }
  }

  all = batches(shared)
  prove every done in 0..=all.size { all[..done].sum(it => it.cartons) <= shared.cartons }
  prove every cartons in 0..=shared.cartons {
    every height in load.layer.deal(cartons) { is_under_limit(load, height) }
  } by {
    stays_under_limit(shared, cartons)
  }

  List.filled_by(all.size + 1, done => shared.load().layer.deal(all[..done].sum(it => it.cartons)))
}

spec fn is_under_limit(load: Load, cartons_high: Int) -> Bool {
  load.pallet.deck + cartons_high * load.full.carton.outside_height() <= load.pallet.max_height
}

proof fn stays_under_limit(shared: PartPallet, cartons: Int) {
  require 0 <= cartons <= shared.cartons
  claim every height in shared.load().layer.deal(cartons) { is_under_limit(shared.load(), height) }

  spec layers = shared.cartons.ceil_div(shared.load().layer.count)
  prove shared.height() <= shared.load().pallet.max_height and is_under_limit(shared.load(), layers)
  prove every height in shared.load().layer.deal(cartons) { height <= layers }
}

// Layers that are alike, counted from 1 at the bottom, with the part of each batch that one has.
pub data Tier { first: Int, last: Int, parts: List<Batch> }

pub fn tiers(shared: PartPallet) -> List<Tier> {
  (all, per_layer) = (batches(shared), shared.load().layer.count)
  var found = List<Tier>()
  for number in 1..=shared.cartons.ceil_div(per_layer) {
    parts = between(all, (number - 1) * per_layer, number * per_layer)
    if found.last()?.parts == parts {
      found[found.size - 1].last = number
    } else {
      found.push(Tier { first: number, last: number, parts })
    }
  }

  found
}

// What goes on after the first `from` cartons, until there are `to`.
fn between(all: [Batch], from: Int, to: Int) -> List<Batch> {
  var parts = List<Batch>(), loaded = 0
  for batch in all {
    cartons = min(loaded + batch.cartons, to) - max(loaded, from)
    if cartons > 0 { parts.push(Batch { ..batch, cartons }) }
    loaded += batch.cartons
  }

  parts
}
