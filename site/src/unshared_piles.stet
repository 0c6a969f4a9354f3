// Where the cartons stand on a part pallet that one title has to itself.
import ./layer { Place }
import ./loading { Load }
import ./solids

// Cartons that stand one on another.
pub data Pile { place: Place, cartons: Int }

// `space` is the floor that the pallet covers. The piles are listed from back to front.
pub fn piles(load: Load, cartons: Int, space: Place) -> List<Pile> {
  require 0 <= cartons <= load.cartons()
  require space.right - space.left == load.pallet.length
  require space.bottom - space.top == load.pallet.width
  claim result.sum(pile => pile.cartons) == cartons

  // No pile overhangs the pallet, is higher than a full load, or overlaps another.
  claim every pile in result {
    pile.place.is_inside(space)
      and pile.place.has_size(load.full.carton.outside())
      and 1 <= pile.cartons <= load.layers
  }

  claim every later in 0..result.size {
    every earlier in 0..later { result[earlier].place.is_behind(result[later].place) }
  }

  heights = load.layer.deal(cartons)
  var found = List<Pile>()
  for at, place in load.layer.places() {
    if heights[at] > 0 {
      found.push(Pile { place: solids.moved(place, space.left, space.top), cartons: heights[at] })
    }
  }

  found
}
