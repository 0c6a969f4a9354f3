// One layer of equal rectangles on a floor: cartons on a pallet, or stacks of books in a carton.
// Lengths are in millimeters. x runs along the floor's length, and y across its width.

pub type Side = Int where 1 <= it <= 4000

pub data Area { length: Side, width: Side }

pub fn Area.turned(self) -> Area { Area { length: @width, width: @length } }

pub fn Area.is_either_way(self, other: Area) -> Bool { self == other or self == other.turned() }

// The part of the floor that something covers.
pub data Place { left: Int, top: Int, right: Int, bottom: Int }

pub spec fn Place.is_on(self, floor: Area) -> Bool {
  0 <= @left and @right <= floor.length and 0 <= @top and @bottom <= floor.width
}

pub spec fn Place.has_size(self, item: Area) -> Bool {
  (length, width) = (@right - @left, @bottom - @top)
  (length == item.length and width == item.width) or (length == item.width and width == item.length)
}

// Whether this is wholly to the left of the other or wholly above it. Then the two don't overlap,
// and this one can't hide the other from someone who stands at the floor's bottom right corner.
pub spec fn Place.is_behind(self, other: Place) -> Bool {
  @right <= other.left or @bottom <= other.top
}

pub spec fn Place.covers(self, x: Int, y: Int) -> Bool {
  @left <= x < @right and @top <= y < @bottom
}

pub type Extent = Int where 0 <= it <= 4000

// Rows and columns of items that all face the same way.
pub data Block { left: Extent, top: Extent, columns: Extent, rows: Extent, item: Area }

fn Block.count(self) -> Int { @columns * @rows }

fn Block.outline(self) -> Place {
  Place {
    left: @left,
    top: @top,
    right: @left + @columns * @item.length,
    bottom: @top + @rows * @item.width,
  }
}

pub spec fn Place.is_inside(self, outer: Place) -> Bool {
  outer.left <= @left and @right <= outer.right and outer.top <= @top and @bottom <= outer.bottom
}

pub spec fn are_back_to_front(places: [Place]) -> Bool {
  every later in 0..places.size {
    every earlier in 0..later { places[earlier].is_behind(places[later]) }
  }
}

fn Block.places(self) -> List<Place> {
  claim result.size == @count()
  claim every place in result { place.is_inside(@outline()) and place.has_size(@item) }
  claim are_back_to_front(result)

  var places = List<Place>()
  for row in 0..@rows {
    top = @top + row * @item.width
    for column in 0..@columns {
      left = @left + column * @item.length
      places.push(Place { left, top, right: left + @item.length, bottom: top + @item.width })
    }
  }

  places
}

pub spec fn is_layout(floor: Area, item: Area, blocks: [Block]) -> Bool {
  (every block in blocks {
    block.item.is_either_way(item) and block.outline().is_on(floor)
  })
    and every later in 0..blocks.size {
      every earlier in 0..later { blocks[earlier].outline().is_behind(blocks[later].outline()) }
    }
}

pub type Layer {
  pub readonly floor: Area,
  pub readonly item: Area,
  pub readonly count: Size,
  blocks: List<Block>,
}
  claim is_layout(@floor, @item, @blocks)
  claim @count >= 1 and @count == @blocks.sum(block => block.count())
  // No pattern has more than four blocks. This is only here to show that no product overflows.
  claim @count <= 4 * 4000 * 4000

pub fn Layer.new(floor: Area, item: Area, take blocks: List<Block>) -> Layer {
  proved require is_layout(floor, item, blocks)
  proved require 1 <= blocks.size <= 4 and blocks[0].columns >= 1 and blocks[0].rows >= 1
  claim result.floor == floor and result.item == item

  Layer { floor, item, count: blocks.sum(block => block.count()), blocks }
}

// Where each item goes. Every drawing is made from this list, and paints it in this order.
pub fn Layer.places(self) -> List<Place> {
  claim result.size == @count
  claim every place in result { place.is_on(@floor) and place.has_size(@item) }
  claim are_back_to_front(result)

  var places = List<Place>()
  for at, block in @blocks {
    invariant places.size == @blocks[..at].sum(done => done.count())

    places.append(block.places())
  }

  places
}

// How high each place is piled when this many items are dealt out evenly, from the back.
pub fn Layer.deal(self, items: Int) -> List<Int> {
  require items >= 0
  claim result.size == @count and result.sum() == items
  claim every height in result { height >= 0 and (height - 1) * @count < items }
  claim every place, height in result {
    height == items / @count + if place < items % @count { 1 } else { 0 }
  }

  (each, extras) = (items / @count, items % @count)
  var heights = List<Int>()
  for place in 0..@count {
    invariant heights.sum() == place * each + min(place, extras)

    heights.push(if place < extras { each + 1 } else { each })
  }

  heights
}

// No point of the floor is under two items.
pub proof fn never_overlaps(layer: Layer, first: Size, second: Size, x: Int, y: Int) {
  require first < second < layer.places().size
  claim not (layer.places()[first].covers(x, y) and layer.places()[second].covers(x, y))
}
