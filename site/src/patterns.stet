// The simple ways to arrange a layer, which a person can stack by hand from one picture.
import json { Json }
import ./layer { Area, Block, Layer, Place }

// They're listed from the simplest, which is the one that wins a tie.
pub table Pattern | label: Str {
  lengthwise      | "Lengthwise"
  crosswise       | "Crosswise"
  two_blocks      | "Two blocks"
  pinwheel        | "Pinwheel"
}

pub Pattern is Json

// The fullest layer in this pattern, or none if the item is too large to make it.
pub fn Pattern.arrange(self, floor: Area, item: Area) -> Layer? {
  claim if result is some(layer) { layer.floor == floor and layer.item == item }
  claim if self is :lengthwise { (result is not none) == fits(item, floor) }
  claim if self is :crosswise { (result is not none) == fits(item.turned(), floor) }

  match self {
    :lengthwise => straight(floor, item, item)
    :crosswise => straight(floor, item, item.turned())
    :two_blocks => fuller(side_by_side(floor, item), one_above_another(floor, item))
    :pinwheel => fullest_pinwheel(floor, item)
  }
}

// The fullest layer in any pattern.
pub fn fullest(floor: Area, item: Area) -> Layer? {
  claim if result is some(layer) { layer.floor == floor and layer.item == item }
  claim if fits(item, floor) or fits(item.turned(), floor) { result is not none }
  claim every pattern in Pattern.all {
    if pattern.arrange(floor, item) is some(other) {
      result is some(layer) and other.count <= layer.count
    }
  }

  plain = fuller(Pattern.lengthwise.arrange(floor, item), Pattern.crosswise.arrange(floor, item))
  mixed = fuller(Pattern.two_blocks.arrange(floor, item), Pattern.pinwheel.arrange(floor, item))
  fuller(plain, mixed)
}

pub fn fits(item: Area, floor: Area) -> Bool {
  claim result == Place { left: 0, top: 0, right: item.length, bottom: item.width }.is_on(floor)

  item.length <= floor.length and item.width <= floor.width
}

// The first wins a tie.
fn fuller(take first: Layer?, take second: Layer?) -> Layer? {
  if (second?.count else 0) > (first?.count else -1) { second } else { first }
}

// As many items as fit in a part of the floor, in the middle of that part.
fn fill(left: Size, top: Size, part: Area, item: Area) -> Block {
  Block {
    left: left + part.length % item.length / 2,
    top: top + part.width % item.width / 2,
    columns: part.length / item.length,
    rows: part.width / item.width,
    item,
  }
}

fn straight(floor: Area, item: Area, facing: Area) -> Layer? {
  proved require facing.is_either_way(item)

  if not fits(facing, floor) { return none }
  Layer(floor, item, [fill(0, 0, floor, facing)])
}

// Some columns that lie lengthwise, and beside them as many as fit crosswise.
fn side_by_side(floor: Area, item: Area) -> Layer? {
  if max(item.length, item.width) > floor.width { return none }
  var best: Layer? = none
  for columns in 1..=(floor.length - item.width) / item.length {
    first = columns * item.length
    second = (floor.length - first) / item.width * item.width
    margin = (floor.length - first - second) / 2
    best = fuller(best, Layer(floor, item, [
      fill(margin, 0, Area { ..floor, length: first }, item),
      fill(margin + first, 0, Area { ..floor, length: second }, item.turned()),
    ]))
  }

  best
}

// Some rows that lie lengthwise, and below them as many as fit crosswise.
fn one_above_another(floor: Area, item: Area) -> Layer? {
  if max(item.length, item.width) > floor.length { return none }
  var best: Layer? = none
  for rows in 1..=(floor.width - item.length) / item.width {
    first = rows * item.width
    second = (floor.width - first) / item.length * item.length
    margin = (floor.width - first - second) / 2
    best = fuller(best, Layer(floor, item, [
      fill(0, margin, Area { ..floor, width: first }, item),
      fill(0, margin + first, Area { ..floor, width: second }, item.turned()),
    ]))
  }

  best
}

fn fullest_pinwheel(floor: Area, item: Area) -> Layer? {
  var best: Layer? = none
  for columns in 1..=(floor.length - item.width) / item.length {
    for rows in 1..=(floor.width - item.length) / item.width {
      corner = Area { length: columns * item.length, width: rows * item.width }
      best = fuller(best, pinwheel(floor, item, corner))
    }
  }

  best
}

// Four blocks that chase each other round the floor. Two opposite corners lie lengthwise and have
// the size of `along`, and the other two lie crosswise and take the room that's left.
fn pinwheel(floor: Area, item: Area, along: Area) -> Layer? {
  proved require fits(item, along)
  proved require along.length + item.width <= floor.length
  proved require along.width + item.length <= floor.width

  across = Area {
    length: (floor.length - along.length) / item.width * item.width,
    width: (floor.width - along.width) / item.length * item.length,
  }

  left = (floor.length - along.length - across.length) / 2
  top = (floor.width - along.width - across.width) / 2
  top_left = fill(left, top, along, item)
  top_right = fill(left + along.length, top, across, item.turned())
  bottom_left = fill(left, top + along.width, across, item.turned())
  bottom_right = fill(left + across.length, top + across.width, along, item)

  // If one pair of corners were both longer and wider than the other, they'd meet in the middle.
  if along.length >= across.length and along.width <= across.width {
    Layer(floor, item, [top_left, bottom_left, top_right, bottom_right])
  } else if along.length <= across.length and along.width >= across.width {
    Layer(floor, item, [top_left, top_right, bottom_left, bottom_right])
  } else {
    none
  }
}
