// Turns boxes that stand on a floor into SVG paths, as seen from above the floor's bottom right
// corner. A place's left and top are therefore at the back.
import ./layer { Area, Place }

// How far a step along the floor goes across the picture, and how far down it.
const across = 0.9
const down = 0.42

fn point(x: Int, y: Int, z: F64) -> Text {
  "{(F64(x - y) * across).to_fixed(1)} {(F64(x + y) * down - z).to_fixed(1)}"
}

// A viewBox that holds everything above a place, up to a height.
pub fn frame(place: Place, height: F64) -> Text {
  (left, right) = (F64(place.left - place.bottom) * across, F64(place.right - place.top) * across)
  (top, bottom) =
    (F64(place.left + place.top) * down - height, F64(place.right + place.bottom) * down)
  margin = max(right - left, bottom - top) / 50.0
  [left - margin, top - margin, right - left + 2.0 * margin, bottom - top + 2.0 * margin]
    .map(number => number.to_fixed(0))
    .join(" ")
}

// A place's outline at a height.
pub fn level(place: Place, z: F64) -> Text {
  Place { left, top, right, bottom } = place
  "M{point(left, top, z)}L{point(right, top, z)} {point(right, bottom, z)} {point(left, bottom, z)}Z"
}

// An upright face between two points of the floor.
pub fn wall(from: (Int, Int), to: (Int, Int), low: F64, high: F64) -> Text {
  "M{point(from.0, from.1, low)}L{point(to.0, to.1, low)} {point(to.0, to.1, high)} {point(from.0, from.1, high)}Z"
}

// The three faces of a box that can be seen. `seams` are the lines between the things piled in it.
pub data Solid { top: Text, front: Text, side: Text, seams: Text }

// Past this many, the seams would only blacken the pile.
const most_seams = 80

// A pile of `count` things that are each `thickness` high, and start at the height `base`.
pub fn pile(place: Place, base: F64, thickness: F64, count: Int) -> Solid {
  Place { left, top, right, bottom } = place
  high = base + thickness * F64(count)
  var seams = ""
  for below in 1..count by count.ceil_div(most_seams) {
    z = base + thickness * F64(below)
    seams += "M{point(left, bottom, z)}L{point(right, bottom, z)} {point(right, top, z)}"
  }

  Solid {
    top: level(place, high),
    front: wall((left, bottom), (right, bottom), base, high),
    side: wall((right, bottom), (right, top), base, high),
    seams,
  }
}

// The middle of a place, whose sides are these percentages of its longer and shorter ones.
pub fn middle(place: Place, longer: Int, shorter: Int) -> Place {
  (length, width) = (place.right - place.left, place.bottom - place.top)
  (x_percent, y_percent) = if length >= width { (longer, shorter) } else { (shorter, longer) }
  (x, y) = (length * (100 - x_percent) / 200, width * (100 - y_percent) / 200)
  Place {
    left: place.left + x,
    top: place.top + y,
    right: place.right - x,
    bottom: place.bottom - y,
  }
}

pub fn grown(place: Place, margin: Int) -> Place {
  Place { left, top, right, bottom } = place
  Place { left: left - margin, top: top - margin, right: right + margin, bottom: bottom + margin }
}

pub fn moved(place: Place, x: Int, y: Int) -> Place {
  Place { left, top, right, bottom } = place
  Place { left: left + x, top: top + y, right: right + x, bottom: bottom + y }
}

// Places of one size, from back to front, in about as many rows as there are columns.
pub fn in_rows(size: Area, count: Int, gap: Int) -> List<Place> {
  require count >= 0 and gap >= 0
  claim result.size == count and layer.are_back_to_front(result)
  claim every place in result {
    place.right - place.left == size.length and place.bottom - place.top == size.width
  }

  var columns = 1
  while columns * columns < count { columns += 1 }
  first = Place { left: 0, top: 0, right: size.length, bottom: size.width }
  List.filled_by(
    count,
    i => moved(first, i % columns * (size.length + gap), i / columns * (size.width + gap)),
  )
}
