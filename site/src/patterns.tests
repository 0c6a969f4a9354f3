const euro = Area { length: 1200, width: 800 }
const industrial = Area { length: 1200, width: 1000 }

// How many fit lengthwise, crosswise, in two blocks and in a pinwheel.
fn counts(floor: Area, item: Area) -> List<Int> {
  Pattern.all.map(pattern => pattern.arrange(floor, item)?.count else 0)
}

expect counts(euro, Area { length: 400, width: 300 }) == [6, 8, 7, 6]
expect counts(industrial, Area { length: 400, width: 300 }) == [9, 8, 10, 8]
expect counts(Area { length: 1000, width: 1000 }, Area { length: 600, width: 400 }) == [2, 2, 3, 4]
expect counts(euro, euro) == [1, 0, 0, 0]
expect counts(euro, euro.turned()) == [0, 1, 0, 0]
expect counts(euro, Area { length: 801, width: 801 }) == [0, 0, 0, 0]

test "a load sits in the middle of its floor" {
  layer = Pattern.lengthwise.arrange(euro, Area { length: 1000, width: 700 }) else panic("it fits")
  expect layer.places().map(place => (place.left, place.top)) == [(100, 50)]
}

type Small = Int where 1 <= it <= 9
type Large = Int where 1 <= it <= 30

test "no square of the floor is covered twice" (a: Large, b: Large, c: Small, d: Small) {
  for pattern in Pattern.all {
    layer =
      pattern.arrange(Area { length: a, width: b }, Area { length: c, width: d }) else continue
    var covered = Set<(Int, Int)>()
    for place in layer.places() {
      for x in place.left..place.right {
        for y in place.top..place.bottom { covered.add((x, y)) }
      }
    }

    expect covered.size == layer.count * c * d
    expect covered.all(((x, y)) => 0 <= x < a and 0 <= y < b)
  }
}

test "two blocks hold as many as the best straight cut" (a: Large, b: Large, c: Small, d: Small) {
  var most = 0
  for cut in 0..=a {
    most = max(most, (cut / c) * (b / d) + ((a - cut) / d) * (b / c))
  }

  for cut in 0..=b {
    most = max(most, (a / c) * (cut / d) + (a / d) * ((b - cut) / c))
  }

  (floor, item) = (Area { length: a, width: b }, Area { length: c, width: d })
  expect counts(floor, item)[..3].max() == most
  expect (fullest(floor, item)?.count else 0) == counts(floor, item).max()
}

// The model tries every size for the lengthwise corners, and gives the others what's left. Two
// opposite corners meet if each reaches past the middle both ways.
test "a pinwheel holds as many as its best corners do" (a: Large, b: Large, c: Small, d: Small) {
  var most = 0
  for columns in 1..=a / c {
    for rows in 1..=b / d {
      (long, wide) = (columns * c, rows * d)
      (turned_columns, turned_rows) = ((a - long) / d, (b - wide) / c)
      if turned_columns == 0 or turned_rows == 0 { continue }
      (right, bottom) = (long + turned_columns * d, wide + turned_rows * c)
      straight_meet = 2 * long > right and 2 * wide > bottom
      turned_meet = 2 * long < right and 2 * wide < bottom
      if straight_meet or turned_meet { continue }
      most = max(most, 2 * (columns * rows + turned_columns * turned_rows))
    }
  }

  expect counts(Area { length: a, width: b }, Area { length: c, width: d })[3] == most
}
