// Examples of making a map, and of its arithmetic on keys.

import circle_map { Arc, CircleMap, Distance, FreePart, Period }

test "the later of two values for a key is kept" {
  map = CircleMap<Text>.of_pairs(7, [(1, "first"), (8, "second")])
  expect map.size() == 1 and map.get(1) == "second"
}

expect Period.of(0) is none and Period.of(-360) is none and Period.of(1) == 1
expect Distance.of(-1) is none and Distance.of(0) == 0

test "keys are wrapped and measured, however far they are from the circle" {
  map = CircleMap<Text>.new(360)
  expect map.wrap(-361) == 359 and map.distance(10, 350, :counterclockwise) == 20
  expect map.separation(-10, 730) == 20 and map.separation(0, 180) == 180
}

test "a circle of one position holds one entry" {
  var map = CircleMap<Text>.new(1)
  map.book(5, 1, "only")
  expect map.book(0, 1, "extra") fails :clash(0)
  expect map.gaps() == [Arc { start: 0, end: 0, length: 1 }]
  expect map.free_part(0) == FreePart { start: 0, count: 0 }
  expect map.covering_arc() == Arc { start: 0, end: 0, length: 0 }
  expect map.find_room(0, 1) is none
  map.rebook(7, 3, 1)
  expect map.rebook(7, 3, 2) fails :bad_width
}
