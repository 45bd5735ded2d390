// Examples of making a map, and of its arithmetic on keys.

import circle_map { CircleMap, Distance, Period }

test "the later of two values for a key is kept" {
  map = CircleMap<Text>.of_pairs(7, [(1, "first"), (8, "second")])
  expect map.size() == 1 and map.get(1) == "second"
}

expect Period.of(0) is none and Period.of(-360) is none and Period.of(1) == 1
expect Distance.of(-1) is none and Distance.of(0) == 0
