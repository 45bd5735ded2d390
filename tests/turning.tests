// Examples of rotating and mirroring.

import circle_map { Arc, CircleMap, FreePart }
import ./samples { compass, describe, describe_at, shifts, snapshot }

test "rotating moves every entry" {
  var map = compass()
  map.rotate(each(20, 380, -340))
  expect map.get(10) == "buoy" and map.get(30) == "light" and map.get(110) == "pier"
  expect not map.has(350)
}

test "mirroring swaps the two sides of the axis" {
  var map = compass()
  map.mirror(90)
  expect map.get(190) == "buoy" and map.get(170) == "light" and map.get(90) == "pier"
}

test "a mirror and a rotation by one make an axis between two positions" {
  var map = CircleMap<Text>.of_pairs(12, [(3, "left"), (4, "right")])
  map.mirror(3)
  map.rotate(1)
  expect map.get(4) == "left" and map.get(3) == "right"
}

test "a mirrored entry's key is the image of its last position" {
  var map = shifts()
  map.mirror(0)
  expect describe_at(map, 6) == "call at 6 for 1" and describe_at(map, 13) == "day at 13 for 3"
  expect describe_at(map, 19) == "night at 19 for 8"
  expect map.widest_gap() == Arc { start: 6, end: 13, length: 7 }
  expect map.free_part(6) == FreePart { start: 7, count: 6 }
  map.rotate(5)
  expect map.iter().map(entry => entry.key) == [0, 11, 18] and map.find_room(0, 4) == 12
  expect describe_at(map, 11) == "call at 11 for 1" and describe_at(map, 18) == "day at 18 for 3"
  expect describe_at(map, 0) == "night at 0 for 8"
}

test "the extremes of Int are keys, rotations and axes like any others" {
  var map = CircleMap<Text>.of_pairs(Int.max_value(), [(Int.min_value(), "last")])
  expect map.next(Int.max_value())?.key == Int.max_value() - 1
  map.rotate(Int.min_value())
  expect map.get(-2) == "last"
  map.mirror(Int.min_value())
  expect map.get(0) == "last"
}

test "a mirror and then a rotation keep every width" {
  var map = shifts()
  map.mirror(3)
  map.rotate(1)
  expect map.iter().map(describe) == ["night at 2 for 8", "call at 13 for 1", "day at 20 for 3"]
}

test "turning and changing a copy leaves the original alone" {
  original = shifts()
  var turned = copy original
  turned.rotate(1)
  expect turned.remove(10) == "day"
  expect turned.iter().map(describe) == ["night at 23 for 8", "call at 19 for 1"]
  expect turned.widest_gap() == Arc { start: 23, end: 19, length: 20 }
  expect snapshot(original) == snapshot(shifts())
  expect original.widest_gap() == Arc { start: 9, end: 18, length: 9 }
}
