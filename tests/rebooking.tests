// Examples of moving and resizing an entry.

import circle_map { Arc, CircleMap, FreePart }
import ./samples { describe, describe_at, shifts, snapshot, values }

test "an entry is lengthened in place" {
  var map = shifts()
  map.rebook(10, 9, 5)
  expect map.get(13) == "day" and map.get(14) is none and map.size() == 3
  expect map.widest_gap() == Arc { start: 9, end: 18, length: 9 }
  expect map.free_part(9) == FreePart { start: 14, count: 4 }
}

test "a shortened entry frees the positions at both ends" {
  var map = shifts()
  map.rebook(3, 1, 4)
  expect not map.has(22) and not map.has(0) and not map.has(5)
  expect map.gaps() == [
    Arc { start: 1, end: 9, length: 8 },
    Arc { start: 9, end: 18, length: 9 },
    Arc { start: 18, end: 1, length: 7 },
  ]

  expect map.free_part(1) == FreePart { start: 5, count: 4 }
  expect map.free_part(9) == FreePart { start: 12, count: 6 }
  expect map.free_part(18) == FreePart { start: 19, count: 6 }
  expect map.widest_gap() == Arc { start: 9, end: 18, length: 9 }
  expect map.widest_gap(10) == Arc { start: 18, end: 1, length: 7 }
}

test "an entry moves to a negative key, and leaves room behind" {
  var map = shifts()
  map.rebook(18, -11, 2)
  expect describe_at(map, 13) == "call at 13 for 2" and not map.has(18)
  expect map.widest_gap() == Arc { start: 13, end: 22, length: 9 }
  expect map.free_part(13) == FreePart { start: 15, count: 7 } and map.find_room(0, 7) == 15
}

test "an entry moves past another" {
  var map = shifts()
  map.rebook(35, 19, 3)
  expect values(map.iter(0)) == ["night", "call", "day"]
  expect map.covering_arc() == Arc { start: 18, end: 5, length: 11 }
}

test "a rebooking is refused for a free position, and then for its width, and changes nothing" {
  var map = shifts()
  width = each(0, 25, -1, Int.min_value(), Int.max_value())
  expect map.rebook(7, 7, 1) fails :no_entry
  expect map.rebook(7, 7, width) fails :no_entry
  expect map.rebook(10, each(9, 18), width) fails :bad_width
  expect map.size() == 3 and snapshot(map) == snapshot(shifts())
}

test "rebooking an entry as it is changes nothing" {
  var map = shifts()
  map.rebook(10, 9, 3)
  expect map.size() == 3 and snapshot(map) == snapshot(shifts())
}

test "a rebooking onto another entry names the first in the way, and changes nothing" {
  var map = shifts()
  expect map.rebook(10, 9, 10) fails :clash(18)
  expect map.rebook(10, 7, 24) fails :clash(18)  // It passes over its own positions.
  expect map.rebook(10, 5, 7) fails :clash(22)
  expect map.rebook(18, 10, 1) fails :clash(9)
  expect map.rebook(3, 22, 12) fails :clash(9)
  expect map.size() == 3 and snapshot(map) == snapshot(shifts())
}

test "an entry can grow until it touches both neighbors" {
  var map = shifts()
  map.rebook(10, 6, 12)
  expect map.iter().map(describe) == ["night at 22 for 8", "day at 6 for 12", "call at 18 for 1"]
}

test "an entry is rebooked in a mirrored map" {
  var map = shifts()
  map.mirror(0)
  expect describe_at(map, 1) == "night at 19 for 8"
  map.rebook(1, 17, 12)
  expect map.get(4) == "night" and map.get(5) is none and map.get(16) is none
  map.mirror(0)
  expect describe_at(map, 0) == "night at 20 for 12"
}

test "an entry grows to the whole of the largest circle, and shrinks again" {
  period = Int.max_value()
  var map = CircleMap<Text>.new(period)
  _ = map.put(5, "all")
  map.rebook(5, -1, period)
  expect map.get(12345) == "all" and map.find_room(0, 1) is none
  map.rebook(0, 3, 1)
  expect map.find_room(0, period - 1) == 4
}
