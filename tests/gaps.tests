// Examples of gaps, their free parts, the widest gap and the covering arc.

import circle_map { Arc, CircleMap, FreePart }
import ./samples { compass, keys, shifts }

test "the last gap crosses zero" {
  expect compass().gaps() == [
    Arc { start: 10, end: 90, length: 80 },
    Arc { start: 90, end: 350, length: 260 },
    Arc { start: 350, end: 10, length: 20 },
  ]
}

test "a lone key's gap is a whole turn, and an empty map has no gaps" {
  var map = CircleMap<Text>.new(360)
  expect map.gaps() == []
  _ = map.put(45, "mast")
  expect map.gaps() == [Arc { start: 45, end: 45, length: 360 }]
}

test "gaps run from key to key, and each has a free part" {
  map = shifts()
  expect map.gaps() == [
    Arc { start: 9, end: 18, length: 9 },
    Arc { start: 18, end: 22, length: 4 },
    Arc { start: 22, end: 9, length: 11 },
  ]

  expect map.free_part(each(9, 11, 17)) == FreePart { start: 12, count: 6 }
  expect map.free_part(18) == FreePart { start: 19, count: 3 }
  expect map.free_part(22) == FreePart { start: 6, count: 3 }
}

test "a gap with no free position has them start at its end, and an empty map has no gap" {
  var map = shifts()
  map.book(6, 3, "morning")
  expect map.free_part(22) == FreePart { start: 6, count: 0 }
  expect CircleMap<Text>.new(24).free_part(0) is none
}

test "the widest gap follows puts and removals" {
  var map = compass()
  expect map.widest_gap() == Arc { start: 90, end: 350, length: 260 }
  _ = map.put(200, "rock")
  expect map.widest_gap() == Arc { start: 200, end: 350, length: 150 }
  _ = map.remove(350)
  expect map.widest_gap() == Arc { start: 200, end: 10, length: 170 }
}

test "the widest gap has the most free positions, and the covering arc leaves those out" {
  map = shifts()
  expect map.widest_gap() == Arc { start: 9, end: 18, length: 9 }
  expect map.covering_arc() == Arc { start: 18, end: 11, length: 17 }
}

test "of equal gaps, the widest is the first from a given position" {
  map = CircleMap<Text>.of_pairs(12, [(1, "a"), (5, "b"), (9, "c")])
  expect map.widest_gap()?.start == 1 and map.widest_gap(5)?.start == 5
  expect map.widest_gap(ties_from: 6)?.start == 9 and map.widest_gap(10)?.start == 1
}

test "a tie for the widest gap goes by keys, even from partway through an entry" {
  var map = CircleMap<Text>.new(12)
  map.book(0, 4, "long")
  map.book(7, 2, "short")
  expect map.widest_gap(0)?.start == 0 and map.widest_gap(each(1, 3, 7))?.start == 7
  expect map.widest_gap(8)?.start == 0
}

test "the covering arc holds every key" {
  map = compass()
  cover = try map.covering_arc()
  expect cover == Arc { start: 350, end: 90, length: 100 }
  expect keys(map.arc(cover.start, cover.end)) == [350, 10, 90]
}

test "a lone key is covered by an arc of length 0, and no keys by no arc" {
  var map = CircleMap<Text>.of_pairs(360, [(45, "mast")])
  expect map.covering_arc() == Arc { start: 45, end: 45, length: 0 }
  _ = map.remove(45)
  expect map.widest_gap() is none and map.covering_arc() is none
}

test "in a full map every gap ties, and the covering arc is the whole circle" {
  var map = CircleMap<Text>.new(12)
  for key in [2, 6, 10] { map.book(key, 4, "third") }
  expect map.widest_gap(10) == Arc { start: 10, end: 2, length: 4 }
  expect map.covering_arc(10) == Arc { start: 2, end: 1, length: 11 }
  expect map.widest_gap(11) == Arc { start: 2, end: 6, length: 4 }
  expect map.covering_arc(0) == Arc { start: 6, end: 5, length: 11 }
}
