import circle_map { Arc, CircleMap, Distance, Entries, Period }

fn compass() -> CircleMap<Text> {
  CircleMap<Text>.of_pairs(360, [(350, "buoy"), (10, "light"), (90, "pier")])
}

test "keys that differ by whole periods are the same key" {
  var map = compass()
  expect map.get(-10) == "buoy" and map.get(710) == "buoy" and map.get(11) is none
  expect map.put(370, "beacon") == "light" and map.size() == 3
  expect map.remove(-350) == "beacon" and not map.has(10)
}

test "the later of two values for a key is kept" {
  map = CircleMap<Text>.of_pairs(7, [(1, "first"), (8, "second")])
  expect map.size() == 1 and map.get(1) == "second"
}

test "a value can be changed in place" {
  var map = compass()
  expect map.update(450, (edit name) => name.add(" head"))
  expect not map.update(91, (edit name) => name.clear())
  expect map.get(90) == "pier head"
}

expect Period.of(0) is none and Period.of(-360) is none and Period.of(1) == 1
expect Distance.of(-1) is none and Distance.of(0) == 0

test "the next entry is found across zero, in either direction" {
  map = compass()
  expect map.next(350)?.key == 10 and map.at_or_next(350)?.key == 350
  expect map.next(10, :counterclockwise)?.key == 350
  expect map.at_or_next(5, :counterclockwise)?.value == "buoy"
}

test "a lone entry is its own neighbor" {
  map = CircleMap<Text>.of_pairs(each(1, 2, 360), [(0, "north")])
  expect map.next(0)?.key == 0 and map.next(0, :counterclockwise)?.key == 0
}

test "a tie for nearest goes clockwise" {
  map = compass()
  expect map.nearest(0)?.key == 10 and map.nearest(-1)?.key == 350
  expect map.nearest(50)?.key == 90 and map.nearest(220)?.key == 350
}

test "an empty map has no next or nearest entry" {
  map = CircleMap<Text>.new(360)
  expect map.next(0) is none and map.at_or_next(0) is none and map.nearest(0) is none
}

test "rotating moves every entry" {
  var map = compass()
  map.rotate(each(20, 380, -340))
  expect map.get(10) == "buoy" and map.get(30) == "light" and map.get(110) == "pier"
  expect not map.has(350)
}

test "mirroring swaps the two sides of the axis" {
  var map = compass()
  map.mirror(90)
  expect map.get(190) == "buoy" and map.get(170) == "light" and map.get(90) == "pier"
}

test "a tie still goes clockwise in a mirrored map" {
  var map = compass()
  map.mirror()
  expect map.nearest(0)?.key == 10 and map.nearest(0)?.value == "buoy"
}

test "a mirror and a rotation by one make an axis between two positions" {
  var map = CircleMap<Text>.of_pairs(12, [(3, "left"), (4, "right")])
  map.mirror(3)
  map.rotate(1)
  expect map.get(4) == "left" and map.get(3) == "right"
}

test "the extremes of Int are keys, rotations and axes like any others" {
  var map = CircleMap<Text>.of_pairs(Int.max_value(), [(Int.min_value(), "last")])
  expect map.next(Int.max_value())?.key == Int.max_value() - 1
  map.rotate(Int.min_value())
  expect map.get(-2) == "last"
  map.mirror(Int.min_value())
  expect map.get(0) == "last"
}

fn keys(entries: Entries<Text>) -> List<Int> { (copy entries).map(entry => entry.key) }

test "an arc may cross zero, and includes both of its ends" {
  map = compass()
  expect keys(map.arc(350, 10)) == [350, 10] and keys(map.arc(351, 9)) == []
  expect keys(map.arc(10, 350)) == [10, 90, 350]
  expect keys(map.arc(10, 350, :counterclockwise)) == [10, 350]
}

test "an arc from a key to the same key is one position" {
  map = compass()
  expect keys(map.arc(10, 370)) == [10] and keys(map.arc(0, 360)) == []
}

test "a sweep leaves out its far end, and never goes round twice" {
  map = compass()
  expect keys(map.sweep(350, 0)) == [] and keys(map.sweep(350, 20)) == [350]
  expect keys(map.sweep(350, each(360, 361, Int.max_value()))) == [350, 10, 90]
}

test "all the entries can be read from any start" {
  map = compass()
  expect keys(map.iter()) == [10, 90, 350]
  expect keys(map.iter(90, :counterclockwise)) == [90, 10, 350]
}

test "the last gap crosses zero" {
  expect compass().gaps() == [
    Arc { start: 10, end: 90, length: 80 },
    Arc { start: 90, end: 350, length: 260 },
    Arc { start: 350, end: 10, length: 20 },
  ]
}

test "a lone key's gap is a whole turn, and an empty map has no gaps" {
  var map = CircleMap<Text>.new(360)
  expect map.gaps() == []
  _ = map.put(45, "mast")
  expect map.gaps() == [Arc { start: 45, end: 45, length: 360 }]
}

test "the widest gap follows puts and removals" {
  var map = compass()
  expect map.widest_gap() == Arc { start: 90, end: 350, length: 260 }
  _ = map.put(200, "rock")
  expect map.widest_gap() == Arc { start: 200, end: 350, length: 150 }
  _ = map.remove(350)
  expect map.widest_gap() == Arc { start: 200, end: 10, length: 170 }
}

test "of equal gaps, the widest is the first from a given position" {
  map = CircleMap<Text>.of_pairs(12, [(1, "a"), (5, "b"), (9, "c")])
  expect map.widest_gap()?.start == 1 and map.widest_gap(5)?.start == 5
  expect map.widest_gap(ties_from: 6)?.start == 9 and map.widest_gap(10)?.start == 1
}

test "the covering arc holds every key" {
  map = compass()
  cover = try map.covering_arc()
  expect cover == Arc { start: 350, end: 90, length: 100 }
  expect keys(map.arc(cover.start, cover.end)) == [350, 10, 90]
}

test "a lone key is covered by an arc of length 0, and no keys by no arc" {
  var map = CircleMap<Text>.of_pairs(360, [(45, "mast")])
  expect map.covering_arc() == Arc { start: 45, end: 45, length: 0 }
  _ = map.remove(45)
  expect map.widest_gap() is none and map.covering_arc() is none
}

// Every gap ties on this clock, so only the default decides each answer.
test "ties and laps begin at 0 by default" {
  map = CircleMap<Text>.of_pairs(12, [(0, "twelve"), (4, "four"), (8, "eight")])
  expect map.widest_gap() == Arc { start: 0, end: 4, length: 4 }
  expect map.covering_arc() == Arc { start: 4, end: 0, length: 8 }
  expect keys(map.iter()) == [0, 4, 8]
}

// With a key at every position, a default that's off by one in either direction shows.
test "a position that's left out is exactly 0" {
  var map = CircleMap<Text>.of_pairs(361, List.filled_by(361, key => (key, "{key}")))
  expect map.widest_gap()?.start == 0 and map.covering_arc()?.end == 0
  expect map.iter().first()?.key == 0
  map.mirror()
  expect map.get(0) == "0" and map.get(-1) == "1"
}

test "a direction that's left out is clockwise" {
  map = compass()
  expect map.distance(350, 10) == 20
  expect map.at_or_next(0)?.key == 10 and map.next(10)?.key == 90
  expect keys(map.iter(0)) == [10, 90, 350]
  expect keys(map.arc(0, 90)) == [10, 90] and keys(map.sweep(0, 20)) == [10]
}
