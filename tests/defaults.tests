// What each argument is when it's left out, which no claim says.

import circle_map { Arc, CircleMap }
import ./samples { compass, keys }

// Every gap ties on this clock, so only the default decides each answer.
test "ties and laps begin at 0 by default" {
  map = CircleMap<Text>.of_pairs(12, [(0, "twelve"), (4, "four"), (8, "eight")])
  expect map.widest_gap() == Arc { start: 0, end: 4, length: 4 }
  expect map.covering_arc() == Arc { start: 4, end: 0, length: 8 }
  expect keys(map.iter()) == [0, 4, 8]
}

// With a key at every position, a default that's off by one in either direction shows.
test "a position that's left out is exactly 0" {
  var map = CircleMap<Text>.of_pairs(361, List.filled_by(361, key => (key, "{key}")))
  expect map.widest_gap()?.start == 0 and map.covering_arc()?.end == 0
  expect map.iter().first()?.key == 0
  map.mirror()
  expect map.get(0) == "0" and map.get(-1) == "1"
}

test "a direction that's left out is clockwise" {
  map = compass()
  expect map.distance(350, 10) == 20
  expect map.at_or_next(0)?.key == 10 and map.next(10)?.key == 90
  expect keys(map.iter(0)) == [10, 90, 350]
  expect keys(map.arc(0, 90)) == [10, 90] and keys(map.sweep(0, 20)) == [10]
}
