// Examples of finding the next entry and the nearest.

import circle_map { CircleMap }
import ./samples { compass, describe, describe_at, shifts }

test "the next entry is found across zero, in either direction" {
  map = compass()
  expect map.next(350)?.key == 10 and map.at_or_next(350)?.key == 350
  expect map.next(10, :counterclockwise)?.key == 350
  expect map.at_or_next(5, :counterclockwise)?.value == "buoy"
}

test "the entry at or next from a covered position is the one that covers it" {
  map = shifts()
  expect map.at_or_next(3, each(:clockwise, :counterclockwise)).map(describe) == "night at 22 for 8"
  expect describe_at(map, 12) == "call at 18 for 1"
}

test "the next entry passes over the one that covers the position, unless that's alone" {
  var map = shifts()
  expect map.next(3)?.value == "day" and map.next(3, :counterclockwise)?.value == "call"
  _ = (map.remove(9), map.remove(18))
  expect map.next(3, each(:clockwise, :counterclockwise))?.value == "night"
}

test "a lone entry is its own neighbor" {
  map = CircleMap<Text>.of_pairs(each(1, 2, 360), [(0, "north")])
  expect map.next(0)?.key == 0 and map.next(0, :counterclockwise)?.key == 0
}

test "the nearest entry is measured to its closest position" {
  map = shifts()
  expect map.nearest(6)?.value == "night" and map.nearest(14)?.value == "day"
  expect map.nearest(7)?.value == "day"  // This is a tie.
}

test "a tie for nearest goes clockwise" {
  map = compass()
  expect map.nearest(0)?.key == 10 and map.nearest(-1)?.key == 350
  expect map.nearest(50)?.key == 90 and map.nearest(220)?.key == 350
}

test "a tie still goes clockwise in a mirrored map" {
  var map = compass()
  map.mirror()
  expect map.nearest(0)?.key == 10 and map.nearest(0)?.value == "buoy"
}

test "an empty map has no next or nearest entry" {
  map = CircleMap<Text>.new(360)
  expect map.next(0) is none and map.at_or_next(0) is none and map.nearest(0) is none
}
