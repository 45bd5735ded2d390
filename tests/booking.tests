// Examples of `book` and `find_room`.

import circle_map { Arc, CircleMap, FreePart }
import ./samples { describe, describe_at, shifts, snapshot }

test "a clash names the entry that covers the first taken position, and changes nothing" {
  var map = shifts()
  expect map.book(19, 5, "extra") fails :clash(22)
  expect map.book(7, 24, "extra") fails :clash(9)
  expect map.book(22, 1, "extra") fails :clash(22)
  expect map.book(3, 9, "extra") fails :clash(22)
  expect map.size() == 3 and snapshot(map) == snapshot(shifts())
}

test "a width is refused unless it's from 1 to the period, even where it would clash" {
  var map = shifts()
  width = each(0, 25, -1, Int.min_value(), Int.max_value())
  expect map.book(each(12, 22), width, "extra") fails :bad_width
  expect map.size() == 3 and snapshot(map) == snapshot(shifts())
}

test "entries that touch stay separate" {
  var map = shifts()
  map.book(-18, 3, "day")
  expect map.size() == 4 and describe_at(map, 8) == "day at 6 for 3"
  expect map.remove(6) == "day" and map.get(5) == "night" and map.get(9) == "day"
}

test "room is found at the first key that fits, clockwise by default" {
  map = shifts()
  expect map.find_room(7, 2) == 7 and map.find_room(7, 3) == 12 and map.find_room(20, 3) == 6
  expect map.find_room(13, 6) == 12  // This is almost a whole turn on.
  expect map.find_room(8, 4, :counterclockwise) == 14
  expect CircleMap<Text>.new(24).find_room(-1, 24) == 23
}

test "there's no room for a width that's too large or below 1" {
  expect shifts().find_room(0, each(7, 0, Int.min_value(), Int.max_value())) is none
  expect CircleMap<Text>.new(24).find_room(0, each(0, 25)) is none
}

test "one entry can cover the whole of the largest circle" {
  period = Int.max_value()
  var map = CircleMap<Text>.new(period)
  map.book(-1, period, "always")
  expect map.get(12345) == "always"
  expect map.gaps() == [Arc { start: period - 1, end: period - 1, length: period }]
  expect map.free_part(-1) == FreePart { start: period - 1, count: 0 }
    and map.find_room(0, 1) is none
  expect map.covering_arc() == Arc { start: period - 1, end: period - 2, length: period - 1 }
  map.mirror(0)
  expect map.at_or_next(0)?.key == 2
}

test "a counterclockwise search for room leaves the entry that it starts in, across zero" {
  map = shifts()
  expect map.find_room(3, 3, :counterclockwise) == 19
  expect map.find_room(3, 4, :counterclockwise) == 14
}

test "a map is filled by searching from the last key that was booked" {
  var map = CircleMap<Text>.new(24), start = 0
  for name in ["Ana", "Ben", "Cy", "Di"] {
    key = map.find_room(start, 8) else break
    map.book(key, 8, name)
    start = key
  }

  expect map.iter().map(describe) == ["Ana at 0 for 8", "Ben at 8 for 8", "Cy at 16 for 8"]
  expect map.find_room(start, 8) is none
}
