// Examples of entries that cover more than one position.

import circle_map { Arc, CircleMap, Entries, Entry, FreePart }

// The night covers 22 to 5, and the day 9 to 11.
fn shifts() -> CircleMap<Text> {
  var map = CircleMap<Text>.new(24)
  map.book(22, 8, "night")
  map.book(9, 3, "day")
  _ = map.put(18, "call")
  map
}

fn describe(entry: Entry<Text>) -> Text { "{entry.value} at {entry.key} for {entry.width}" }

fn describe_at(map: CircleMap<Text>, key: Int) -> Text? { map.at_or_next(key).map(describe) }

fn snapshot(map: CircleMap<Text>) -> List<Text?> {
  List.filled_by(24, key => if map.has(key) { describe_at(map, key) } else { none })
}

test "a clash names the entry that covers the first taken position, and changes nothing" {
  var map = shifts()
  expect map.book(19, 5, "extra") fails :clash(22)
  expect map.book(7, 24, "extra") fails :clash(9)
  expect map.book(22, 1, "extra") fails :clash(22)
  expect map.book(3, 9, "extra") fails :clash(22)
  expect map.size() == 3 and snapshot(map) == snapshot(shifts())
}

test "a width is refused unless it's from 1 to the period, even where it would clash" {
  var map = shifts()
  width = each(0, 25, -1, Int.min_value(), Int.max_value())
  expect map.book(each(12, 22), width, "extra") fails :bad_width
  expect map.size() == 3 and snapshot(map) == snapshot(shifts())
}

test "entries that touch stay separate" {
  var map = shifts()
  map.book(-18, 3, "day")
  expect map.size() == 4 and describe_at(map, 8) == "day at 6 for 3"
  expect map.remove(6) == "day" and map.get(5) == "night" and map.get(9) == "day"
}

test "any covered position stands for its whole entry" {
  var map = shifts()
  expect map.get(26) == "night" and map.get(6) is none
  expect map.put(3, "late") == "night" and describe_at(map, 22) == "late at 22 for 8"
  expect map.update(11, (edit name) => name.add("time")) and map.get(9) == "daytime"
  expect map.remove(0) == "late" and not map.has(22) and not map.has(5) and map.size() == 2
}

test "the entry at or next from a covered position is the one that covers it" {
  map = shifts()
  expect map.at_or_next(3, each(:clockwise, :counterclockwise)).map(describe) == "night at 22 for 8"
  expect describe_at(map, 12) == "call at 18 for 1"
}

test "the next entry passes over the one that covers the position, unless that's alone" {
  var map = shifts()
  expect map.next(3)?.value == "day" and map.next(3, :counterclockwise)?.value == "call"
  _ = (map.remove(9), map.remove(18))
  expect map.next(3, each(:clockwise, :counterclockwise))?.value == "night"
}

test "the nearest entry is measured to its closest position" {
  map = shifts()
  expect map.nearest(6)?.value == "night" and map.nearest(14)?.value == "day"
  expect map.nearest(7)?.value == "day"  // This is a tie.
}

fn values(entries: Entries<Text>) -> List<Text> { (copy entries).map(entry => copy entry.value) }

test "an arc gives each entry that it touches once, in the order first met" {
  map = shifts()
  expect values(map.arc(4, 23)) == ["night", "day", "call"]
  expect values(map.arc(10, 3, :counterclockwise)) == ["day", "night"]
  expect values(map.arc(0, 1)) == ["night"] and values(map.arc(6, 8)) == []
  expect values(map.iter()) == ["night", "day", "call"]
}

test "a sweep of no positions gives nothing, even inside an entry" {
  expect values(shifts().sweep(3, 0, each(:clockwise, :counterclockwise))) == []
}

test "gaps run from key to key, and each has a free part" {
  map = shifts()
  expect map.gaps() == [
    Arc { start: 9, end: 18, length: 9 },
    Arc { start: 18, end: 22, length: 4 },
    Arc { start: 22, end: 9, length: 11 },
  ]

  expect map.free_part(each(9, 11, 17)) == FreePart { start: 12, count: 6 }
  expect map.free_part(18) == FreePart { start: 19, count: 3 }
  expect map.free_part(22) == FreePart { start: 6, count: 3 }
}

test "a gap with no free position has them start at its end, and an empty map has no gap" {
  var map = shifts()
  map.book(6, 3, "morning")
  expect map.free_part(22) == FreePart { start: 6, count: 0 }
  expect CircleMap<Text>.new(24).free_part(0) is none
}

test "the widest gap has the most free positions, and the covering arc leaves those out" {
  map = shifts()
  expect map.widest_gap() == Arc { start: 9, end: 18, length: 9 }
  expect map.covering_arc() == Arc { start: 18, end: 11, length: 17 }
}

test "a tie for the widest gap goes by keys, even from partway through an entry" {
  var map = CircleMap<Text>.new(12)
  map.book(0, 4, "long")
  map.book(7, 2, "short")
  expect map.widest_gap(0)?.start == 0 and map.widest_gap(each(1, 3, 7))?.start == 7
  expect map.widest_gap(8)?.start == 0
}

test "room is found at the first key that fits, clockwise by default" {
  map = shifts()
  expect map.find_room(7, 2) == 7 and map.find_room(7, 3) == 12 and map.find_room(20, 3) == 6
  expect map.find_room(13, 6) == 12  // This is almost a whole turn on.
  expect map.find_room(8, 4, :counterclockwise) == 14
  expect CircleMap<Text>.new(24).find_room(-1, 24) == 23
}

test "there's no room for a width that's too large or below 1" {
  expect shifts().find_room(0, each(7, 0, Int.min_value(), Int.max_value())) is none
  expect CircleMap<Text>.new(24).find_room(0, each(0, 25)) is none
}

test "a mirrored entry's key is the image of its last position" {
  var map = shifts()
  map.mirror(0)
  expect describe_at(map, 6) == "call at 6 for 1" and describe_at(map, 13) == "day at 13 for 3"
  expect describe_at(map, 19) == "night at 19 for 8"
  expect map.widest_gap() == Arc { start: 6, end: 13, length: 7 }
  expect map.free_part(6) == FreePart { start: 7, count: 6 }
  map.rotate(5)
  expect map.iter().map(entry => entry.key) == [0, 11, 18] and map.find_room(0, 4) == 12
  expect describe_at(map, 11) == "call at 11 for 1" and describe_at(map, 18) == "day at 18 for 3"
  expect describe_at(map, 0) == "night at 0 for 8"
}

test "one entry can cover the whole of the largest circle" {
  period = Int.max_value()
  var map = CircleMap<Text>.new(period)
  map.book(-1, period, "always")
  expect map.get(12345) == "always"
  expect map.gaps() == [Arc { start: period - 1, end: period - 1, length: period }]
  expect map.free_part(-1) == FreePart { start: period - 1, count: 0 }
    and map.find_room(0, 1) is none
  expect map.covering_arc() == Arc { start: period - 1, end: period - 2, length: period - 1 }
  map.mirror(0)
  expect map.at_or_next(0)?.key == 2
}

test "an entry is lengthened in place" {
  var map = shifts()
  map.rebook(10, 9, 5)
  expect map.get(13) == "day" and map.get(14) is none and map.size() == 3
  expect map.widest_gap() == Arc { start: 9, end: 18, length: 9 }
  expect map.free_part(9) == FreePart { start: 14, count: 4 }
}

test "a shortened entry frees the positions at both ends" {
  var map = shifts()
  map.rebook(3, 1, 4)
  expect not map.has(22) and not map.has(0) and not map.has(5)
  expect map.gaps() == [
    Arc { start: 1, end: 9, length: 8 },
    Arc { start: 9, end: 18, length: 9 },
    Arc { start: 18, end: 1, length: 7 },
  ]

  expect map.free_part(1) == FreePart { start: 5, count: 4 }
  expect map.free_part(9) == FreePart { start: 12, count: 6 }
  expect map.free_part(18) == FreePart { start: 19, count: 6 }
  expect map.widest_gap() == Arc { start: 9, end: 18, length: 9 }
  expect map.widest_gap(10) == Arc { start: 18, end: 1, length: 7 }
}

test "an entry moves to a negative key, and leaves room behind" {
  var map = shifts()
  map.rebook(18, -11, 2)
  expect describe_at(map, 13) == "call at 13 for 2" and not map.has(18)
  expect map.widest_gap() == Arc { start: 13, end: 22, length: 9 }
  expect map.free_part(13) == FreePart { start: 15, count: 7 } and map.find_room(0, 7) == 15
}

test "an entry moves past another" {
  var map = shifts()
  map.rebook(35, 19, 3)
  expect values(map.iter(0)) == ["night", "call", "day"]
  expect map.covering_arc() == Arc { start: 18, end: 5, length: 11 }
}

test "a rebooking is refused for a free position, and then for its width, and changes nothing" {
  var map = shifts()
  width = each(0, 25, -1, Int.min_value(), Int.max_value())
  expect map.rebook(7, 7, 1) fails :no_entry
  expect map.rebook(7, 7, width) fails :no_entry
  expect map.rebook(10, each(9, 18), width) fails :bad_width
  expect map.size() == 3 and snapshot(map) == snapshot(shifts())
}

test "rebooking an entry as it is changes nothing" {
  var map = shifts()
  map.rebook(10, 9, 3)
  expect map.size() == 3 and snapshot(map) == snapshot(shifts())
}

test "a rebooking onto another entry names the first in the way, and changes nothing" {
  var map = shifts()
  expect map.rebook(10, 9, 10) fails :clash(18)
  expect map.rebook(10, 7, 24) fails :clash(18)  // It passes over its own positions.
  expect map.rebook(10, 5, 7) fails :clash(22)
  expect map.rebook(18, 10, 1) fails :clash(9)
  expect map.rebook(3, 22, 12) fails :clash(9)
  expect map.size() == 3 and snapshot(map) == snapshot(shifts())
}

test "an entry can grow until it touches both neighbors" {
  var map = shifts()
  map.rebook(10, 6, 12)
  expect map.iter().map(describe) == ["night at 22 for 8", "day at 6 for 12", "call at 18 for 1"]
}

test "an entry is rebooked in a mirrored map" {
  var map = shifts()
  map.mirror(0)
  expect describe_at(map, 1) == "night at 19 for 8"
  map.rebook(1, 17, 12)
  expect map.get(4) == "night" and map.get(5) is none and map.get(16) is none
  map.mirror(0)
  expect describe_at(map, 0) == "night at 20 for 12"
}

test "an entry grows to the whole of the largest circle, and shrinks again" {
  period = Int.max_value()
  var map = CircleMap<Text>.new(period)
  _ = map.put(5, "all")
  map.rebook(5, -1, period)
  expect map.get(12345) == "all" and map.find_room(0, 1) is none
  map.rebook(0, 3, 1)
  expect map.find_room(0, period - 1) == 4
}

port Desk {
  hand_back(number: Int)
}

type FakeDesk {}

FakeDesk is Desk {
  fn hand_back(self, _number: Int) {}
}

unique type Badge { number: Int } cleanup Desk.hand_back(number)

test "a value that can't be copied is kept, whether or not it moves" with Desk = FakeDesk {} {
  var map = CircleMap<Badge>.new(24)
  map.book(9, 3, Badge { number: 1 })
  map.book(18, 1, Badge { number: 2 })
  map.rebook(10, 20, 8)
  expect map.rebook(20, 20, 0) fails :bad_width
  expect map.rebook(20, 17, 8) fails :clash(18)
  expect Desk.hand_back never called
  expect map.get(3)?.number == 1 and map.get(18)?.number == 2
  _ = map.remove(3)
  expect Desk.hand_back.calls.map(call => call.args.number) == [1]
}

test "a refused booking drops the value that it was given" with Desk = FakeDesk {} {
  var map = CircleMap<Badge>.new(24)
  map.book(9, 3, Badge { number: 1 })
  expect map.find_room(10, 3) == 12
  expect map.book(10, 3, Badge { number: 2 }) fails :clash(9)
  expect Desk.hand_back.calls.map(call => call.args.number) == [2]
}
