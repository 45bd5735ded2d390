// Fills, searches and changes maps of half a million entries, against a time limit.
//
// No claim limits a call's work, so this is what fails if one comes to visit every entry. That
// would be some 10^11 visits, which take far longer than the time limit, while the whole run
// otherwise takes a few seconds.

import circle_map { Arc, CircleMap, FreePart }

const key_count = 500_000
const spacing = 1_000
const period = key_count * spacing
const time_limit = 60s

// The wide entries are on a circle that's this many times as large.
const scale = Int.max_value() / period

// Each of them covers trillions of positions, and leaves just one free before the next.
const wide_width = spacing * scale - 1

fn main() {
  var deadline = Clock.monotonic() + time_limit
  var map = put_keys(deadline)
  turn_and_search(edit map, deadline)
  remove_keys(edit map, deadline)
  make_maps_of_pairs(deadline)

  deadline = Clock.monotonic() + time_limit
  var wide = book_wide_entries(deadline)
  search_wide_entries(edit wide, deadline)
  find_distant_room(edit wide, deadline)

  deadline = Clock.monotonic() + time_limit
  rebook_wide_entries(edit wide, deadline)
}

fn put_keys(deadline: MonotonicTime) -> CircleMap<Int> {
  var map = CircleMap<Int>.new(period), widest = period
  for turn in 0..key_count {
    ensure(map.put(scattered_key(turn), turn) is none, "each key is new")
    length = map.widest_gap()?.length else 0
    ensure(spacing <= length <= widest, "a put never widens the widest gap")
    ensure(Clock.monotonic() < deadline, "the puts end in time")
    widest = length
  }

  ensure(map.widest_gap() == Arc { start: 0, end: spacing, length: spacing }, "the gaps all tie")
  ensure(map.gaps().count(gap => gap.length == spacing) == key_count, "each key has a gap")
  map
}

fn turn_and_search(edit map: CircleMap<Int>, deadline: MonotonicTime) {
  for turn in 0..key_count {
    key = scattered_key(turn)
    map.rotate(key)
    map.mirror(key)
    ensure(map.get(0) == turn and map.has(key), "each value moves with its key")
    search_around(map, key)

    // This puts every entry back.
    map.rotate(-key)
    map.mirror()
    ensure(Clock.monotonic() < deadline, "the turns and searches end in time")
  }
}

// Every gap ties in the full map, so each answer is `key` or one of its neighbors.
fn search_around(map: CircleMap<Int>, key: Int) {
  before = map.wrap(key - spacing)
  after = map.wrap(key + spacing)
  ensure(map.next(key)?.key == after, "the next key is found")
  ensure(map.at_or_next(key - 1, :counterclockwise)?.key == before, "the previous key is found")
  ensure(map.nearest(key + spacing / 2)?.key == after, "a tie for nearest goes clockwise")
  ensure(map.arc(before, after).count() == 3, "an arc has its three keys")
  ensure(map.sweep(key, spacing).count() == 1, "a sweep has its one key")
  ensure(map.iter(key).first()?.key == key, "a lap begins at its start")
  ensure(map.widest_gap(key)?.end == after, "the first of the widest gaps is chosen")
  ensure(map.covering_arc(key)?.start == after, "the covering arc leaves out that gap")
}

fn remove_keys(edit map: CircleMap<Int>, deadline: MonotonicTime) {
  var widest = spacing
  for turn in 0..key_count {
    length = map.widest_gap()?.length else 0
    ensure(length >= widest, "a removal never narrows the widest gap")
    ensure(map.remove(scattered_key(turn)) == turn, "each value is back at its key")
    ensure(Clock.monotonic() < deadline, "the removals end in time")
    widest = length
  }

  ensure(widest == period and map.is_empty(), "the last key's gap was a whole turn")
}

fn make_maps_of_pairs(deadline: MonotonicTime) {
  // The clock can't be read during a call, so the size doubles, and a slow one is noticed early.
  for halvings in reverse 0..8 {
    make_from_pairs(key_count >> halvings)
    ensure(Clock.monotonic() < deadline, "the maps of pairs are made in time")
  }
}

// Each key is given twice, a period apart, so its second value is the one that's kept.
fn make_from_pairs(count: Int) {
  pairs = List.filled_by(2 * count, at => (scattered_key(at % count) - at / count * period, at))
  map = CircleMap<Int>.of_pairs(period, pairs)
  ensure(map.size() == count, "a key that's given twice has one entry")
  for turn in 0..count {
    ensure(map.get(scattered_key(turn)) == count + turn, "each key has its last value")
  }
}

fn book_wide_entries(deadline: MonotonicTime) -> CircleMap<Int> {
  var map = CircleMap<Int>.new(period * scale)
  for turn in 0..key_count {
    ensure(is_booked(edit map, scattered_key(turn) * scale, wide_width), "each stretch is free")
    ensure(Clock.monotonic() < deadline, "the bookings end in time")
  }

  map
}

// It edits the map only to try bookings that are refused.
fn search_wide_entries(edit map: CircleMap<Int>, deadline: MonotonicTime) {
  for turn in 0..key_count {
    key = scattered_key(turn) * scale
    middle = key + wide_width / 2
    ensure(
      map.get(middle) == key and map.arc(middle, key + wide_width).count() == 1,
      "an entry is found",
    )
    ensure(not is_booked(edit map, key + wide_width, map.period()), "a whole period clashes")
    ensure(
      map.free_part(middle) == FreePart { start: key + wide_width, count: 1 },
      "one position is free",
    )
    ensure(map.widest_gap(middle)?.start == map.next(middle)?.key, "a tie goes to the next key")
    ensure(map.find_room(middle, 1) == key + wide_width, "the closest room is found")
    ensure(map.find_room(middle, 2) is none, "there's no room for more")
    ensure(Clock.monotonic() < deadline, "the searches among bookings end in time")
  }
}

// Once the entry at 0 is removed, the only room is a whole turn away, past every other entry.
fn find_distant_room(edit map: CircleMap<Int>, deadline: MonotonicTime) {
  ensure(map.remove(wide_width / 2) == 0, "a removal frees a whole entry")
  ensure(map.find_room(1, wide_width + 1) == map.period() - 1, "room is found far clockwise")
  ensure(
    map.find_room(-2, wide_width + 1, :counterclockwise) == 0,
    "room is found far the other way",
  )
  ensure(Clock.monotonic() < deadline, "the long searches for room end in time")
}

// The map has no entry at 0. Each entry in turn moves to the place that the one before it left,
// which is past some 100,000 others, and is then lengthened to touch the next.
fn rebook_wide_entries(edit map: CircleMap<Int>, deadline: MonotonicTime) {
  width = spacing * scale
  for turn in 1..key_count {
    key = scattered_key(turn) * scale
    vacant = scattered_key(turn - 1) * scale
    ensure(not is_rebooked(edit map, key, vacant, map.period()), "a whole period has no room")
    ensure(is_rebooked(edit map, key, vacant, width / 2), "an entry moves far")
    ensure(is_rebooked(edit map, vacant, vacant, width), "an entry is lengthened")
    ensure(map.get(vacant + width - 1) == key and not map.has(key), "its value moves with it")
    ensure(Clock.monotonic() < deadline, "the rebookings end in time")
  }

  vacant = scattered_key(key_count - 1) * scale
  ensure(map.widest_gap()?.end == vacant + width, "the widest gap is where the last entry was")
}

// Each of the evenly spaced keys comes up once, since the factor is a prime.
fn scattered_key(turn: Int) -> Int { turn * 104_729 % key_count * spacing }

fn ensure(is_true: Bool, what: Str) {
  if is_true { return }
  Log.line("expected that {what}")
  panic("the check above failed")
}

fn is_booked(edit map: CircleMap<Int>, key: Int, width: Int) -> Bool {
  map.book(key, width, key) catch _ { return false }
  true
}

fn is_rebooked(edit map: CircleMap<Int>, position: Int, key: Int, width: Int) -> Bool {
  map.rebook(position, key, width) catch _ { return false }
  true
}
