// Laws that cover several calls. This file isn't a `pub module`, so it's only here for its proofs.

// These cover every module that this one imports. In circle_map.stet, they could stop a user's
// release. See "Release rules" in AGENTS.md.
must only panic explicitly
must terminate

part proofs/rotation

import ./circle { Circle, Stretch }
import ./circle_map { Arc, CircleMap, Direction, Distance, Entry, FreePart, Period }

pub proof fn whole_periods_apart_is_the_same_key(map: CircleMap<Int>, a: Int, b: Int) {
  claim (map.wrap(a) == map.wrap(b)) == ((a - b) % map.period() == 0)
  claim if (a - b) % map.period() == 0 { identical(map.get(a), map.get(b)) }
}

// Every position that an entry covers belongs to that entry, and so to no other.
pub proof fn no_position_is_covered_twice(map: CircleMap<Int>, key: Int, other: Int) {
  claim if map.stretch_at(key) is some(stretch) and map.covers(stretch, other) {
    map.stretch_at(other) == stretch and map.get(other) == map.get(key)
  }

  map.entry_is_whole(key, other)
}

// Each entry has one gap, so this counts every entry's width and every free part once.
pub fn count_positions(map: CircleMap<Int>) -> i128 {
  claim result == if map.is_empty() { 0 } else { map.period() }

  gaps = map.gaps()
  var total: i128 = 0
  for gap in gaps {
    width = map.at_or_next(gap.start)?.width else 0
    free = map.free_part(gap.start)?.count else 0
    prove map.is_gap(gap) and map.has(gap.start)
    prove width == map.stretch_for(gap.start).width
    prove free == map.free_count(gap)
    total += i128(width) + free
  }

  total
}

pub fn offered_room_can_be_booked(
  edit map: CircleMap<Int>,
  start: Int,
  width: Int,
  direction: Direction,
) {
  claim succeeds

  if map.find_room(start, width, direction) is some(key) { map.book(key, width, 0) }
}

// Wherever a booking succeeds, a search would have offered that key or one that it meets sooner.
pub fn no_room_is_passed_over(
  edit map: CircleMap<Int>,
  key: Int,
  width: Int,
  direction: Direction,
) {
  claim if succeeds {
    every start: Int {
      (old map).find_room(start, width, direction) is some(offered)
        and (old map).distance(start, offered, direction)
          <= (old map).distance(start, key, direction)
    }
  }

  map.book(key, width, 0)
}

// Whatever is asked for, and whether or not it's refused, no other entry loses a position or its
// value, and the entry itself is still there.
pub fn rebooking_loses_nothing(edit map: CircleMap<Int>, position: Int, key: Int, width: Int) {
  claim every other: Int {
    if (old map).has(other) and (old map).stretch_at(other) != (old map).stretch_at(position) {
      map.get(other) == (old map).get(other)
        and map.stretch_at(other) == (old map).stretch_at(other)
    }
  }

  claim map.get(if succeeds { key } else { position }) == (old map).get(position)

  map.rebook(position, key, width)
}

pub fn rebooking_in_place_changes_nothing(edit map: CircleMap<Int>, position: Int, own: Stretch) {
  proved require map.stretch_at(position) == own

  claim succeeds
  claim every key: Int {
    map.get(key) == (old map).get(key) and map.stretch_at(key) == (old map).stretch_at(key)
  } by {
    (old map).entry_is_whole(position, key)
    map.entry_is_whole(own.start, key)
  }

  map.rebook(position, own.start, own.width)
}

// Editing a value in place changes nothing else.
pub fn overwrite(edit map: CircleMap<Int>, key: Int, new_value: Int) {
  claim map.get(key) == if (old map).has(key) { some(new_value) } else { none }
  claim map.differs_only_at(old map, key)

  _ = map.update(key, (edit value) => { value = new_value })
}

// These calls never panic or hang, even in the libraries that they use. A new call belongs here,
// unless it adds or removes entries.
pub fn calls_return(
  edit map: CircleMap<Int>,
  a: Int,
  b: Int,
  length: Distance,
  direction: Direction,
) {
  claim never panics
  claim terminates

  _ = CircleMap<Int>.new(map.period())
  _ = (map.period(), map.size(), map.is_empty(), map.has(a), map.get(a))
  _ = (map.wrap(a), map.distance(a, b, direction), map.separation(a, b))
  _ = (map.at_or_next(a, direction), map.next(a, direction), map.nearest(a))
  _ = (map.gaps(), map.widest_gap(a), map.covering_arc(a))
  _ = (map.free_part(a), map.find_room(a, b, direction))
  for _ in map.iter(a, direction) {}
  for _ in map.arc(a, b, direction) {}
  for _ in map.sweep(a, length, direction) {}
  _ = map.update(a, (edit value) => { value = b })
  map.rotate(a)
  map.mirror(b)
}

// A SortedMap panics when it passes 2^48 entries, which is the call of `panic` that `stet add`
// reports. No machine has the memory for even this many.
const max_entries = 1 << 47

pub fn put_returns(edit map: CircleMap<Int>, key: Int, value: Int) {
  require map.size() <= max_entries

  claim never panics
  claim terminates

  _ = map.put(key, value)
}

pub fn book_returns(edit map: CircleMap<Int>, key: Int, width: Int, value: Int) {
  require map.size() <= max_entries

  claim never panics
  claim terminates

  map.book(key, width, value)
}

pub fn rebook_returns(edit map: CircleMap<Int>, position: Int, key: Int, width: Int) {
  require map.size() <= max_entries

  claim never panics
  claim terminates

  map.rebook(position, key, width)
}

pub fn remove_returns(edit map: CircleMap<Int>, key: Int) {
  require map.size() <= max_entries

  claim never panics
  claim terminates

  _ = map.remove(key)
}

fn rotated(map: CircleMap<Int>, amount: Int) -> CircleMap<Int> {
  var turned = copy map
  turned.rotate(amount)
  turned
}

// Whether `after` is the key that's `amount` clockwise of `before`.
spec fn is_moved(map: CircleMap<Int>, amount: Int, before: Int, after: Int) -> Bool {
  (after - (before + amount)) % map.period() == 0
}

spec fn is_moved_entry(
  map: CircleMap<Int>,
  amount: Int,
  before: Entry<Int>?,
  after: Entry<Int>?,
) -> Bool {
  a = before else return after is none
  after is some(b)
    and is_moved(map, amount, a.key, b.key)
    and a.width == b.width
    and a.value == b.value
}

spec fn are_moved_entries(
  map: CircleMap<Int>,
  amount: Int,
  before: [Entry<Int>],
  after: [Entry<Int>],
) -> Bool {
  after.size == before.size
    and every at in 0..before.size { is_moved_entry(map, amount, before[at], after[at]) }
}

spec fn is_moved_arc(map: CircleMap<Int>, amount: Int, before: Arc?, after: Arc?) -> Bool {
  a = before else return after is none
  after is some(b)
    and a.length == b.length
    and is_moved(map, amount, a.start, b.start)
    and is_moved(map, amount, a.end, b.end)
}

spec fn is_on_circle(map: CircleMap<Int>, arc: Arc) -> Bool {
  0 <= arc.start < map.period() and 0 <= arc.end < map.period()
}

pub proof fn at_or_next_rotates(
  map: CircleMap<Int>,
  amount: Int,
  key: Int,
  moved: Int,
  direction: Direction,
) {
  require is_moved(map, amount, key, moved)

  spec turned = rotated(map, amount)

  claim is_moved_entry(
    map,
    amount,
    map.at_or_next(key, direction),
    turned.at_or_next(moved, direction),
  )

  spec turn = turn_of(map, amount)
  turn.is_rotation(map, turned, amount)
  turn.is_move(map, amount, key, moved)
  turn.keeps_first(map, turned, key, moved, direction)
  turn.moves_entry(map, amount, map.at_or_next(key, direction), turned.at_or_next(moved, direction))
}

pub proof fn next_rotates(
  map: CircleMap<Int>,
  amount: Int,
  key: Int,
  moved: Int,
  direction: Direction,
) {
  require is_moved(map, amount, key, moved)

  spec turned = rotated(map, amount)

  claim is_moved_entry(map, amount, map.next(key, direction), turned.next(moved, direction))

  spec turn = turn_of(map, amount)
  turn.is_rotation(map, turned, amount)
  turn.is_move(map, amount, key, moved)
  turn.keeps_next(map, turned, key, moved, direction)
  turn.moves_entry(map, amount, map.next(key, direction), turned.next(moved, direction))
}

pub proof fn nearest_rotates(map: CircleMap<Int>, amount: Int, key: Int, moved: Int) {
  require is_moved(map, amount, key, moved)

  spec turned = rotated(map, amount)

  claim is_moved_entry(map, amount, map.nearest(key), turned.nearest(moved))

  spec turn = turn_of(map, amount)
  turn.is_rotation(map, turned, amount)
  turn.is_move(map, amount, key, moved)
  turn.keeps_nearest(map, turned, key, moved)
  turn.moves_entry(map, amount, map.nearest(key), turned.nearest(moved))
}

pub proof fn free_part_rotates(map: CircleMap<Int>, amount: Int, key: Int, moved: Int) {
  require is_moved(map, amount, key, moved)

  spec turned = rotated(map, amount)

  claim if map.free_part(key) is some(before) {
    turned.free_part(moved) is some(after)
      and after.count == before.count
      and is_moved(map, amount, before.start, after.start)
  } else {
    turned.free_part(moved) is none
  }

  spec turn = turn_of(map, amount)
  turn.is_rotation(map, turned, amount)
  turn.is_move(map, amount, key, moved)
  turn.keeps_free_part(map, turned, key, moved)
}

pub proof fn find_room_rotates(
  map: CircleMap<Int>,
  amount: Int,
  key: Int,
  moved: Int,
  width: Int,
  direction: Direction,
) {
  require is_moved(map, amount, key, moved)

  spec turned = rotated(map, amount)

  claim if map.find_room(key, width, direction) is some(before) {
    turned.find_room(moved, width, direction) is some(after)
      and is_moved(map, amount, before, after)
  } else {
    turned.find_room(moved, width, direction) is none
  }

  spec turn = turn_of(map, amount)
  turn.is_rotation(map, turned, amount)
  turn.is_move(map, amount, key, moved)
  turn.keeps_found_room(map, turned, key, moved, width, direction)
  turn.undone().keeps_found_room(turned, map, moved, key, width, direction)
}

pub proof fn widest_gap_rotates(map: CircleMap<Int>, amount: Int, key: Int, moved: Int) {
  require is_moved(map, amount, key, moved)

  spec turned = rotated(map, amount)

  claim is_moved_arc(map, amount, map.widest_gap(key), turned.widest_gap(moved))
  claim is_moved_arc(map, amount, map.covering_arc(key), turned.covering_arc(moved))

  spec turn = turn_of(map, amount)
  turn.is_rotation(map, turned, amount)
  turn.is_move(map, amount, key, moved)
  turn.keeps_widest_gap(map, turned, key, moved)
  turn.keeps_covering_arc(map, turned, key, moved)
  turn.moves_arc(map, amount, map.widest_gap(key), turned.widest_gap(moved))
}

// The list of gaps begins at the lowest key, so a rotation may change which gap comes first.
pub proof fn gaps_rotate(map: CircleMap<Int>, amount: Int, gap: Arc, moved: Arc) {
  require is_on_circle(map, gap), is_on_circle(map, moved), is_moved_arc(map, amount, gap, moved)

  spec turned = rotated(map, amount)

  claim if map.gaps() returns before and turned.gaps() returns after {
    before.has(gap) == after.has(moved)
  }

  spec turn = turn_of(map, amount)
  turn.is_rotation(map, turned, amount)
  turn.is_move(map, amount, gap.start, moved.start)
  turn.is_move(map, amount, gap.end, moved.end)
  turn.keeps_gap(map, turned, gap, moved)
  turn.undone().keeps_gap(turned, map, moved, gap)
}

pub proof fn sweep_rotates(
  map: CircleMap<Int>,
  amount: Int,
  key: Int,
  moved: Int,
  length: Distance,
  direction: Direction,
) {
  require is_moved(map, amount, key, moved)

  spec before = map.sweep(key, length, direction)
  spec after = rotated(map, amount).sweep(moved, length, direction)

  claim are_moved_entries(map, amount, before.remaining(), after.remaining())
}

pub proof fn arc_rotates(
  map: CircleMap<Int>,
  amount: Int,
  ends: (Int, Int),
  moved: (Int, Int),
  direction: Direction,
) {
  require is_moved(map, amount, ends.0, moved.0), is_moved(map, amount, ends.1, moved.1)

  spec turned = rotated(map, amount)
  spec before = map.arc(ends.0, ends.1, direction)
  spec after = turned.arc(moved.0, moved.1, direction)

  claim are_moved_entries(map, amount, before.remaining(), after.remaining())

  spec turn = turn_of(map, amount)
  turn.is_rotation(map, turned, amount)
  turn.is_move(map, amount, ends.0, moved.0)
  turn.is_move(map, amount, ends.1, moved.1)
  turn.keeps_distance(map, turned, ends, moved, direction)
  sweep_rotates(
    map,
    amount,
    ends.0,
    moved.0,
    map.distance(ends.0, ends.1, direction) + 1,
    direction,
  )
}

pub proof fn iter_rotates(
  map: CircleMap<Int>,
  amount: Int,
  key: Int,
  moved: Int,
  direction: Direction,
) {
  require is_moved(map, amount, key, moved)

  spec before = map.iter(key, direction)
  spec after = rotated(map, amount).iter(moved, direction)

  claim are_moved_entries(map, amount, before.remaining(), after.remaining())

  sweep_rotates(map, amount, key, moved, map.period(), direction)
}
