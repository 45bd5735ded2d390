// Laws that cover several calls. This file isn't a `pub module`, so it's only here for its proofs.

import ./circle { Circle }
import ./circle_map { Arc, CircleMap, Direction, Distance, Entry, Period }

pub proof fn whole_periods_apart_is_the_same_key(map: CircleMap<Int>, a: Int, b: Int) {
  claim (map.wrap(a) == map.wrap(b)) == ((a - b) % map.period() == 0)
  claim if (a - b) % map.period() == 0 { identical(map.get(a), map.get(b)) }
}

// Editing a value in place changes nothing else.
pub fn overwrite(edit map: CircleMap<Int>, key: Int, new_value: Int) {
  claim map.get(key) == if (old map).has(key) { some(new_value) } else { none }
  claim map.differs_only_at(old map, key)

  _ = map.update(key, (edit value) => { value = new_value })
}

// These calls never panic or hang, even in the libraries that they use. A new call belongs here,
// unless it adds or removes entries.
pub fn calls_return(
  edit map: CircleMap<Int>,
  a: Int,
  b: Int,
  length: Distance,
  direction: Direction,
) {
  claim never panics
  claim terminates

  _ = CircleMap<Int>.new(map.period())
  _ = (map.period(), map.size(), map.is_empty(), map.has(a), map.get(a))
  _ = (map.wrap(a), map.distance(a, b, direction), map.separation(a, b))
  _ = (map.at_or_next(a, direction), map.next(a, direction), map.nearest(a))
  _ = (map.gaps(), map.widest_gap(a), map.covering_arc(a))
  for _ in map.iter(a, direction) {}
  for _ in map.arc(a, b, direction) {}
  for _ in map.sweep(a, length, direction) {}
  _ = map.update(a, (edit value) => { value = b })
  map.rotate(a)
  map.mirror(b)
}

// A SortedMap panics when it passes 2^48 entries, which is the call of `panic` that `stet add`
// reports. No machine has the memory for even this many.
const max_entries = 1 << 47

pub fn put_returns(edit map: CircleMap<Int>, key: Int, value: Int) {
  require map.size() <= max_entries

  claim never panics
  claim terminates

  _ = map.put(key, value)
}

pub fn remove_returns(edit map: CircleMap<Int>, key: Int) {
  require map.size() <= max_entries

  claim never panics
  claim terminates

  _ = map.remove(key)
}

fn rotated(map: CircleMap<Int>, amount: Int) -> CircleMap<Int> {
  var turned = copy map
  turned.rotate(amount)
  turned
}

// Whether `after` is the key that's `amount` clockwise of `before`.
spec fn is_moved(map: CircleMap<Int>, amount: Int, before: Int, after: Int) -> Bool {
  (after - (before + amount)) % map.period() == 0
}

spec fn is_moved_entry(
  map: CircleMap<Int>,
  amount: Int,
  before: Entry<Int>?,
  after: Entry<Int>?,
) -> Bool {
  a = before else return after is none
  after is some(b) and is_moved(map, amount, a.key, b.key) and a.value == b.value
}

spec fn are_moved_entries(
  map: CircleMap<Int>,
  amount: Int,
  before: [Entry<Int>],
  after: [Entry<Int>],
) -> Bool {
  after.size == before.size
    and every at in 0..before.size { is_moved_entry(map, amount, before[at], after[at]) }
}

spec fn is_moved_arc(map: CircleMap<Int>, amount: Int, before: Arc?, after: Arc?) -> Bool {
  a = before else return after is none
  after is some(b)
    and a.length == b.length
    and is_moved(map, amount, a.start, b.start)
    and is_moved(map, amount, a.end, b.end)
}

spec fn is_on_circle(map: CircleMap<Int>, arc: Arc) -> Bool {
  0 <= arc.start < map.period() and 0 <= arc.end < map.period()
}

proof fn distances_are_kept(
  map: CircleMap<Int>,
  amount: Int,
  before: (Int, Int),
  after: (Int, Int),
) {
  require is_moved(map, amount, before.0, after.0), is_moved(map, amount, before.1, after.1)

  claim map.distance(before.0, before.1) == map.distance(after.0, after.1)

  spec circle = Circle { period: map.period() }
  circle.wraps_to_rotation(before.0, amount, after.0)
  circle.wraps_to_rotation(before.1, amount, after.1)
}

pub proof fn at_or_next_rotates(
  map: CircleMap<Int>,
  amount: Int,
  key: Int,
  moved: Int,
  direction: Direction,
) {
  require is_moved(map, amount, key, moved)

  spec turned = rotated(map, amount)

  claim is_moved_entry(
    map,
    amount,
    map.at_or_next(key, direction),
    turned.at_or_next(moved, direction),
  )
}

pub proof fn next_rotates(
  map: CircleMap<Int>,
  amount: Int,
  key: Int,
  moved: Int,
  direction: Direction,
) {
  require is_moved(map, amount, key, moved)

  spec turned = rotated(map, amount)

  claim is_moved_entry(map, amount, map.next(key, direction), turned.next(moved, direction))

  spec circle = Circle { period: map.period() }
  spec past_key = circle.advance(circle.wrap(key), 1, direction)
  spec past_moved = circle.advance(circle.wrap(moved), 1, direction)
  circle.wraps_to_rotation(key, amount, moved)
  prove past_moved == circle.advance(past_key, circle.wrap(amount), :clockwise)
  at_or_next_rotates(map, amount, past_key, past_moved, direction)
}

pub proof fn nearest_rotates(map: CircleMap<Int>, amount: Int, key: Int, moved: Int) {
  require is_moved(map, amount, key, moved)

  spec turned = rotated(map, amount)

  claim is_moved_entry(map, amount, map.nearest(key), turned.nearest(moved))

  at_or_next_rotates(map, amount, key, moved, :clockwise)
  at_or_next_rotates(map, amount, key, moved, :counterclockwise)
  if map.at_or_next(key) is some(before) and turned.at_or_next(moved) is some(after) {
    distances_are_kept(map, amount, (key, before.key), (moved, after.key))
  }

  if map.at_or_next(key, :counterclockwise) is some(before)
      and turned.at_or_next(moved, :counterclockwise) is some(after) {
    distances_are_kept(map, amount, (before.key, key), (after.key, moved))
  }
}

pub proof fn widest_gap_rotates(map: CircleMap<Int>, amount: Int, key: Int, moved: Int) {
  require is_moved(map, amount, key, moved)

  spec turned = rotated(map, amount)

  claim is_moved_arc(map, amount, map.widest_gap(key), turned.widest_gap(moved))
  claim is_moved_arc(map, amount, map.covering_arc(key), turned.covering_arc(moved))

  if map.widest_gap(key) is some(before) and turned.widest_gap(moved) is some(after) {
    prove is_moved(map, amount, before.start, after.start)
    prove is_moved(map, amount, before.end, after.end)
    distances_are_kept(map, amount, (before.start, before.end), (after.start, after.end))
  }
}

// The list of gaps begins at the lowest key, so a rotation may change which gap comes first.
pub proof fn gaps_rotate(map: CircleMap<Int>, amount: Int, gap: Arc, moved: Arc) {
  require is_on_circle(map, gap), is_on_circle(map, moved), is_moved_arc(map, amount, gap, moved)

  spec turned = rotated(map, amount)

  claim map.gaps().has(gap) == turned.gaps().has(moved)

  spec circle = Circle { period: map.period() }
  distances_are_kept(map, amount, (gap.start, gap.end), (moved.start, moved.end))
  prove map.has(gap.start) == turned.has(moved.start) and map.has(gap.end) == turned.has(moved.end)
  if map.is_gap(gap) {
    prove every key in 0..map.period() {
      if turned.has(key) { not (0 < turned.distance(moved.start, key) < moved.length) }
    } by {
      key_was_moved(
        map,
        amount,
        gap.start,
        moved.start,
        circle.advance(key, circle.wrap(amount), :counterclockwise),
        key,
      )
    }
  }

  if turned.is_gap(moved) {
    prove every key in 0..map.period() {
      if map.has(key) { not (0 < map.distance(gap.start, key) < gap.length) }
    } by {
      key_was_moved(
        map,
        amount,
        gap.start,
        moved.start,
        key,
        circle.advance(key, circle.wrap(amount), :clockwise),
      )
    }
  }

  prove map.is_gap(gap) == turned.is_gap(moved)
}

proof fn key_was_moved(
  map: CircleMap<Int>,
  amount: Int,
  start: Int,
  moved_start: Int,
  key: Int,
  moved: Int,
) {
  spec circle = Circle { period: map.period() }
  spec turned = rotated(map, amount)

  require is_moved(map, amount, start, moved_start)
  require circle.has(key), moved == circle.advance(key, circle.wrap(amount), :clockwise)

  claim map.has(key) == turned.has(moved)
  claim map.distance(start, key) == turned.distance(moved_start, moved)

  distances_are_kept(map, amount, (start, key), (moved_start, moved))
}

pub proof fn sweep_rotates(
  map: CircleMap<Int>,
  amount: Int,
  key: Int,
  moved: Int,
  length: Distance,
  direction: Direction,
) {
  require is_moved(map, amount, key, moved)

  spec before = map.sweep(key, length, direction)
  spec after = rotated(map, amount).sweep(moved, length, direction)

  claim are_moved_entries(map, amount, before.remaining(), after.remaining())
}

pub proof fn arc_rotates(
  map: CircleMap<Int>,
  amount: Int,
  ends: (Int, Int),
  moved: (Int, Int),
  direction: Direction,
) {
  require is_moved(map, amount, ends.0, moved.0), is_moved(map, amount, ends.1, moved.1)

  spec before = map.arc(ends.0, ends.1, direction)
  spec after = rotated(map, amount).arc(moved.0, moved.1, direction)

  claim are_moved_entries(map, amount, before.remaining(), after.remaining())

  distances_are_kept(map, amount, ends, moved)
  sweep_rotates(
    map,
    amount,
    ends.0,
    moved.0,
    map.distance(ends.0, ends.1, direction) + 1,
    direction,
  )
}

pub proof fn iter_rotates(
  map: CircleMap<Int>,
  amount: Int,
  key: Int,
  moved: Int,
  direction: Direction,
) {
  require is_moved(map, amount, key, moved)

  spec before = map.iter(key, direction)
  spec after = rotated(map, amount).iter(moved, direction)

  claim are_moved_entries(map, amount, before.remaining(), after.remaining())

  sweep_rotates(map, amount, key, moved, map.period(), direction)
}
