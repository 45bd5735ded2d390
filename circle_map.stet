// An ordered map whose integer keys wrap around, as compass bearings and times of the week do.
//
// Any Int is a key, and keys that differ by whole periods are the same key. A key that the map
// returns is always from 0 to period - 1. An entry covers one or more positions, clockwise from its
// key, and no position is covered by two entries.

// The package's `must` lines have to stay in proved.stet. See "Release rules" in AGENTS.md.
pub module

// This file makes a map and measures its circle. Its other calls are grouped by job.
part calls/values     // has, get, update, put, remove
part calls/booking    // book, rebook, find_room
part calls/search     // at_or_next, next, nearest
part calls/iteration  // iter, arc, sweep
part calls/gaps       // gaps, free_part, widest_gap, covering_arc
part calls/turning    // rotate, mirror

// These hold the terms that the claims use, and the lemmas that prove them.
part definitions
part proofs/circle_map, proofs/pairs, proofs/room, proofs/search
part proofs/gaps, proofs/widest_gap, proofs/covering_arc

import ./circle { Circle }
import ./frame { Frame }
import ./ring { Ring }
import ./slots { StoredEntry, Walk, stretch_of, value_of }

// The number of positions around the circle, which is at least 1.
pub type Period = circle.Period

// A number of steps around the circle, which is never negative.
pub type Distance = circle.Distance

// Either `:clockwise`, in which keys increase, or `:counterclockwise`.
pub type Direction = circle.Direction

// The `width` positions clockwise from `start`. The claims use it to say what an entry covers.
pub type Stretch = circle.Stretch

// A value that covers `width` positions, clockwise from `key`. The value is borrowed from the map.
pub data Entry<V: Owned> { key: Int, width: Int, value: read V }

// An ordered map around a circle. Inside it, the ring holds the entries in fixed slots, and the
// frame says which key each slot has.
pub type CircleMap<V: Owned> { ring: Ring<V>, frame: Frame } where ring.slots.circle == frame.circle

// Returns an empty map. To check a period that comes from outside, use `Period.of(n)`.
pub fn CircleMap.new(period: Period) -> CircleMap<V> {
  claim result.period() == period and result.size() == 0
  claim every key: Int { not result.has(key) }

  CircleMap { ring: Ring.new(Circle { period }), frame: Frame.new(Circle { period }) }
}

// Returns a map of these keys and values, each of width 1. If a key comes up twice, its later value
// is kept.
pub fn CircleMap.of_pairs(period: Period, take pairs: List<(Int, V)>) -> CircleMap<V> {
  claim result.period() == period and result.is_map_of(old pairs)

  var map = CircleMap<V>.new(period)
  for at, (key, value) in take pairs {
    invariant map.period() == period and map.is_map_of((old pairs)[..at])

    spec before = map
    _ = map.put(key, value)
    proof map.pair_is_added(before, old pairs, at)
  }

  map
}

pub fn CircleMap.period(self) -> Period { @frame.circle.period }

// Returns the number of entries.
pub fn CircleMap.size(self) -> Size { @ring.slots.size() }

pub fn CircleMap.is_empty(self) -> Bool {
  claim result == every key: Int { not @has(key) }

  proof @has_key_unless_empty()
  @size() == 0
}

// Returns the same key as a number from 0 to period - 1.
pub fn CircleMap.wrap(self, key: Int) -> Int {
  claim 0 <= result < @period() and (key - result) % @period() == 0

  @frame.circle.wrap(key)
}

// Returns how far it is from `start` to `end` in one direction, which is 0 if they're the same key.
pub fn CircleMap.distance(
  self,
  start: Int,
  end: Int,
  direction: Direction = :clockwise,
) -> Distance {
  claim result < @period()
  claim if direction == :clockwise {
    (start + result - end) % @period() == 0
  } else {
    (start - result - end) % @period() == 0
  }

  proof @frame.circle.sums_are_same(start, @wrap(start), end, @wrap(end))
  @frame.circle.distance(@wrap(start), @wrap(end), direction)
}

// Returns how far apart two keys are, by the shorter way round.
pub fn CircleMap.separation(self, a: Int, b: Int) -> Distance {
  claim result == @distance(a, b) or result == @distance(b, a)
  claim 2 * result <= @period()

  min(@distance(a, b, :clockwise), @distance(a, b, :counterclockwise))
}

// --- Private helpers that several parts use ---

// Returns the positions of the entry that covers `key`.
fn CircleMap.find_stretch(self, key: Int) -> Stretch? {
  claim result == @stretch_at(key)

  // This short claim removes guards. See "Release rules" in AGENTS.md.
  claim if result is some(stretch) { @frame.circle.is_in_range(stretch) }

  proof @key_has_its_slot(key)
  @frame.keys_of(stretch_of(try @ring.slots.find(@frame.slot_of(key))))
}

// Returns how far it is from `key` to any part of a stretch, which is 0 if it's inside.
fn CircleMap.distance_to(self, key: Int, stretch: Stretch, direction: Direction) -> Distance {
  require @frame.circle.is_in_range(stretch)

  claim result == @reach(key, stretch, direction)

  @frame.circle.distance_to(@wrap(key), stretch, direction)
}

// Returns a stored entry as a user sees it, with its key in place of its slot.
fn entry_of<V: Owned>(frame: Frame, stored: StoredEntry<V>) -> Entry<V> {
  require frame.circle.is_in_range(stretch_of(stored))

  keys = frame.keys_of(stretch_of(stored))
  Entry { key: keys.start, width: keys.width, value: value_of(stored) }
}

fn Entry.stretch(self) -> Stretch { Stretch { start: @key, width: @width } }
