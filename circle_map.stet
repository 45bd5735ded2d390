// An ordered map whose integer keys wrap around, as compass bearings and times of the week do.
//
// Any Int is a key, and keys that differ by whole periods are the same key. A key that the map
// returns is always from 0 to period - 1. An entry covers one or more positions, clockwise from its
// key, and no position is covered by two entries.

// The package's `must` lines are in proved.stet.
pub module

part calls/values, calls/booking
part definitions
part proofs/circle_map, proofs/gaps, proofs/room

import ./circle { Circle }
import ./frame { Frame }
import ./ring { Ring }
import ./slots { StoredEntry, Walk, stretch_of, value_of }

// The number of positions around the circle, which is at least 1.
pub type Period = circle.Period

// A number of steps around the circle, which is never negative.
pub type Distance = circle.Distance

// Either `:clockwise`, in which keys increase, or `:counterclockwise`.
pub type Direction = circle.Direction

// The `width` positions clockwise from `start`. The claims use it to say what an entry covers.
pub type Stretch = circle.Stretch

// A value that covers `width` positions, clockwise from `key`. The value is borrowed from the map.
pub data Entry<V: Owned> { key: Int, width: Int, value: read V }

fn entry_of<V: Owned>(frame: Frame, stored: StoredEntry<V>) -> Entry<V> {
  require frame.circle.is_in_range(stretch_of(stored))

  keys = frame.keys_of(stretch_of(stored))
  Entry { key: keys.start, width: keys.width, value: value_of(stored) }
}

fn Entry.stretch(self) -> Stretch { Stretch { start: @key, width: @width } }

// Part of the circle, which runs clockwise for `length` from the position `start` to `end`.
pub data Arc { start: Int, end: Int, length: Distance }

// The `count` uncovered positions of a gap, which run clockwise from `start`. If there are none,
// `start` is the gap's end.
pub data FreePart { start: Int, count: Distance }

pub type CircleMap<V: Owned> { ring: Ring<V>, frame: Frame } where ring.slots.circle == frame.circle

// Returns an empty map. To check a period that comes from outside, use `Period.of(n)`.
pub fn CircleMap.new(period: Period) -> CircleMap<V> {
  claim result.period() == period and result.size() == 0
  claim every key: Int { not result.has(key) }

  CircleMap { ring: Ring.new(Circle { period }), frame: Frame.new(Circle { period }) }
}

// Returns a map of these keys and values, each of width 1. If a key comes up twice, its later value
// is kept.
pub fn CircleMap.of_pairs(period: Period, take pairs: List<(Int, V)>) -> CircleMap<V> {
  claim result.period() == period and result.is_map_of(old pairs)

  var map = CircleMap<V>.new(period)
  for at, (key, value) in take pairs {
    invariant map.period() == period and map.is_map_of((old pairs)[..at])

    spec before = map
    _ = map.put(key, value)
    proof map.pair_is_added(before, old pairs, at)
  }

  map
}

pub fn CircleMap.period(self) -> Period { @frame.circle.period }

// Returns the number of entries.
pub fn CircleMap.size(self) -> Size { @ring.slots.size() }

pub fn CircleMap.is_empty(self) -> Bool {
  claim result == every key: Int { not @has(key) }

  proof @has_key_unless_empty()
  @size() == 0
}

// Returns the same key as a number from 0 to period - 1.
pub fn CircleMap.wrap(self, key: Int) -> Int {
  claim 0 <= result < @period() and (key - result) % @period() == 0

  @frame.circle.wrap(key)
}

// Returns how far it is from `start` to `end` in one direction, which is 0 if they're the same key.
pub fn CircleMap.distance(
  self,
  start: Int,
  end: Int,
  direction: Direction = :clockwise,
) -> Distance {
  claim result < @period()
  claim if direction == :clockwise {
    (start + result - end) % @period() == 0
  } else {
    (start - result - end) % @period() == 0
  }

  proof @frame.circle.sums_are_same(start, @wrap(start), end, @wrap(end))
  @frame.circle.distance(@wrap(start), @wrap(end), direction)
}

// Returns how far apart two keys are, by the shorter way round.
pub fn CircleMap.separation(self, a: Int, b: Int) -> Distance {
  claim result == @distance(a, b) or result == @distance(b, a)
  claim 2 * result <= @period()

  min(@distance(a, b, :clockwise), @distance(a, b, :counterclockwise))
}

// Returns the entry that covers `key`, or else the first that's met in a direction. It's none if
// the map is empty.
pub fn CircleMap.at_or_next(self, key: Int, direction: Direction = :clockwise) -> Entry<V>? {
  claim (result is none) == @is_empty()
  claim if result is some(entry) { @holds(entry) }
  claim if result is some(entry) { @is_first_from(key, entry.stretch(), direction) }
  claim if result is some(entry) { 0 <= entry.key < @period() and 1 <= entry.width <= @period() }

  stored = try @ring.slots.seek(@frame.slot_of(key), @frame.slot_direction(direction))
  proof @entry_is_held(stored)
  proof @first_slot_has_first_key(key, direction, stretch_of(stored))
  entry_of(@frame, stored)
}

// Returns the first entry past `key` in a direction. It's none if the map is empty. An entry that
// covers `key` is passed over, so it's returned only if there's no other.
pub fn CircleMap.next(self, key: Int, direction: Direction = :clockwise) -> Entry<V>? {
  claim (result is none) == @is_empty()
  claim if result is some(entry) { @holds(entry) }
  claim if result is some(entry) {
    every other: Int {
      if @has(other) and not @covers(@stretch_for(key), other) {
        0 < @reach(key, entry.stretch(), direction) <= @distance(key, other, direction)
      }
    }
  }

  first = try @at_or_next(key, direction)
  if @distance_to(key, first.stretch(), direction) > 0 { return first }
  second = try @at_or_next(@frame.circle.past(first.stretch(), direction), direction)
  proof @entry_is_passed_over(key, direction, first.stretch(), second.stretch())
  second
}

// Returns the entry that covers the closest position to `key`, or the one clockwise of it if two
// are equally close. It's none if the map is empty.
pub fn CircleMap.nearest(self, key: Int) -> Entry<V>? {
  claim (result is none) == @is_empty()
  claim if result is some(entry) { @holds(entry) }
  claim if result is some(entry) {
    every other: Int {
      if @has(other) {
        @shortest_reach(key, entry.stretch()) <= @separation(key, other)
      }
    }
  }

  // If the position that's as far clockwise has an entry, then that's the one.
  claim if result is some(entry) {
    every other: Int {
      if @has(other) and @distance(key, other) == @shortest_reach(key, entry.stretch()) {
        @covers(entry.stretch(), other)
      }
    }
  }

  ahead = try @at_or_next(key, :clockwise)
  behind = try @at_or_next(key, :counterclockwise)
  to_ahead = @distance_to(key, ahead.stretch(), :clockwise)
  to_behind = @distance_to(key, behind.stretch(), :counterclockwise)
  if to_ahead <= to_behind { ahead } else { behind }
}

fn CircleMap.distance_to(self, key: Int, stretch: Stretch, direction: Direction) -> Distance {
  require @frame.circle.is_in_range(stretch)

  claim result == @reach(key, stretch, direction)

  @frame.circle.distance_to(@wrap(key), stretch, direction)
}

// An iterator over some of a map's entries. The map can't be changed while it's in use.
pub type Entries<V: Owned> { walk: Walk<V>, frame: Frame }
  claim every stored in @walk.remaining() { @frame.circle.is_in_range(stretch_of(stored)) }

pub Entries<V> is Iterator {
  fn next(edit self) -> Entry<V>? {
    claim if result is some(entry) {
      identical((old self).remaining(), [entry] + @remaining())
    } else {
      (old self).remaining().size == 0 and @remaining().size == 0
    }

    entry_of(@frame, try @walk.next())
  }
}

// Returns every entry, in the order that they're first met on going once round from `start`.
pub fn CircleMap.iter(self, start: Int = 0, direction: Direction = :clockwise) -> Entries<V> {
  claim @is_sweep(result.remaining(), start, @period(), direction)

  @sweep(start, @period(), direction)
}

// Returns the entries that cover any position from `start` to `end`, including both, in the order
// that they're first met. If the two are the same key, as 0 and 360 are on a compass, the arc is
// that one position.
pub fn CircleMap.arc(self, start: Int, end: Int, direction: Direction = :clockwise) -> Entries<V> {
  claim @is_sweep(result.remaining(), start, @distance(start, end, direction) + 1, direction)

  @sweep(start, @distance(start, end, direction) + 1, direction)
}

// Returns the entries that cover any position less than `length` from `start` in a direction, in
// order. So a length of 0 gives none, and a length of a period or more gives each entry once.
pub fn CircleMap.sweep(
  self,
  start: Int,
  length: Distance,
  direction: Direction = :clockwise,
) -> Entries<V> {
  claim @is_sweep(result.remaining(), start, length, direction)

  count = min(length, @period())
  walk = @ring.slots.walk(@frame.slot_of(start), count, @frame.slot_direction(direction))
  entries = Entries { walk, frame: @frame }
  proof @sweep_is_kept(entries, start, length, direction)
  entries
}

// Returns the gap from each key to the next one clockwise, in the order of the keys. Their lengths
// add up to one period, unless the map is empty. A lone key's gap is a whole turn.
pub fn CircleMap.gaps(self) -> List<Arc> {
  claim result.sum(gap => gap.length) == if @is_empty() { 0 } else { @period() }
  claim every gap: Arc { result.has(gap) == @is_gap(gap) }
  claim every gap in result { @is_gap(gap) }
  claim @are_keys_in_order(result.map(gap => gap.start))

  // A clockwise lap from 0 would begin with the highest key, if that entry crossed zero.
  keys = @iter(-1, :counterclockwise).map(entry => entry.key).reversed()
  proof @lap_has_keys_in_order(@iter(-1, :counterclockwise).remaining(), keys)
  gaps = List.filled_by(keys.size, at => {
    start = keys[at]
    end = if at + 1 < keys.size { keys[at + 1] } else { keys[0] }
    Arc { start, end, length: @frame.circle.clockwise_stride(start, end) }
  })

  proof @keys_bound_the_gaps(keys, gaps)
  proof @no_gap_is_left_out(keys, gaps)
  gaps
}

// Returns the uncovered part of the gap that `key` is in, or none if the map is empty. A gap's
// start is in it and its end isn't, so the free part of `gap` is `free_part(gap.start)`.
pub fn CircleMap.free_part(self, key: Int) -> FreePart? {
  claim (result is none) == @is_empty()
  claim if result is some(free) {
    every gap: Arc {
      if @is_gap(gap) and @distance(gap.start, key) < gap.length { @is_free_part(free, gap) }
    }
  }

  before = try @at_or_next(key, :counterclockwise)
  start = @frame.circle.past(before.stretch(), :clockwise)
  after = try @at_or_next(start)
  free = FreePart { start, count: @distance(start, after.key) }
  proof @free_part_is_between(key, before.stretch(), after.stretch(), free)
  free
}

// Returns the gap with the most free positions, or none if the map is empty. Of those that tie,
// it's the first that starts at `ties_from` or clockwise of it.
pub fn CircleMap.widest_gap(self, ties_from: Int = 0) -> Arc? {
  claim (result is none) == @is_empty()
  claim if result is some(widest) { @is_gap(widest) }
  claim if result is some(widest) {
    every gap: Arc {
      if @is_gap(gap) { @is_chosen_over(widest, gap, ties_from) }
    }
  }

  // If `ties_from` is partway through an entry, that entry's gap starts behind it and comes last.
  first = try @widest_by_last_position(ties_from)
  is_behind = 0 < @distance(first.start, ties_from) < first.length and @has(ties_from)
  proof @tie_goes_by_keys(first, ties_from)
  if is_behind { @widest_by_last_position(first.end) } else { first }
}

// Returns the widest gap as the index has it. Of those that tie, that's the one after the first
// entry whose last position is at `origin` or clockwise of it.
fn CircleMap.widest_by_last_position(self, origin: Int) -> Arc? {
  claim (result is none) == @is_empty()
  claim if result is some(widest) { @is_widest_by_last_position(widest, origin) }

  proof @ring.has_hop_unless_empty()
  slots = try @ring.hops.longest(@frame.slot_of(origin), @frame.slot_direction(:clockwise))
  proof @hop_has_entries(slots.0, slots.1)
  start = (try @find_stretch(@frame.key_of(slots.0))).start
  end = @frame.key_of(slots.1)
  widest = Arc { start, end, length: @frame.circle.clockwise_stride(start, end) }

  // The gap between these keys has the hop that the index gave.
  prove @is_between_keys(widest) and @hop_of(widest) == slots
  proof @gap_has_its_hop(widest)
  prove every gap: Arc {
    if @is_gap(gap) { @ends_first(widest, gap, origin) }
  } by {
    @gap_has_its_hop(gap)
    @order_is_kept(widest, gap, origin)
  }

  widest
}

fn CircleMap.find_stretch(self, key: Int) -> Stretch? {
  claim result == @stretch_at(key)
  claim if result is some(stretch) { @frame.circle.is_in_range(stretch) }

  proof @key_has_its_slot(key)
  @frame.keys_of(stretch_of(try @ring.slots.find(@frame.slot_of(key))))
}

// Returns the shortest arc that holds every covered position, or none if the map is empty. It runs
// from the end of `widest_gap(ties_from)` to the last position of the entry at that gap's start, so
// a lone entry's is one shorter than its width.
pub fn CircleMap.covering_arc(self, ties_from: Int = 0) -> Arc? {
  claim (result is none) == @is_empty()
  claim if result is some(arc) { 0 <= arc.start < @period() and 0 <= arc.end < @period() }
  claim if result is some(arc) {
    @has(arc.start) and @has(arc.end) and arc.length == @distance(arc.start, arc.end)
  }

  claim if result is some(arc) {
    every key: Int {
      if @has(key) { @distance(arc.start, key) <= arc.length }
    }
  }

  // Wherever another arc starts, it has to be at least as long to reach every covered position.
  claim if result is some(arc) {
    every start: Int {
      any key: Int { @has(key) and @distance(start, key) >= arc.length }
    }
  }

  // Of the arcs that are as short, it's the first to end in an entry whose key is at `ties_from` or
  // clockwise of it.
  claim if result is some(arc) {
    every end: Int {
      if @can_cover_up_to(end, arc.length) {
        @distance(ties_from, @stretch_for(arc.end).start)
          <= @distance(ties_from, @stretch_for(end).start)
      }
    }
  }

  claim if result is some(arc) {
    @widest_gap(ties_from) is some(gap)
      and arc.start == gap.end
      and arc.end == @frame.circle.last(@stretch_for(gap.start))
      and arc.length == @period() - 1 - @free_count(gap)
  }

  gap = try @widest_gap(ties_from)
  proof @rest_holds_every_key(gap)
  proof @no_shorter_arc_holds_every_key(@free_count(gap))
  proof @no_tied_arc_ends_sooner(gap, ties_from)
  end = @frame.circle.edge(try @find_stretch(gap.start), :clockwise)
  Arc { start: gap.end, end, length: @distance(gap.end, end) }
}

// Moves every entry clockwise by `amount`, or counterclockwise if that's negative. It takes
// constant time.
pub fn CircleMap.rotate(edit self, amount: Int) {
  claim @period() == (old self).period() and @size() == (old self).size()
  claim every key: Int {
    every moved: Int {
      if (moved - (key + amount)) % @period() == 0 { identical(@get(moved), (old self).get(key)) }
    }
  }

  claim every key: Int {
    every moved: Int {
      if (moved - (key + amount)) % @period() == 0 and (old self).stretch_at(key) is some(was) {
        @stretch_at(moved) is some(now)
          and now.width == was.width
          and (now.start - (was.start + amount)) % @period() == 0
      }
    }
  }

  @frame = @frame.rotated(amount)
}

// Moves each covered position from `axis + n` to `axis - n`, so an entry's new key is the image of
// its last position. It takes constant time. For an axis that's halfway between `a` and `a + 1`,
// call `mirror(a)` and then `rotate(1)`.
pub fn CircleMap.mirror(edit self, axis: Int = 0) {
  claim @period() == (old self).period() and @size() == (old self).size()
  claim every key: Int {
    every moved: Int {
      if (moved - (2 * axis - key)) % @period() == 0 { identical(@get(moved), (old self).get(key)) }
    }
  }

  claim every key: Int {
    every moved: Int {
      if (moved - (2 * axis - key)) % @period() == 0 and (old self).stretch_at(key) is some(was) {
        @stretch_at(moved) is some(now)
          and now.width == was.width
          and (now.start - (2 * axis - @frame.circle.last(was))) % @period() == 0
      }
    }
  } by {
    @key_has_its_slot(moved)
    if @ring.slots.stretch_at(@frame.slot_of(moved)) is some(slots) {
      (old @frame).keys_end_at_edge(slots)
    }
  }

  @frame = @frame.mirrored(axis)
}
