// A set of hops on a circle, in which the longest can be found quickly. A hop runs from the last
// slot of one entry to the first slot of the next.

import sorted { SortedMap }
import ./circle { Circle, Direction }

// Each key is a hop's length and then its start, so the longest hops come last.
pub type HopIndex { pub readonly circle: Circle, hops: SortedMap<(Int, Int), ()> }
  claim @hops.is_valid()
  claim every hop: (Int, Int) {
    if @hops.has(hop) { 1 <= hop.0 <= @circle.period and @circle.has(hop.1) }
  }

pub fn HopIndex.new(circle: Circle) -> HopIndex { HopIndex { circle, hops: SortedMap.new() } }

pub fn HopIndex.size(self) -> Size { @hops.size }

// Adds the hop that runs clockwise from `start` to `end`.
pub fn HopIndex.add(edit self, start: Int, end: Int) {
  require @circle.has(start), @circle.has(end)

  claim every a: Int {
    every b: Int {
      @has(a, b) == ((old self).has(a, b) or (a == start and b == end))
    }
  }

  claim @size() == (old self).size() + if (old self).has(start, end) { 0 } else { 1 }

  _ = @hops.put((@circle.clockwise_stride(start, end), start), ())
}

pub fn HopIndex.remove(edit self, start: Int, end: Int) {
  require @circle.has(start), @circle.has(end)

  claim every a: Int {
    every b: Int {
      @has(a, b) == ((old self).has(a, b) and not (a == start and b == end))
    }
  }

  claim @size() == (old self).size() - if (old self).has(start, end) { 1 } else { 0 }

  _ = @hops.remove((@circle.clockwise_stride(start, end), start))
}

// Returns the two ends of the longest hop, in the order that `direction` meets them. Of those that
// tie, it's the first to begin on going round from `origin`.
pub fn HopIndex.longest(self, origin: Int, direction: Direction) -> (Int, Int)? {
  require @circle.has(origin)

  claim if result is some(ends) { @has_along(ends.0, ends.1, direction) }
  claim every start: Int {
    every end: Int {
      if @has_along(start, end, direction) {
        result is some(ends) and @comes_first(ends, (start, end), origin, direction)
      }
    }
  }

  (length, _) = (try @hops.last()).key

  // Going counterclockwise, a hop begins at the end that its key doesn't hold.
  if direction == :clockwise {
    start = try @first_start(length, origin, direction)
    (start, @circle.advance(start, length, :clockwise))
  } else {
    start = try @first_start(length, @circle.advance(origin, length, direction), direction)
    (@circle.advance(start, length, :clockwise), start)
  }
}

// Returns the first start that's met, on going round from `origin`, among the hops of one length.
fn HopIndex.first_start(self, length: Int, origin: Int, direction: Direction) -> Int? {
  require @circle.has(origin)

  claim if result is some(start) { @hops.has((length, start)) }
  claim every other: Int {
    if @hops.has((length, other)) {
      result is some(start)
        and @circle.distance(origin, start, direction) <= @circle.distance(origin, other, direction)
    }
  }

  ties = @hops.iter().at_least((length, 0)).less_than((length, @circle.period))
  found = match direction {
    :clockwise => ties.at_least((length, origin)).first() else ties.first()
    :counterclockwise =>
      ties.at_most((length, origin)).descending().first() else ties.descending().first()
  }

  found?.key.1
}

// Whether the hop that runs clockwise from `start` to `end` is in the set.
pub spec fn HopIndex.has(self, start: Int, end: Int) -> Bool {
  opaque

  claim if result { @circle.has(start) and @circle.has(end) }

  // Numbers here have no limit, and a user's project may fail to show that they fit `@circle.has`.
  // See "Release rules" in AGENTS.md.
  0 <= start < @circle.period
    and 0 <= end < @circle.period
    and @hops.has((@circle.stride(start, end, :clockwise), start))
}

pub spec fn HopIndex.has_along(self, start: Int, end: Int, direction: Direction) -> Bool {
  if direction == :clockwise { @has(start, end) } else { @has(end, start) }
}

// Whether hop `a` is longer than `b`, or is as long and begins no farther from `origin`.
pub spec fn HopIndex.comes_first(
  self,
  a: (Int, Int),
  b: (Int, Int),
  origin: Int,
  direction: Direction,
) -> Bool {
  longer_by = @circle.stride(a.0, a.1, direction) - @circle.stride(b.0, b.1, direction)
  longer_by > 0
    or (longer_by == 0
      and @circle.distance(origin, a.0, direction) <= @circle.distance(origin, b.0, direction))
}
