// A set of gaps on a circle, in which the widest can be found quickly.

import sorted { SortedMap }
import ./circle { Circle, Direction }

// Each key is a gap's length and then its start, so the widest gaps come last.
pub type GapIndex { pub readonly circle: Circle, gaps: SortedMap<(Int, Int), ()> }
  claim @gaps.is_valid()
  claim every gap: (Int, Int) {
    if @gaps.has(gap) { 1 <= gap.0 <= @circle.period and @circle.has(gap.1) }
  }

pub fn GapIndex.new(circle: Circle) -> GapIndex { GapIndex { circle, gaps: SortedMap.new() } }

pub fn GapIndex.size(self) -> Size { @gaps.size }

// Adds the gap that runs clockwise from `start` to `end`.
pub fn GapIndex.add(edit self, start: Int, end: Int) {
  require @circle.has(start), @circle.has(end)

  claim every a: Int {
    every b: Int {
      @has(a, b) == ((old self).has(a, b) or (a == start and b == end))
    }
  }

  claim @size() == (old self).size() + if (old self).has(start, end) { 0 } else { 1 }

  _ = @gaps.put((@circle.gap_length(start, end), start), ())
}

pub fn GapIndex.remove(edit self, start: Int, end: Int) {
  require @circle.has(start), @circle.has(end)

  claim every a: Int {
    every b: Int {
      @has(a, b) == ((old self).has(a, b) and not (a == start and b == end))
    }
  }

  claim @size() == (old self).size() - if (old self).has(start, end) { 1 } else { 0 }

  _ = @gaps.remove((@circle.gap_length(start, end), start))
}

// Returns the two ends of the widest gap, in the order that `direction` meets them. Of those that
// tie, it's the first to begin on going round from `origin`.
pub fn GapIndex.widest(self, origin: Int, direction: Direction) -> (Int, Int)? {
  require @circle.has(origin)

  claim if result is some(ends) { @has_along(ends.0, ends.1, direction) }
  claim every start: Int {
    every end: Int {
      if @has_along(start, end, direction) {
        result is some(ends) and @comes_first(ends, (start, end), origin, direction)
      }
    }
  }

  (length, _) = (try @gaps.last()).key

  // Going counterclockwise, a gap begins at the end that its key doesn't hold.
  if direction == :clockwise {
    start = try @first_start(length, origin, direction)
    (start, @circle.advance(start, length, :clockwise))
  } else {
    start = try @first_start(length, @circle.advance(origin, length, direction), direction)
    (@circle.advance(start, length, :clockwise), start)
  }
}

// Returns the first start that's met, on going round from `origin`, among the gaps of one length.
fn GapIndex.first_start(self, length: Int, origin: Int, direction: Direction) -> Int? {
  require @circle.has(origin)

  claim if result is some(start) { @gaps.has((length, start)) }
  claim every other: Int {
    if @gaps.has((length, other)) {
      result is some(start)
        and @circle.distance(origin, start, direction) <= @circle.distance(origin, other, direction)
    }
  }

  ties = @gaps.iter().at_least((length, 0)).less_than((length, @circle.period))
  found = match direction {
    :clockwise => ties.at_least((length, origin)).first() else ties.first()
    :counterclockwise =>
      ties.at_most((length, origin)).descending().first() else ties.descending().first()
  }

  found?.key.1
}

// Whether the gap that runs clockwise from `start` to `end` is in the set.
pub spec fn GapIndex.has(self, start: Int, end: Int) -> Bool {
  opaque

  claim if result { @circle.has(start) and @circle.has(end) }

  // Numbers here have no limit, and a user's project may fail to show that they fit `@circle.has`.
  0 <= start < @circle.period
    and 0 <= end < @circle.period
    and @gaps.has((@circle.stride(start, end, :clockwise), start))
}

pub spec fn GapIndex.has_along(self, start: Int, end: Int, direction: Direction) -> Bool {
  if direction == :clockwise { @has(start, end) } else { @has(end, start) }
}

// Whether gap `a` is wider than `b`, or is as wide and begins no farther from `origin`.
pub spec fn GapIndex.comes_first(
  self,
  a: (Int, Int),
  b: (Int, Int),
  origin: Int,
  direction: Direction,
) -> Bool {
  wider_by = @circle.stride(a.0, a.1, direction) - @circle.stride(b.0, b.1, direction)
  wider_by > 0
    or (wider_by == 0
      and @circle.distance(origin, a.0, direction) <= @circle.distance(origin, b.0, direction))
}
