// A set of gaps on a circle, in which the widest can be found quickly.

import sorted { SortedMap }
import ./circle { Circle, Direction }

// Each key is a gap's length and then its start, so the widest gaps come last.
pub type GapIndex { pub readonly circle: Circle, gaps: SortedMap<(Int, Int), ()> }
  claim @gaps.is_valid()

pub fn GapIndex.new(circle: Circle) -> GapIndex { GapIndex { circle, gaps: SortedMap.new() } }

// Adds the gap that runs clockwise from `start` to `end`.
pub fn GapIndex.add(edit self, start: Int, end: Int) {
  require @circle.has(start), @circle.has(end)

  _ = @gaps.put((@circle.gap_length(start, end), start), ())
}

pub fn GapIndex.remove(edit self, start: Int, end: Int) {
  require @circle.has(start), @circle.has(end)

  _ = @gaps.remove((@circle.gap_length(start, end), start))
}

// Returns the two ends of the widest gap, in the order that `direction` meets them. Of those that
// tie, it's the first to begin on going round from `origin`.
pub fn GapIndex.widest(self, origin: Int, direction: Direction) -> (Int, Int)? {
  require @circle.has(origin)

  (length, _) = (try @gaps.last()).key

  // Going counterclockwise, a gap begins at the end that its key doesn't hold.
  if direction == :clockwise {
    start = try @first_start(length, origin, direction)
    (start, @circle.advance(start, length, :clockwise))
  } else {
    start = try @first_start(length, @circle.advance(origin, length, direction), direction)
    (@circle.advance(start, length, :clockwise), start)
  }
}

// Returns the first start that's met, on going round from `origin`, among the gaps of one length.
fn GapIndex.first_start(self, length: Int, origin: Int, direction: Direction) -> Int? {
  require @circle.has(origin)

  ties = @gaps.iter().at_least((length, 0)).less_than((length, @circle.period))
  found = match direction {
    :clockwise => ties.at_least((length, origin)).first() else ties.first()
    :counterclockwise =>
      ties.at_most((length, origin)).descending().first() else ties.descending().first()
  }

  found?.key.1
}
