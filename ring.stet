// Values in numbered slots around a circle, with an index of the gaps between them.

part proofs/ring

import ./circle { Circle, Direction }
import ./gap_index { GapIndex }
import ./slots { Slots }

pub type Ring<V: Owned> { pub readonly slots: Slots<V>, pub readonly gaps: GapIndex }
  claim @gaps.circle == @slots.circle
  claim is_index_of(@gaps, @slots)
  claim @gaps.size() == @slots.size()

pub fn Ring.new(circle: Circle) -> Ring<V> {
  Ring { slots: Slots.new(circle), gaps: GapIndex.new(circle) }
}

pub fn Ring.update(edit self, slot: Int, change: fn(edit V)) -> Bool { @slots.update(slot, change) }

pub fn Ring.put(edit self, slot: Int, take value: V) -> V? {
  require @slots.circle.has(slot)

  if @slots.has(slot) { return @slots.put(slot, value) }

  // The new entry splits a gap in two, unless it's the first.
  before = @slots.neighbor(slot, :counterclockwise)
  after = @slots.neighbor(slot, :clockwise)
  proof @index_has_neighbors(before, after, :clockwise)
  @gaps.remove(before, after)
  @gaps.add(before, slot)
  @gaps.add(slot, after)
  _ = @slots.put(slot, value)
  proof split_keeps_index(old @gaps, @gaps, old @slots, @slots, before, slot, after)
  none
}

pub fn Ring.remove(edit self, slot: Int) -> V? {
  if not @slots.has(slot) { return none }

  // The gaps on either side become one, unless this is the last entry.
  before = @slots.neighbor(slot, :counterclockwise)
  after = @slots.neighbor(slot, :clockwise)
  proof @index_has_neighbors(before, slot, :clockwise)
  proof @index_has_neighbors(slot, after, :clockwise)
  @gaps.remove(before, slot)
  @gaps.remove(slot, after)
  if before != slot { @gaps.add(before, after) }
  removed = @slots.remove(slot)
  proof merge_keeps_index(old @gaps, @gaps, old @slots, @slots, before, slot, after)
  removed
}

// Whether the index has the gap between every two neighbors, and no others.
spec fn is_index_of<V: Owned>(gaps: GapIndex, slots: Slots<V>) -> Bool {
  opaque

  every start: Int {
    every end: Int {
      gaps.has(start, end) == are_neighbors(gaps.circle, slots, start, end)
    }
  }
}

// Whether `start` is in use, and `end` is the next slot clockwise that is.
spec fn are_neighbors<V: Owned>(circle: Circle, slots: Slots<V>, start: Int, end: Int) -> Bool {
  slots.has(start) and slots.has(end) and every other: Int {
    if slots.has(other) {
      circle.stride(start, end, :clockwise) <= circle.stride(start, other, :clockwise)
    }
  }
}
