// What follows from there being no overlap: that entries are met in the order of their starts.

part of slots

proof fn Slots.are_apart(self, a: Stretch, b: Stretch) {
  require @is_entry(a), @is_entry(b)

  claim @circle.is_in_range(a) and @circle.is_in_range(b)
  claim a.width <= @circle.stride(a.start, b.start, :clockwise)
  claim b.width <= @circle.stride(b.start, a.start, :clockwise)
  claim a == b or a.start != b.start
}

// A stretch that's stored or free overlaps no other.
proof fn Slots.can_hold(self, stretch: Stretch) {
  require @is_entry(stretch) or @is_free(stretch)

  claim every other: Stretch {
    if @is_entry(other) {
      stretch.width <= @circle.stride(stretch.start, other.start, :clockwise)
        and other.width <= @circle.stride(other.start, stretch.start, :clockwise)
        and (other == stretch or other.start != stretch.start)
    }
  } by {
    prove @stretch_at(other.start) == other
    if not @is_entry(stretch) { prove @stretch_at(stretch.start) is none }
  }
}

proof fn Slots.next_start_is_met_first(self, slot: Int, direction: Direction, found: Stretch) {
  require @circle.has(slot), @is_entry(found), @is_next_start(slot, direction, found.start)
  require direction == :counterclockwise or @stretch_at(slot) is none

  claim every other in 0..@circle.period {
    if @stretch_at(other) is not none {
      @circle.reach(slot, found, direction) <= @circle.distance(slot, other, direction)
    }
  }
}

// Whether `origin` and `length` give the arc that `walk` makes of `start` and `count`.
spec fn Slots.is_lengthened(
  self,
  start: Int,
  count: Int,
  direction: Direction,
  origin: Int,
  length: Int,
) -> Bool {
  if not (@circle.has(start) and 1 <= count <= @circle.period) { return false }
  end = if direction == :clockwise { start } else { @circle.advance(start, count - 1, direction) }
  new_end = @stretch_at(end)?.start else end
  origin == (if direction == :clockwise { new_end } else { start })
    and length == min(count + @circle.distance(new_end, end, :clockwise), @circle.period)
}

proof fn Slots.is_reached_in_order(
  self,
  start: Int,
  count: Int,
  direction: Direction,
  origin: Int,
  length: Int,
  a: Stretch,
  b: Stretch,
) {
  require @is_lengthened(start, count, direction, origin, length), @is_entry(a), @is_entry(b)
  require @circle.distance(origin, a.start, direction)
    < @circle.distance(origin, b.start, direction)

  claim @circle.reach(start, a, direction) < @circle.reach(start, b, direction)

  // Neither reaches past the other's start.
  @are_apart(a, b)
}

proof fn Slots.lengthened_arc_has_the_starts(
  self,
  entries: [StoredEntry<V>],
  start: Int,
  count: Int,
  direction: Direction,
  origin: Int,
  length: Int,
) {
  require @is_lengthened(start, count, direction, origin, length)
  require @is_sweep_of_starts(entries, origin, length, direction)

  claim @is_sweep(entries, start, count, direction)

  prove every j in 0..entries.size {
    every i in 0..j {
      @circle.reach(start, stretch_of(entries[i]), direction)
        < @circle.reach(start, stretch_of(entries[j]), direction)
    }
  } by {
    @is_reached_in_order(
      start,
      count,
      direction,
      origin,
      length,
      stretch_of(entries[i]),
      stretch_of(entries[j]),
    )
  }
}
