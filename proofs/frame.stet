// Lemmas that say that keys lie around the circle just as their slots do.

part of frame

// Keys are as far apart as their slots are.
pub proof fn Frame.keeps_distance(self, start: Int, end: Int, direction: Direction) {
  claim @circle.distance(@slot_of(start), @slot_of(end), @slot_direction(direction))
    == @circle.distance(@circle.wrap(start), @circle.wrap(end), direction)
}

// A key is as far from a stretch as its slot is, and is at the same end of it.
pub proof fn Frame.keeps_reach(self, key: Int, slots: Stretch, direction: Direction) {
  require @circle.is_in_range(slots)

  spec keys = @keys_of(slots)

  claim @circle.covers(keys, @circle.wrap(key)) == @circle.covers(slots, @slot_of(key))
  claim @circle.reach(@circle.wrap(key), keys, direction)
    == @circle.reach(@slot_of(key), slots, @slot_direction(direction))
  claim (@circle.wrap(key) == @circle.edge(keys, direction))
    == (@slot_of(key) == @circle.edge(slots, @slot_direction(direction)))
}

pub proof fn Frame.keeps_stride(self, start: Int, end: Int) {
  claim @circle.stride(@slot_of(start), @slot_of(end), @slot_direction(:clockwise))
    == @circle.stride(@circle.wrap(start), @circle.wrap(end), :clockwise)
}

pub proof fn Frame.keys_end_at_edge(self, slots: Stretch) {
  require @circle.is_in_range(slots)

  claim @circle.last(@keys_of(slots)) == @key_of(@circle.edge(slots, @ascending))
}
