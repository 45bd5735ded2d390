// Why putting and removing keep the index of gaps right, and what follows from that.

part of ring

// The index has the gap between two slots exactly when they're neighbors, going either way.
pub proof fn Ring.index_has_neighbors(self, start: Int, end: Int, direction: Direction) {
  claim @gaps.has_along(start, end, direction) == @slots.are_neighbors(start, end, direction)
}

pub proof fn Ring.has_gap_unless_empty(self) {
  claim @slots.size() == 0 or any start: Int {
    any end: Int { @gaps.has(start, end) }
  }
}
