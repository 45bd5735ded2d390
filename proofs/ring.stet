// Why putting and removing keep the index of gaps right, and what follows from that.

part of ring

// Whether `more` has the slots of `fewer` and also `slot`, whose neighbors are `before` and
// `after`.
spec fn is_inserted<V: Owned>(
  circle: Circle,
  fewer: Slots<V>,
  more: Slots<V>,
  before: Int,
  slot: Int,
  after: Int,
) -> Bool {
  not fewer.has(slot)
    and more.has(slot)
    and more.has(before)
    and more.has(after)
    and (every other: Int { other == slot or more.has(other) == fewer.has(other) })
    and every other: Int {
      if more.has(other) {
        circle.has(other)
          and circle.stride(before, slot, :clockwise) <= circle.stride(other, slot, :clockwise)
          and circle.stride(slot, after, :clockwise) <= circle.stride(slot, other, :clockwise)
      }
    }
}

// The only neighbors that change are those on either side of `slot`.
proof fn neighbors_change_at_slot<V: Owned>(
  circle: Circle,
  fewer: Slots<V>,
  more: Slots<V>,
  before: Int,
  slot: Int,
  after: Int,
  start: Int,
  end: Int,
) {
  require is_inserted(circle, fewer, more, before, slot, after)

  spec in_fewer = are_neighbors(circle, fewer, start, end)
  spec in_more = are_neighbors(circle, more, start, end)

  claim if start == slot { in_more == (end == after) and not in_fewer }
  claim if start == before and start != slot {
    in_more == (end == slot) and in_fewer == (end == after)
  }

  claim if start != slot and start != before { in_more == in_fewer }
}

proof fn split_keeps_index<V: Owned>(
  was: GapIndex,
  now: GapIndex,
  fewer: Slots<V>,
  more: Slots<V>,
  before: Int,
  slot: Int,
  after: Int,
) {
  require is_index_of(was, fewer), now.circle == was.circle
  require is_inserted(was.circle, fewer, more, before, slot, after)
  require every a: Int {
    every b: Int {
      now.has(a, b)
        == ((was.has(a, b) and not (a == before and b == after))
          or (a == before and b == slot)
          or (a == slot and b == after))
    }
  }

  claim is_index_of(now, more)

  // The index changed for just the pairs whose being neighbors did.
  prove every a: Int {
    every b: Int { now.has(a, b) == are_neighbors(was.circle, more, a, b) }
  } by {
    // Those are the pairs that begin at `before` or at `slot`.
    neighbors_change_at_slot(was.circle, fewer, more, before, slot, after, a, b)
  }
}

proof fn merge_keeps_index<V: Owned>(
  was: GapIndex,
  now: GapIndex,
  more: Slots<V>,
  fewer: Slots<V>,
  before: Int,
  slot: Int,
  after: Int,
) {
  require is_index_of(was, more), now.circle == was.circle
  require is_inserted(was.circle, fewer, more, before, slot, after)
  require every a: Int {
    every b: Int {
      now.has(a, b)
        == ((was.has(a, b) or (a == before and b == after))
          and not (a == before and b == slot)
          and not (a == slot and b == after))
    }
  }

  claim is_index_of(now, fewer)

  prove every a: Int {
    every b: Int { now.has(a, b) == are_neighbors(was.circle, fewer, a, b) }
  } by {
    neighbors_change_at_slot(was.circle, fewer, more, before, slot, after, a, b)
  }
}

// The index has the gap between two slots exactly when they're neighbors, going either way.
pub proof fn Ring.index_has_neighbors(self, start: Int, end: Int, direction: Direction) {
  claim @gaps.has_along(start, end, direction)
    == (@slots.has(start) and @slots.has(end) and every other: Int {
      if @slots.has(other) {
        @slots.circle.stride(start, end, direction) <= @slots.circle.stride(start, other, direction)
      }
    })

  prove @gaps.has(start, end) == are_neighbors(@slots.circle, @slots, start, end)
  prove @gaps.has(end, start) == are_neighbors(@slots.circle, @slots, end, start)
}

pub proof fn Ring.has_gap_unless_empty(self) {
  claim @slots.size() == 0 or any start: Int {
    any end: Int { @gaps.has(start, end) }
  }

  if @slots.seek(0, :clockwise) is some(entry) {
    @index_has_neighbors(entry.key, @slots.neighbor(entry.key, :clockwise), :clockwise)
  }
}
