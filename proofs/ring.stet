// Why putting and removing keep the index of hops right, and what follows from that.

part of ring

// Whether a stretch is free, and its neighbors are `before` and `after`.
spec fn is_between<V: Owned>(slots: Slots<V>, before: Int, stretch: Stretch, after: Int) -> Bool {
  slots.is_free(stretch)
    and slots.is_neighbor(stretch, :counterclockwise, before)
    and slots.is_neighbor(stretch, :clockwise, after)
}

// Whether `more` has the stretches of `fewer`, and also `stretch`.
spec fn is_inserted<V: Owned>(fewer: Slots<V>, more: Slots<V>, stretch: Stretch) -> Bool {
  more.circle == fewer.circle and every slot in 0..fewer.circle.period {
    more.stretch_at(slot)
      == if fewer.circle.covers(stretch, slot) { some(stretch) } else { fewer.stretch_at(slot) }
  }
}

proof fn same_stretches_keep_index<V: Owned>(hops: HopIndex, was: Slots<V>, now: Slots<V>) {
  require is_index_of(hops, was), now.circle == was.circle
  require every slot in 0..was.circle.period { now.stretch_at(slot) == was.stretch_at(slot) }

  claim is_index_of(hops, now)

  prove every a: Int {
    every b: Int { hops.has(a, b) == now.are_neighbors(a, b, :clockwise) }
  }
}

proof fn index_at<V: Owned>(hops: HopIndex, slots: Slots<V>, start: Int, end: Int) {
  require is_index_of(hops, slots)

  claim hops.has(start, end) == slots.are_neighbors(start, end, :clockwise)
}

proof fn new_stretch_has_neighbors<V: Owned>(
  fewer: Slots<V>,
  more: Slots<V>,
  before: Int,
  stretch: Stretch,
  after: Int,
) {
  require is_between(fewer, before, stretch, after), is_inserted(fewer, more, stretch)

  spec circle = fewer.circle
  spec last = circle.last(stretch)

  claim more.are_neighbors(before, stretch.start, :clockwise)
  claim more.are_neighbors(last, after, :clockwise)
}

// Only the hop that starts at `before` has the new stretch in it.
proof fn other_neighbors_stay<V: Owned>(
  fewer: Slots<V>,
  more: Slots<V>,
  before: Int,
  stretch: Stretch,
  after: Int,
  start: Int,
  end: Int,
) {
  require is_between(fewer, before, stretch, after), is_inserted(fewer, more, stretch)
  require start != before, start != fewer.circle.last(stretch)

  claim more.are_neighbors(start, end, :clockwise) == fewer.are_neighbors(start, end, :clockwise)
}

// The only neighbors that change are those on either side of `stretch`.
proof fn neighbors_change_at_stretch<V: Owned>(
  fewer: Slots<V>,
  more: Slots<V>,
  before: Int,
  stretch: Stretch,
  after: Int,
  start: Int,
  end: Int,
) {
  require is_between(fewer, before, stretch, after), is_inserted(fewer, more, stretch)

  spec last = fewer.circle.last(stretch)
  spec in_fewer = fewer.are_neighbors(start, end, :clockwise)
  spec in_more = more.are_neighbors(start, end, :clockwise)

  claim if start == last { in_more == (end == after) and not in_fewer }
  claim if start == before and start != last {
    in_more == (end == stretch.start) and in_fewer == (end == after)
  }

  claim if start != last and start != before { in_more == in_fewer }

  if start != last and start != before {
    other_neighbors_stay(fewer, more, before, stretch, after, start, end)
  } else {
    prove fewer.stretch_at(last) is none
  }
}

proof fn index_has_whole_hop<V: Owned>(
  hops: HopIndex,
  slots: Slots<V>,
  before: Int,
  stretch: Stretch,
  after: Int,
) {
  require is_index_of(hops, slots), is_between(slots, before, stretch, after)

  spec last = slots.circle.last(stretch)

  claim hops.has(before, after) == (slots.size() > 0) and (before != last) == (slots.size() > 0)
  claim not hops.has(before, stretch.start) and not hops.has(last, after)
}

proof fn index_has_split_hops<V: Owned>(
  hops: HopIndex,
  more: Slots<V>,
  fewer: Slots<V>,
  before: Int,
  stretch: Stretch,
  after: Int,
) {
  require is_index_of(hops, more)
  require is_between(fewer, before, stretch, after), is_inserted(fewer, more, stretch)

  spec last = fewer.circle.last(stretch)

  claim hops.has(before, stretch.start) and hops.has(last, after)
  claim (before != last) == (fewer.size() > 0)
    and (fewer.size() == 0 or not hops.has(before, after))

  new_stretch_has_neighbors(fewer, more, before, stretch, after)
}

proof fn split_keeps_index<V: Owned>(
  was: HopIndex,
  now: HopIndex,
  fewer: Slots<V>,
  more: Slots<V>,
  before: Int,
  stretch: Stretch,
  after: Int,
) {
  require is_index_of(was, fewer)
  require is_between(fewer, before, stretch, after), is_inserted(fewer, more, stretch)
  require every a: Int {
    every b: Int {
      now.has(a, b)
        == ((was.has(a, b) and not (a == before and b == after))
          or (a == before and b == stretch.start)
          or (a == fewer.circle.last(stretch) and b == after))
    }
  }

  claim is_index_of(now, more)

  // The index changed for just the pairs whose being neighbors did.
  prove every a: Int {
    every b: Int { now.has(a, b) == more.are_neighbors(a, b, :clockwise) }
  } by {
    neighbors_change_at_stretch(fewer, more, before, stretch, after, a, b)
  }
}

proof fn merge_keeps_index<V: Owned>(
  was: HopIndex,
  now: HopIndex,
  more: Slots<V>,
  fewer: Slots<V>,
  before: Int,
  stretch: Stretch,
  after: Int,
) {
  require is_index_of(was, more)
  require is_between(fewer, before, stretch, after), is_inserted(fewer, more, stretch)
  require every a: Int {
    every b: Int {
      now.has(a, b)
        == ((was.has(a, b) or (a == before and b == after))
          and not (a == before and b == stretch.start)
          and not (a == fewer.circle.last(stretch) and b == after))
    }
  }

  claim is_index_of(now, fewer)

  prove every a: Int {
    every b: Int { now.has(a, b) == fewer.are_neighbors(a, b, :clockwise) }
  } by {
    neighbors_change_at_stretch(fewer, more, before, stretch, after, a, b)
  }
}

// The index has the hop between two slots exactly when they're neighbors, going either way.
pub proof fn Ring.index_has_neighbors(self, start: Int, end: Int, direction: Direction) {
  claim @hops.has_along(start, end, direction) == @slots.are_neighbors(start, end, direction)

  index_at(@hops, @slots, end, start)
}

pub proof fn Ring.has_hop_unless_empty(self) {
  claim @slots.size() == 0 or any start: Int {
    any end: Int { @hops.has(start, end) }
  }

  if @slots.seek(0, :clockwise) is some(entry) {
    spec last = @slots.circle.last(stretch_of(entry))
    spec past = @slots.circle.past(stretch_of(entry), :clockwise)
    if @slots.seek(past, :clockwise) is some(next) {
      prove @slots.are_neighbors(last, stretch_of(next).start, :clockwise)
    }
  }
}
