// Lemmas that carry facts about slots over to keys.

part of circle_map

proof fn CircleMap.has_key_unless_empty(self) {
  claim (@size() == 0) == every key: Int { not @has(key) }

  prove if @ring.slots.seek(0, :clockwise) is some(found) { @has(@frame.key_of(found.key)) }
}

// A sweep of the slots is a sweep of their keys.
proof fn CircleMap.sweep_is_kept(
  self,
  entries: Entries<V>,
  start: Int,
  length: Distance,
  direction: Direction,
) {
  spec slots = entries.walk.remaining()
  spec keyed = entries.remaining()
  spec origin = @frame.slot_of(start)
  spec way = @frame.slot_direction(direction)

  require entries.frame == @frame, @ring.slots.is_sweep(slots, origin, min(length, @period()), way)

  claim @is_sweep(keyed, start, length, direction)

  prove keyed.size == slots.size
  prove every i in 0..keyed.size {
    @frame.slot_of(keyed[i].key) == slots[i].key and @holds(keyed[i])
  }

  prove every i in 0..keyed.size {
    @distance(start, keyed[i].key, direction) == @frame.circle.distance(origin, slots[i].key, way)
  } by {
    @frame.keeps_distance(start, keyed[i].key, direction)
  }

  prove every key: Int {
    if @has(key) and @distance(start, key, direction) < length {
      any entry in keyed { entry.key == @wrap(key) }
    }
  } by {
    @frame.keeps_distance(start, key, direction)
    prove any found in slots { found.key == @frame.slot_of(key) }
    prove every i in 0..slots.size {
      if slots[i].key == @frame.slot_of(key) { keyed[i].key == @wrap(key) }
    }
  }
}

// The arcs from each key to the next are the map's gaps.
proof fn CircleMap.keys_bound_the_gaps(self, keys: [Int], gaps: [Arc]) {
  require @are_keys_in_order(keys), gaps.size == keys.size
  require every at in 0..gaps.size {
    gaps[at].start == keys[at]
      and gaps[at].end == (if at + 1 < keys.size { keys[at + 1] } else { keys[0] })
      and gaps[at].length == @frame.circle.stride(gaps[at].start, gaps[at].end, :clockwise)
  }

  claim gaps.sum(gap => gap.length) == if @is_empty() { 0 } else { @period() }
  claim every gap in gaps { @is_gap(gap) }
  claim gaps.map(gap => gap.start) == keys

  prove every at in 0..gaps.size { @is_gap(gaps[at]) }

  if gaps.size > 0 { lengths_add_up(gaps[..gaps.size - 1], keys) }
  prove if @at_or_next(0) is some(entry) { keys.has(entry.key) }
}

// A key has only one gap, so a list with a gap for each key has them all.
proof fn CircleMap.no_gap_is_left_out(self, keys: [Int], gaps: [Arc]) {
  require @are_keys_in_order(keys), gaps.map(gap => gap.start) == keys
  require every gap in gaps { @is_gap(gap) }

  claim every gap: Arc { gaps.has(gap) == @is_gap(gap) } by { @gap_is_listed(keys, gaps, gap) }
}

proof fn CircleMap.gap_is_listed(self, keys: [Int], gaps: [Arc], arc: Arc) {
  require @are_keys_in_order(keys), gaps.map(gap => gap.start) == keys
  require every gap in gaps { @is_gap(gap) }

  claim if @is_gap(arc) { gaps.has(arc) }

  if @is_gap(arc) and keys.find(arc.start) is some(at) {
    prove gaps[at].start == arc.start and @is_gap(gaps[at])
    prove gaps[at] == arc
  }
}

// The gaps that don't cross zero add up to the distance from the first key to the last.
proof fn lengths_add_up(gaps: [Arc], keys: [Int]) {
  require gaps.size < keys.size,
    every at in 0..gaps.size { gaps[at].length == keys[at + 1] - keys[at] }

  claim gaps.sum(gap => gap.length) == keys[gaps.size] - keys[0]

  if gaps.size > 0 { lengths_add_up(gaps[..gaps.size - 1], keys) }
}
