// Lemmas that carry facts about slots over to keys.

part of circle_map

proof fn CircleMap.has_key_unless_empty(self) {
  claim (@size() == 0) == every key: Int { not @has(key) }

  prove if @ring.slots.seek(0, :clockwise) is some(found) { @has(@frame.key_of(found.key)) }
}

// A gap between keys is a gap between their slots, and is as long.
proof fn CircleMap.gap_is_indexed(self, arc: Arc) {
  spec start = @frame.slot_of(arc.start)
  spec end = @frame.slot_of(arc.end)
  spec direction = @frame.slot_direction(:clockwise)

  claim if @is_between_keys(arc) { @frame.circle.stride(start, end, direction) == arc.length }
  claim if @is_between_keys(arc) { @is_gap(arc) == @ring.gaps.has_along(start, end, direction) }

  if not @is_between_keys(arc) { return }
  @frame.keeps_distance(arc.start, arc.end, :clockwise)
  @ring.index_has_neighbors(start, end, direction)
  if @is_gap(arc) {
    prove every slot: Int {
      if @ring.slots.stretch_at(slot) is not none {
        arc.length <= @frame.circle.stride(start, slot, direction)
      }
    } by {
      prove @has(@frame.key_of(slot))
      @frame.keeps_distance(arc.start, @frame.key_of(slot), :clockwise)
    }
  }

  if @ring.gaps.has_along(start, end, direction) {
    prove every key in 0..@period() {
      if @has(key) { not (0 < @distance(arc.start, key) < arc.length) }
    } by {
      @frame.keeps_distance(arc.start, key, :clockwise)
    }
  }
}

// The index orders two gaps as `widest_gap` says that it does.
proof fn CircleMap.order_is_kept(self, a: Arc, b: Arc, ties_from: Int) {
  require @is_between_keys(a), @is_between_keys(b)

  claim @is_chosen_over(a, b, ties_from) == @ring.gaps.comes_first(
    (@frame.slot_of(a.start), @frame.slot_of(a.end)),
    (@frame.slot_of(b.start), @frame.slot_of(b.end)),
    @frame.slot_of(ties_from),
    @frame.slot_direction(:clockwise),
  )

  @gap_is_indexed(a)
  @gap_is_indexed(b)
  @frame.keeps_distance(ties_from, a.start, :clockwise)
  @frame.keeps_distance(ties_from, b.start, :clockwise)
}

// The rest of the circle from a gap holds every key.
proof fn CircleMap.rest_holds_every_key(self, gap: Arc) {
  require @is_gap(gap)

  claim every key: Int {
    if @has(key) { @distance(gap.end, key) <= @period() - gap.length }
  } by {
    @is_outside_gap(gap, key)
  }
}

proof fn CircleMap.is_outside_gap(self, gap: Arc, key: Int) {
  require @is_gap(gap), @has(key)

  claim @distance(gap.end, key) <= @period() - gap.length

  prove @has(@wrap(key))
}

proof fn CircleMap.no_shorter_arc_holds_every_key(self, widest: Int) {
  require not @is_empty(),
    every gap: Arc {
      if @is_gap(gap) { gap.length <= widest }
    }

  claim every start: Int {
    any key: Int { @has(key) and @distance(start, key) >= @period() - widest }
  } by {
    @reaches_past_a_gap(start, widest)
  }
}

proof fn CircleMap.no_tied_arc_ends_sooner(self, widest: Arc, ties_from: Int) {
  require @is_gap(widest),
    every gap: Arc {
      if @is_gap(gap) { @is_chosen_over(widest, gap, ties_from) }
    }

  claim every end: Int {
    if @can_cover_up_to(end, @period() - widest.length) {
      @distance(ties_from, widest.start) <= @distance(ties_from, end)
    }
  } by {
    @tied_arc_ends_at_a_gap(widest, ties_from, end)
  }
}

// An arc that holds every key leaves out at most the gap that its end is in.
proof fn CircleMap.tied_arc_ends_at_a_gap(self, widest: Arc, ties_from: Int, end: Int) {
  require @is_gap(widest), @can_cover_up_to(end, @period() - widest.length)
  require every gap: Arc {
    if @is_gap(gap) { @is_chosen_over(widest, gap, ties_from) }
  }

  claim @distance(ties_from, widest.start) <= @distance(ties_from, end)

  if @at_or_next(end, :counterclockwise) is some(last) and @next(end) is some(first) {
    spec gap = Arc {
      start: last.key,
      end: first.key,
      length: @frame.circle.gap_length(last.key, first.key),
    }

    prove @is_gap(gap)
    prove @distance(first.key, end) <= @period() - widest.length
    prove @is_chosen_over(widest, gap, ties_from)
    prove gap.length == widest.length and last.key == @wrap(end)
  }
}

// An arc from `start` that holds every key leaves out at most the gap that `start` is in.
proof fn CircleMap.reaches_past_a_gap(self, start: Int, widest: Int) {
  require not @is_empty(),
    every gap: Arc {
      if @is_gap(gap) { gap.length <= widest }
    }

  claim any key: Int { @has(key) and @distance(start, key) >= @period() - widest }

  if @next(start, :counterclockwise) is some(last) and @at_or_next(start) is some(first) {
    spec length = @frame.circle.gap_length(last.key, first.key)
    prove @is_gap(Arc { start: last.key, end: first.key, length })
  }
}

// A sweep of the slots is a sweep of their keys.
proof fn CircleMap.sweep_is_kept(
  self,
  entries: Entries<V>,
  start: Int,
  length: Distance,
  direction: Direction,
) {
  spec slots = entries.walk.remaining()
  spec keyed = entries.remaining()
  spec origin = @frame.slot_of(start)
  spec way = @frame.slot_direction(direction)

  require entries.frame == @frame, @ring.slots.is_sweep(slots, origin, min(length, @period()), way)

  claim @is_sweep(keyed, start, length, direction)

  prove keyed.size == slots.size
  prove every i in 0..keyed.size {
    @frame.slot_of(keyed[i].key) == slots[i].key and @holds(keyed[i])
  }

  prove every i in 0..keyed.size {
    @distance(start, keyed[i].key, direction) == @frame.circle.distance(origin, slots[i].key, way)
  } by {
    @frame.keeps_distance(start, keyed[i].key, direction)
  }

  prove every key: Int {
    if @has(key) and @distance(start, key, direction) < length {
      any entry in keyed { entry.key == @wrap(key) }
    }
  } by {
    @frame.keeps_distance(start, key, direction)
    prove any found in slots { found.key == @frame.slot_of(key) }
    prove every i in 0..slots.size {
      if slots[i].key == @frame.slot_of(key) { keyed[i].key == @wrap(key) }
    }
  }
}

// A key's distance from 0 is the key itself, so a lap from there meets the keys in order.
proof fn CircleMap.lap_has_keys_in_order(self, lap: [Entry<V>], keys: [Int]) {
  require @is_sweep(lap, 0, @period(), :clockwise), keys == lap.map(entry => entry.key)

  claim @are_keys_in_order(keys)

  // This step keeps the search short.
  prove every at in 0..keys.size {
    keys[at] == lap[at].key and keys[at] == @distance(0, lap[at].key)
  }
}

// The arcs from each key to the next are the map's gaps.
proof fn CircleMap.keys_bound_the_gaps(self, keys: [Int], gaps: [Arc]) {
  require @are_keys_in_order(keys), gaps.size == keys.size
  require every at in 0..gaps.size {
    gaps[at].start == keys[at]
      and gaps[at].end == (if at + 1 < keys.size { keys[at + 1] } else { keys[0] })
      and gaps[at].length == @frame.circle.stride(gaps[at].start, gaps[at].end, :clockwise)
  }

  claim gaps.sum(gap => gap.length) == if @is_empty() { 0 } else { @period() }
  claim every gap in gaps { @is_gap(gap) }
  claim gaps.map(gap => gap.start) == keys

  prove every at in 0..gaps.size { @is_gap(gaps[at]) }

  if gaps.size > 0 { lengths_add_up(gaps[..gaps.size - 1], keys) }
  prove if @at_or_next(0) is some(entry) { keys.has(entry.key) }
}

// A key has only one gap, so a list with a gap for each key has them all.
proof fn CircleMap.no_gap_is_left_out(self, keys: [Int], gaps: [Arc]) {
  require @are_keys_in_order(keys), gaps.map(gap => gap.start) == keys
  require every gap in gaps { @is_gap(gap) }

  claim every gap: Arc { gaps.has(gap) == @is_gap(gap) } by { @gap_is_listed(keys, gaps, gap) }
}

proof fn CircleMap.gap_is_listed(self, keys: [Int], gaps: [Arc], arc: Arc) {
  require @are_keys_in_order(keys), gaps.map(gap => gap.start) == keys
  require every gap in gaps { @is_gap(gap) }

  claim if @is_gap(arc) { gaps.has(arc) }

  if @is_gap(arc) and keys.find(arc.start) is some(at) {
    prove gaps[at].start == arc.start and @is_gap(gaps[at])
    prove gaps[at] == arc
  }
}

// The gaps that don't cross zero add up to the distance from the first key to the last.
proof fn lengths_add_up(gaps: [Arc], keys: [Int]) {
  require gaps.size < keys.size,
    every at in 0..gaps.size { gaps[at].length == keys[at + 1] - keys[at] }

  claim gaps.sum(gap => gap.length) == keys[gaps.size] - keys[0]

  if gaps.size > 0 { lengths_add_up(gaps[..gaps.size - 1], keys) }
}
