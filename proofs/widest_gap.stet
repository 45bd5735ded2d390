// Why the longest hop in the index gives the widest gap, and why a tie goes by keys.

part of circle_map

// The two ends of the hop across a gap's free part.
spec fn CircleMap.hop_of(self, gap: Arc) -> (Int, Int) {
  (@frame.slot_of(@last_in(gap)), @frame.slot_of(gap.end))
}

proof fn CircleMap.edge_is_kept(self, key: Int, direction: Direction) {
  claim @ring.slots.is_edge(@frame.slot_of(key), @frame.slot_direction(direction))
    == (@stretch_at(key) is some(stretch) and @wrap(key) == @frame.circle.edge(stretch, direction))

  if @ring.slots.stretch_at(@frame.slot_of(key)) is some(slots) {
    @frame.keeps_reach(key, slots, direction)
  }
}

proof fn CircleMap.hop_has_entries(self, start: Int, end: Int) {
  require @ring.hops.has_along(start, end, @frame.slot_direction(:clockwise))

  claim @frame.circle.has(start) and @frame.circle.has(end) and @is_key(@frame.key_of(end))
  claim @stretch_at(@frame.key_of(start)) is some(stretch)
    and @is_entry(stretch)
    and @frame.circle.last(stretch) == @frame.key_of(start)

  @ring.index_has_neighbors(start, end, @frame.slot_direction(:clockwise))
  @edge_is_kept(@frame.key_of(start), :clockwise)
  @edge_is_kept(@frame.key_of(end), :counterclockwise)
}

// An arc between keys is a gap exactly when the index has its hop, which is one longer than its
// free part.
proof fn CircleMap.gap_has_its_hop(self, arc: Arc) {
  require @is_between_keys(arc)

  spec start = @hop_of(arc).0
  spec end = @hop_of(arc).1
  spec direction = @frame.slot_direction(:clockwise)

  claim @frame.circle.stride(start, end, direction) == @free_count(arc) + 1
  claim @is_gap(arc) == @ring.hops.has_along(start, end, direction)

  spec last = @last_in(arc)
  prove @stretch_at(last) == @stretch_at(arc.start) and @free_count(arc) >= 0
  prove @frame.circle.stride(last, arc.end, :clockwise) == @free_count(arc) + 1
  @frame.keeps_stride(last, arc.end)
  @ring.index_has_neighbors(start, end, direction)
  @edge_is_kept(last, :clockwise)
  @edge_is_kept(arc.end, :counterclockwise)
  if @is_gap(arc) {
    prove every slot in 0..@period() {
      if @ring.slots.stretch_at(slot) is not none {
        @free_count(arc) < @frame.circle.stride(start, slot, direction)
      }
    } by {
      @is_outside_free_part(arc, @frame.key_of(slot))
      @frame.keeps_stride(last, @frame.key_of(slot))
    }
  }

  if @ring.hops.has_along(start, end, direction) {
    prove every key in 0..@period() {
      if @is_key(key) { not (0 < @distance(arc.start, key) < arc.length) }
    } by {
      @frame.keeps_stride(last, key)
      prove @free_count(arc) < @frame.circle.stride(last, key, :clockwise)
    }
  }
}

// Whether `gap` has more free positions than `other`, or has as many and its entry ends no farther
// from `origin`.
spec fn CircleMap.ends_first(self, gap: Arc, other: Arc, origin: Int) -> Bool {
  @free_count(gap) > @free_count(other)
    or (@free_count(gap) == @free_count(other)
      and @distance(origin, @last_in(gap)) <= @distance(origin, @last_in(other)))
}

spec fn CircleMap.is_widest_by_last_position(self, widest: Arc, origin: Int) -> Bool {
  @is_gap(widest) and every gap: Arc {
    if @is_gap(gap) { @ends_first(widest, gap, origin) }
  }
}

// The gap that has the index's longest hop is the widest.
proof fn CircleMap.longest_hop_is_in_widest_gap(self, hop: (Int, Int), widest: Arc, origin: Int) {
  spec direction = @frame.slot_direction(:clockwise)

  require @is_between_keys(widest), @hop_of(widest) == hop
  require @ring.hops.has_along(hop.0, hop.1, direction)
  require every start: Int {
    every end: Int {
      if @ring.hops.has_along(start, end, direction) {
        @ring.hops.comes_first(hop, (start, end), @frame.slot_of(origin), direction)
      }
    }
  }

  claim @is_widest_by_last_position(widest, origin)

  @gap_has_its_hop(widest)
  prove every gap: Arc {
    if @is_gap(gap) { @ends_first(widest, gap, origin) }
  } by {
    @gap_has_its_hop(gap)
    @order_is_kept(widest, gap, origin)
  }
}

// The index orders two gaps' hops as `widest_by_last_position` says that it does.
proof fn CircleMap.order_is_kept(self, a: Arc, b: Arc, origin: Int) {
  require @is_between_keys(a), @is_between_keys(b)

  claim @ends_first(a, b, origin) == @ring.hops.comes_first(
    @hop_of(a),
    @hop_of(b),
    @frame.slot_of(origin),
    @frame.slot_direction(:clockwise),
  )

  @rank_is_kept(a, origin)
  @rank_is_kept(b, origin)
}

// A gap's hop has the gap's own measures of how wide it is and how soon it's met. This is a lemma
// of its own so that a user's project can find the proof above. See "Release rules" in AGENTS.md.
proof fn CircleMap.rank_is_kept(self, gap: Arc, origin: Int) {
  require @is_between_keys(gap)

  spec slots = @hop_of(gap)
  spec direction = @frame.slot_direction(:clockwise)

  claim @ring.hops.circle.stride(slots.0, slots.1, direction) == @free_count(gap) + 1
  claim @ring.hops.circle.distance(@frame.slot_of(origin), slots.0, direction)
    == @distance(origin, @last_in(gap))

  @gap_has_its_hop(gap)
  @frame.keeps_distance(origin, @last_in(gap), :clockwise)
}

// Entries end in the order that they start, except for one that `ties_from` is partway through.
proof fn CircleMap.tie_goes_by_keys(self, first: Arc, ties_from: Int) {
  require @is_widest_by_last_position(first, ties_from)

  spec is_behind = 0 < @distance(first.start, ties_from) < first.length and @has(ties_from)

  claim if not is_behind {
    every gap: Arc {
      if @is_gap(gap) { @is_chosen_over(first, gap, ties_from) }
    }
  }

  claim if is_behind {
    every second: Arc {
      every gap: Arc {
        if @is_gap(second) and @is_gap(gap) and @ends_first(second, gap, first.end) {
          @is_chosen_over(second, gap, ties_from)
        }
      }
    }
  }

  @gap_begins_with_its_entry(first)
  if is_behind {
    prove every second: Arc {
      every gap: Arc {
        if @is_gap(second) and @is_gap(gap) and @ends_first(second, gap, first.end) {
          @is_chosen_over(second, gap, ties_from)
        }
      }
    } by {
      @covered_origin_moves_to_end(first, second, gap, ties_from)
    }
  } else {
    prove @wrap(ties_from) == first.start or not @covers(@stretch_for(first.start), ties_from) by {
      prove @has(ties_from) or not @covers(@stretch_for(first.start), ties_from)
    }

    prove every gap: Arc {
      if @is_gap(gap) { @is_chosen_over(first, gap, ties_from) }
    } by {
      @starts_in_order(first, gap, ties_from)
    }
  }
}

proof fn CircleMap.covered_origin_moves_to_end(self, first: Arc, a: Arc, b: Arc, ties_from: Int) {
  require @is_gap(first), 0 < @distance(first.start, ties_from) < first.length
  require @is_key(a.start), @is_key(b.start), @ends_first(a, b, first.end)

  claim @is_chosen_over(a, b, ties_from)

  prove not (0 < @distance(first.start, a.start) < first.length)
  prove not (0 < @distance(first.start, b.start) < first.length)
  prove @distance(ties_from, a.start)
    == @distance(ties_from, first.end) + @distance(first.end, a.start)
  prove @distance(ties_from, b.start)
    == @distance(ties_from, first.end) + @distance(first.end, b.start)
  prove first.end == a.start or not @covers(@stretch_for(a.start), first.end)

  @starts_in_order(a, b, first.end)
}

proof fn CircleMap.starts_in_order(self, a: Arc, b: Arc, origin: Int) {
  require @is_key(a.start), @is_key(b.start)

  claim if (@wrap(origin) == a.start or not @covers(@stretch_for(a.start), origin))
      and @distance(origin, @last_in(a)) <= @distance(origin, @last_in(b)) {
    @distance(origin, a.start) <= @distance(origin, b.start)
  }
}
