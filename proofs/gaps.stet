// Lemmas about the free positions of gaps, the widest gap and the covering arc.

part of circle_map

// The covered positions of a gap are just those of the entry at its start.
proof fn CircleMap.gap_begins_with_its_entry(self, gap: Arc) {
  require @is_gap(gap)

  spec entry = @stretch_for(gap.start)

  claim @is_entry(entry) and entry.start == gap.start and 1 <= entry.width <= gap.length
  claim every key: Int {
    if @distance(gap.start, key) < gap.length {
      @has(key) == (@distance(gap.start, key) < entry.width)
    }
  } by {
    if @stretch_at(key) is some(other) { prove @is_key(other.start) }
  }
}

// The entry that's behind `key` and the one after that have the gap that `key` is in between them.
proof fn CircleMap.gap_is_between(self, key: Int, before: Stretch, after: Stretch) {
  require @is_entry(before), @is_first_from(key, before, :counterclockwise)
  require @is_entry(after),
    @is_first_from(@frame.circle.past(before, :clockwise), after, :clockwise)

  spec length = @frame.circle.clockwise_stride(before.start, after.start)

  claim @is_gap(Arc { start: before.start, end: after.start, length })
  claim @distance(before.start, key) < length

  spec past = @frame.circle.past(before, :clockwise)
  prove @has(after.start)
  prove @reach(past, after, :clockwise) == @distance(past, after.start)
  prove every other in 0..@period() {
    if @is_key(other) { not (0 < @distance(before.start, other) < length) }
  } by {
    prove @has(other)
  }
}

proof fn CircleMap.key_is_in_a_gap(self, key: Int) {
  require not @is_empty()

  claim any gap: Arc { @is_gap(gap) and @distance(gap.start, key) < gap.length }

  if @at_or_next(key, :counterclockwise) is some(before)
      and @at_or_next(@frame.circle.past(before.stretch(), :clockwise)) is some(after) {
    @gap_is_between(key, before.stretch(), after.stretch())
  }
}

proof fn CircleMap.key_is_in_one_gap(self, key: Int, a: Arc, b: Arc) {
  require @is_gap(a), @distance(a.start, key) < a.length
  require @is_gap(b), @distance(b.start, key) < b.length

  claim a == b

  prove a.start == b.start
}

proof fn CircleMap.free_part_is_between(
  self,
  key: Int,
  before: Stretch,
  after: Stretch,
  free: FreePart,
) {
  require @is_entry(before), @is_first_from(key, before, :counterclockwise)
  require free.start == @frame.circle.past(before, :clockwise)
  require @is_entry(after), @is_first_from(free.start, after, :clockwise)
  require free.count == @distance(free.start, after.start)

  claim every gap: Arc {
    if @is_gap(gap) and @distance(gap.start, key) < gap.length { @is_free_part(free, gap) }
  }

  spec length = @frame.circle.clockwise_stride(before.start, after.start)
  spec found = Arc { start: before.start, end: after.start, length }
  @gap_is_between(key, before, after)
  @rest_of_gap_is_free(found, free)
  prove every gap: Arc {
    if @is_gap(gap) and @distance(gap.start, key) < gap.length { gap == found }
  } by {
    @key_is_in_one_gap(key, gap, found)
  }
}

proof fn CircleMap.rest_of_gap_is_free(self, gap: Arc, free: FreePart) {
  require @is_gap(gap), free.start == @frame.circle.past(@stretch_for(gap.start), :clockwise)
  require free.count == @distance(free.start, gap.end)

  claim @is_free_part(free, gap)

  @gap_begins_with_its_entry(gap)
  prove free.count == @free_count(gap)
}

// The last position of the entry at a gap's start.
spec fn CircleMap.last_in(self, gap: Arc) -> Int {
  claim @frame.circle.has(result)

  @frame.circle.last(@stretch_for(gap.start))
}

// The two ends of the hop across a gap's free part.
spec fn CircleMap.hop_of(self, gap: Arc) -> (Int, Int) {
  (@frame.slot_of(@last_in(gap)), @frame.slot_of(gap.end))
}

proof fn CircleMap.edge_is_kept(self, key: Int, direction: Direction) {
  claim @ring.slots.is_edge(@frame.slot_of(key), @frame.slot_direction(direction))
    == (@stretch_at(key) is some(stretch) and @wrap(key) == @frame.circle.edge(stretch, direction))

  if @ring.slots.stretch_at(@frame.slot_of(key)) is some(slots) {
    @frame.keeps_reach(key, slots, direction)
  }
}

proof fn CircleMap.hop_has_entries(self, start: Int, end: Int) {
  require @ring.hops.has_along(start, end, @frame.slot_direction(:clockwise))

  claim @frame.circle.has(start) and @frame.circle.has(end) and @is_key(@frame.key_of(end))
  claim @stretch_at(@frame.key_of(start)) is some(stretch)
    and @is_entry(stretch)
    and @frame.circle.last(stretch) == @frame.key_of(start)

  @ring.index_has_neighbors(start, end, @frame.slot_direction(:clockwise))
  @edge_is_kept(@frame.key_of(start), :clockwise)
  @edge_is_kept(@frame.key_of(end), :counterclockwise)
}

// An arc between keys is a gap exactly when the index has its hop, which is one longer than its
// free part.
proof fn CircleMap.gap_has_its_hop(self, arc: Arc) {
  require @is_between_keys(arc)

  spec start = @hop_of(arc).0
  spec end = @hop_of(arc).1
  spec direction = @frame.slot_direction(:clockwise)

  claim @frame.circle.stride(start, end, direction) == @free_count(arc) + 1
  claim @is_gap(arc) == @ring.hops.has_along(start, end, direction)

  spec last = @last_in(arc)
  prove @stretch_at(last) == @stretch_at(arc.start) and @free_count(arc) >= 0
  prove @frame.circle.stride(last, arc.end, :clockwise) == @free_count(arc) + 1
  @frame.keeps_stride(last, arc.end)
  @ring.index_has_neighbors(start, end, direction)
  @edge_is_kept(last, :clockwise)
  @edge_is_kept(arc.end, :counterclockwise)
  if @is_gap(arc) {
    prove every slot in 0..@period() {
      if @ring.slots.stretch_at(slot) is not none {
        @free_count(arc) < @frame.circle.stride(start, slot, direction)
      }
    } by {
      @is_outside_free_part(arc, @frame.key_of(slot))
      @frame.keeps_stride(last, @frame.key_of(slot))
    }
  }

  if @ring.hops.has_along(start, end, direction) {
    prove every key in 0..@period() {
      if @is_key(key) { not (0 < @distance(arc.start, key) < arc.length) }
    } by {
      @frame.keeps_stride(last, key)
      prove @free_count(arc) < @frame.circle.stride(last, key, :clockwise)
    }
  }
}

// Whether `gap` has more free positions than `other`, or has as many and its entry ends no farther
// from `origin`.
spec fn CircleMap.ends_first(self, gap: Arc, other: Arc, origin: Int) -> Bool {
  @free_count(gap) > @free_count(other)
    or (@free_count(gap) == @free_count(other)
      and @distance(origin, @last_in(gap)) <= @distance(origin, @last_in(other)))
}

spec fn CircleMap.is_widest_by_last_position(self, widest: Arc, origin: Int) -> Bool {
  @is_gap(widest) and every gap: Arc {
    if @is_gap(gap) { @ends_first(widest, gap, origin) }
  }
}

// The index orders two gaps' hops as `widest_by_last_position` says that it does.
proof fn CircleMap.order_is_kept(self, a: Arc, b: Arc, origin: Int) {
  require @is_between_keys(a), @is_between_keys(b)

  claim @ends_first(a, b, origin) == @ring.hops.comes_first(
    @hop_of(a),
    @hop_of(b),
    @frame.slot_of(origin),
    @frame.slot_direction(:clockwise),
  )

  @rank_is_kept(a, origin)
  @rank_is_kept(b, origin)
}

// A gap's hop has the gap's own measures of how wide it is and how soon it's met.
proof fn CircleMap.rank_is_kept(self, gap: Arc, origin: Int) {
  require @is_between_keys(gap)

  spec slots = @hop_of(gap)
  spec direction = @frame.slot_direction(:clockwise)

  claim @ring.hops.circle.stride(slots.0, slots.1, direction) == @free_count(gap) + 1
  claim @ring.hops.circle.distance(@frame.slot_of(origin), slots.0, direction)
    == @distance(origin, @last_in(gap))

  @gap_has_its_hop(gap)
  @frame.keeps_distance(origin, @last_in(gap), :clockwise)
}

// Entries end in the order that they start, except for one that `ties_from` is partway through.
proof fn CircleMap.tie_goes_by_keys(self, first: Arc, ties_from: Int) {
  require @is_widest_by_last_position(first, ties_from)

  spec is_behind = 0 < @distance(first.start, ties_from) < first.length and @has(ties_from)

  claim if not is_behind {
    every gap: Arc {
      if @is_gap(gap) { @is_chosen_over(first, gap, ties_from) }
    }
  }

  claim if is_behind {
    every second: Arc {
      every gap: Arc {
        if @is_gap(second) and @is_gap(gap) and @ends_first(second, gap, first.end) {
          @is_chosen_over(second, gap, ties_from)
        }
      }
    }
  }

  @gap_begins_with_its_entry(first)
  if is_behind {
    prove every second: Arc {
      every gap: Arc {
        if @is_gap(second) and @is_gap(gap) and @ends_first(second, gap, first.end) {
          @is_chosen_over(second, gap, ties_from)
        }
      }
    } by {
      @covered_origin_moves_to_end(first, second, gap, ties_from)
    }
  } else {
    prove @wrap(ties_from) == first.start or not @covers(@stretch_for(first.start), ties_from) by {
      prove @has(ties_from) or not @covers(@stretch_for(first.start), ties_from)
    }

    prove every gap: Arc {
      if @is_gap(gap) { @is_chosen_over(first, gap, ties_from) }
    } by {
      @starts_in_order(first, gap, ties_from)
    }
  }
}

proof fn CircleMap.covered_origin_moves_to_end(self, first: Arc, a: Arc, b: Arc, ties_from: Int) {
  require @is_gap(first), 0 < @distance(first.start, ties_from) < first.length
  require @is_key(a.start), @is_key(b.start), @ends_first(a, b, first.end)

  claim @is_chosen_over(a, b, ties_from)

  prove not (0 < @distance(first.start, a.start) < first.length)
  prove not (0 < @distance(first.start, b.start) < first.length)
  prove @distance(ties_from, a.start)
    == @distance(ties_from, first.end) + @distance(first.end, a.start)
  prove @distance(ties_from, b.start)
    == @distance(ties_from, first.end) + @distance(first.end, b.start)
  prove first.end == a.start or not @covers(@stretch_for(a.start), first.end)

  @starts_in_order(a, b, first.end)
}

proof fn CircleMap.starts_in_order(self, a: Arc, b: Arc, origin: Int) {
  require @is_key(a.start), @is_key(b.start)

  claim if (@wrap(origin) == a.start or not @covers(@stretch_for(a.start), origin))
      and @distance(origin, @last_in(a)) <= @distance(origin, @last_in(b)) {
    @distance(origin, a.start) <= @distance(origin, b.start)
  }
}

// The rest of the circle from a gap's free part holds every covered position.
proof fn CircleMap.rest_holds_every_key(self, gap: Arc) {
  require @is_gap(gap)

  claim @has(@last_in(gap)) and @stretch_for(@last_in(gap)).start == gap.start
  claim @distance(gap.end, @last_in(gap)) == @period() - 1 - @free_count(gap)
  claim every key: Int {
    if @has(key) { @distance(gap.end, key) < @period() - @free_count(gap) }
  } by {
    @is_outside_free_part(gap, key)
  }
}

proof fn CircleMap.is_outside_free_part(self, gap: Arc, key: Int) {
  require @is_gap(gap), @has(key)

  claim @distance(gap.end, key) < @period() - @free_count(gap)
  claim @free_count(gap) < @frame.circle.stride(@last_in(gap), @wrap(key), :clockwise)

  @gap_begins_with_its_entry(gap)
}

proof fn CircleMap.no_shorter_arc_holds_every_key(self, most_free: Int) {
  require not @is_empty(),
    every gap: Arc {
      if @is_gap(gap) { @free_count(gap) <= most_free }
    }

  claim every start: Int {
    any key: Int {
      @has(key) and @distance(start, key) >= @period() - 1 - most_free
    }
  } by {
    @reaches_past_a_gap(start, most_free)
  }
}

// An arc from `start` that holds every covered position leaves out at most one gap's free part.
proof fn CircleMap.reaches_past_a_gap(self, start: Int, most_free: Int) {
  require not @is_empty(),
    every gap: Arc {
      if @is_gap(gap) { @free_count(gap) <= most_free }
    }

  claim any key: Int {
    @has(key) and @distance(start, key) >= @period() - 1 - most_free
  }

  spec behind = @frame.circle.advance(@wrap(start), 1, :counterclockwise)
  @key_is_in_a_gap(behind)
  prove every gap: Arc {
    if @is_gap(gap) and @distance(gap.start, behind) < gap.length {
      any key: Int {
        @has(key) and @distance(start, key) >= @period() - 1 - most_free
      }
    }
  } by {
    @gap_begins_with_its_entry(gap)
    spec farthest = if @has(behind) { behind } else { @last_in(gap) }
    prove @has(farthest) and @distance(start, farthest) >= @period() - 1 - @free_count(gap)
  }
}

proof fn CircleMap.no_tied_arc_ends_sooner(self, widest: Arc, ties_from: Int) {
  require @is_gap(widest),
    every gap: Arc {
      if @is_gap(gap) { @is_chosen_over(widest, gap, ties_from) }
    }

  claim every end: Int {
    if @can_cover_up_to(end, @period() - 1 - @free_count(widest)) {
      @distance(ties_from, widest.start) <= @distance(ties_from, @stretch_for(end).start)
    }
  } by {
    @key_is_in_a_gap(end)
    prove every gap: Arc {
      if @is_gap(gap) and @distance(gap.start, end) < gap.length {
        @distance(ties_from, widest.start) <= @distance(ties_from, @stretch_for(end).start)
      }
    } by {
      @tied_arc_ends_at_a_gap(widest, gap, ties_from, end)
    }
  }
}

// An arc that holds every covered position leaves out at most the free part that its end is in.
proof fn CircleMap.tied_arc_ends_at_a_gap(self, widest: Arc, gap: Arc, ties_from: Int, end: Int) {
  require @is_gap(gap),
    @distance(gap.start, end) < gap.length,
    @is_chosen_over(widest, gap, ties_from)
  require @can_cover_up_to(end, @period() - 1 - @free_count(widest))

  claim @distance(ties_from, widest.start) <= @distance(ties_from, @stretch_for(end).start)

  @gap_begins_with_its_entry(gap)
  spec past = @frame.circle.advance(@wrap(end), 1, :clockwise)
  spec entry = @stretch_for(gap.start)
  spec offset = @distance(gap.start, end)
  prove @has(gap.end) and @distance(gap.end, end) <= @period() - 1 - @free_count(widest)
  prove @distance(gap.end, end) == @period() - gap.length + offset

  // The arc is too short to reach the free part, so it ends in the gap's entry.
  prove offset < entry.width
  prove @covers(entry, end)
  @entry_is_whole(gap.start, end)
  prove @distance(past, end) == @period() - 1

  // The position past its end is only covered if the whole circle is.
  prove not @has(past) or @free_count(widest) == 0
  prove offset + 1 == entry.width or @distance(gap.start, past) == offset + 1

  // So it leaves out just this gap's free part, which ties with the widest.
  prove @free_count(gap) == @free_count(widest)
}
