// The gaps from key to key, their free parts, the widest gap and the arc that leaves it out.

part of circle_map

// Part of the circle, which runs clockwise for `length` from the position `start` to `end`.
pub data Arc { start: Int, end: Int, length: Distance }

// The `count` uncovered positions of a gap, which run clockwise from `start`. If there are none,
// `start` is the gap's end.
pub data FreePart { start: Int, count: Distance }

// Returns the gap from each key to the next one clockwise, in the order of the keys. Their lengths
// add up to one period, unless the map is empty. A lone key's gap is a whole turn.
pub fn CircleMap.gaps(self) -> List<Arc> {
  claim result.sum(gap => gap.length) == if @is_empty() { 0 } else { @period() }
  claim every gap: Arc { result.has(gap) == @is_gap(gap) }

  // This follows from the claim above. It stays because a user's proof that goes through the list
  // can use it as it stands, with no search.
  claim every gap in result { @is_gap(gap) }

  claim @are_keys_in_order(result.map(gap => gap.start))

  // A clockwise lap from 0 would begin with the highest key, if that entry crossed zero.
  keys = @iter(-1, :counterclockwise).map(entry => entry.key).reversed()
  proof @lap_has_keys_in_order(@iter(-1, :counterclockwise).remaining(), keys)
  gaps = List.filled_by(keys.size, at => {
    start = keys[at]
    end = if at + 1 < keys.size { keys[at + 1] } else { keys[0] }
    Arc { start, end, length: @frame.circle.clockwise_stride(start, end) }
  })

  proof @keys_bound_the_gaps(keys, gaps)
  proof @no_gap_is_left_out(keys, gaps)
  gaps
}

// Returns the uncovered part of the gap that `key` is in, or none if the map is empty. A gap's
// start is in it and its end isn't, so the free part of `gap` is `free_part(gap.start)`.
pub fn CircleMap.free_part(self, key: Int) -> FreePart? {
  claim (result is none) == @is_empty()
  claim if result is some(free) {
    every gap: Arc {
      if @is_gap(gap) and @distance(gap.start, key) < gap.length { @is_free_part(free, gap) }
    }
  }

  before = try @at_or_next(key, :counterclockwise)
  start = @frame.circle.past(before.stretch(), :clockwise)
  after = try @at_or_next(start)
  free = FreePart { start, count: @distance(start, after.key) }
  proof @free_part_is_between(key, before.stretch(), after.stretch(), free)
  free
}

// Returns the gap with the most free positions, or none if the map is empty. Of those that tie,
// it's the first that starts at `ties_from` or clockwise of it.
pub fn CircleMap.widest_gap(self, ties_from: Int = 0) -> Arc? {
  claim (result is none) == @is_empty()
  claim if result is some(widest) { @is_gap(widest) }
  claim if result is some(widest) {
    every gap: Arc {
      if @is_gap(gap) { @is_chosen_over(widest, gap, ties_from) }
    }
  }

  // If `ties_from` is partway through an entry, that entry's gap starts behind it and comes last.
  first = try @widest_by_last_position(ties_from)
  is_behind = 0 < @distance(first.start, ties_from) < first.length and @has(ties_from)
  proof @tie_goes_by_keys(first, ties_from)
  if is_behind { @widest_by_last_position(first.end) } else { first }
}

// Returns the shortest arc that holds every covered position, or none if the map is empty. It runs
// from the end of `widest_gap(ties_from)` to the last position of the entry at that gap's start, so
// a lone entry's is one shorter than its width.
pub fn CircleMap.covering_arc(self, ties_from: Int = 0) -> Arc? {
  claim (result is none) == @is_empty()
  claim if result is some(arc) { 0 <= arc.start < @period() and 0 <= arc.end < @period() }
  claim if result is some(arc) {
    @has(arc.start) and @has(arc.end) and arc.length == @distance(arc.start, arc.end)
  }

  claim if result is some(arc) {
    every key: Int {
      if @has(key) { @distance(arc.start, key) <= arc.length }
    }
  }

  // Wherever another arc starts, it has to be at least as long to reach every covered position.
  claim if result is some(arc) {
    every start: Int {
      any key: Int { @has(key) and @distance(start, key) >= arc.length }
    }
  }

  // Of the arcs that are as short, it's the first to end in an entry whose key is at `ties_from` or
  // clockwise of it.
  claim if result is some(arc) {
    every end: Int {
      if @can_cover_up_to(end, arc.length) {
        @distance(ties_from, @stretch_for(arc.end).start)
          <= @distance(ties_from, @stretch_for(end).start)
      }
    }
  }

  claim if result is some(arc) {
    @widest_gap(ties_from) is some(gap)
      and arc.start == gap.end
      and arc.end == @frame.circle.last(@stretch_for(gap.start))
      and arc.length == @period() - 1 - @free_count(gap)
  }

  gap = try @widest_gap(ties_from)
  proof @rest_holds_every_key(gap)
  proof @no_shorter_arc_holds_every_key(@free_count(gap))
  proof @no_tied_arc_ends_sooner(gap, ties_from)
  end = @frame.circle.edge(try @find_stretch(gap.start), :clockwise)
  Arc { start: gap.end, end, length: @distance(gap.end, end) }
}

// Returns the widest gap as the index has it. Of those that tie, that's the one after the first
// entry whose last position is at `origin` or clockwise of it.
fn CircleMap.widest_by_last_position(self, origin: Int) -> Arc? {
  claim (result is none) == @is_empty()
  claim if result is some(widest) { @is_widest_by_last_position(widest, origin) }

  proof @ring.has_hop_unless_empty()
  hop = try @ring.hops.longest(@frame.slot_of(origin), @frame.slot_direction(:clockwise))
  proof @hop_has_entries(hop.0, hop.1)
  start = (try @find_stretch(@frame.key_of(hop.0))).start
  end = @frame.key_of(hop.1)
  widest = Arc { start, end, length: @frame.circle.clockwise_stride(start, end) }
  proof @longest_hop_is_in_widest_gap(hop, widest, origin)
  widest
}
