// Why the circle without the widest gap's free part is the shortest arc that holds every entry.

part of circle_map

// The rest of the circle from a gap's free part holds every covered position.
proof fn CircleMap.rest_holds_every_key(self, gap: Arc) {
  require @is_gap(gap)

  claim @has(@last_in(gap)) and @stretch_for(@last_in(gap)).start == gap.start
  claim @distance(gap.end, @last_in(gap)) == @period() - 1 - @free_count(gap)
  claim every key: Int {
    if @has(key) { @distance(gap.end, key) < @period() - @free_count(gap) }
  } by {
    @is_outside_free_part(gap, key)
  }
}

proof fn CircleMap.no_shorter_arc_holds_every_key(self, most_free: Int) {
  require not @is_empty(),
    every gap: Arc {
      if @is_gap(gap) { @free_count(gap) <= most_free }
    }

  claim every start: Int {
    any key: Int {
      @has(key) and @distance(start, key) >= @period() - 1 - most_free
    }
  } by {
    @reaches_past_a_gap(start, most_free)
  }
}

// An arc from `start` that holds every covered position leaves out at most one gap's free part.
proof fn CircleMap.reaches_past_a_gap(self, start: Int, most_free: Int) {
  require not @is_empty(),
    every gap: Arc {
      if @is_gap(gap) { @free_count(gap) <= most_free }
    }

  claim any key: Int {
    @has(key) and @distance(start, key) >= @period() - 1 - most_free
  }

  spec behind = @frame.circle.advance(@wrap(start), 1, :counterclockwise)
  @key_is_in_a_gap(behind)
  prove every gap: Arc {
    if @is_gap(gap) and @distance(gap.start, behind) < gap.length {
      any key: Int {
        @has(key) and @distance(start, key) >= @period() - 1 - most_free
      }
    }
  } by {
    @gap_begins_with_its_entry(gap)
    spec farthest = if @has(behind) { behind } else { @last_in(gap) }
    prove @has(farthest) and @distance(start, farthest) >= @period() - 1 - @free_count(gap)
  }
}

proof fn CircleMap.no_tied_arc_ends_sooner(self, widest: Arc, ties_from: Int) {
  require @is_gap(widest),
    every gap: Arc {
      if @is_gap(gap) { @is_chosen_over(widest, gap, ties_from) }
    }

  claim every end: Int {
    if @can_cover_up_to(end, @period() - 1 - @free_count(widest)) {
      @distance(ties_from, widest.start) <= @distance(ties_from, @stretch_for(end).start)
    }
  } by {
    @key_is_in_a_gap(end)
    prove every gap: Arc {
      if @is_gap(gap) and @distance(gap.start, end) < gap.length {
        @distance(ties_from, widest.start) <= @distance(ties_from, @stretch_for(end).start)
      }
    } by {
      @tied_arc_ends_at_a_gap(widest, gap, ties_from, end)
    }
  }
}

// An arc that holds every covered position leaves out at most the free part that its end is in.
// The steps are small so that a user's project can find the proof. See "Release rules" in
// AGENTS.md.
proof fn CircleMap.tied_arc_ends_at_a_gap(self, widest: Arc, gap: Arc, ties_from: Int, end: Int) {
  require @is_gap(gap),
    @distance(gap.start, end) < gap.length,
    @is_chosen_over(widest, gap, ties_from)
  require @can_cover_up_to(end, @period() - 1 - @free_count(widest))

  claim @distance(ties_from, widest.start) <= @distance(ties_from, @stretch_for(end).start)

  @gap_begins_with_its_entry(gap)
  spec past = @frame.circle.advance(@wrap(end), 1, :clockwise)
  spec entry = @stretch_for(gap.start)
  spec offset = @distance(gap.start, end)
  prove @has(gap.end) and @distance(gap.end, end) <= @period() - 1 - @free_count(widest)
  prove @distance(gap.end, end) == @period() - gap.length + offset

  // The arc is too short to reach the free part, so it ends in the gap's entry.
  prove offset < entry.width
  prove @covers(entry, end)
  @entry_is_whole(gap.start, end)
  prove @distance(past, end) == @period() - 1

  // The position past its end is only covered if the whole circle is.
  prove not @has(past) or @free_count(widest) == 0
  prove offset + 1 == entry.width or @distance(gap.start, past) == offset + 1

  // So it leaves out just this gap's free part, which ties with the widest.
  prove @free_count(gap) == @free_count(widest)
}
