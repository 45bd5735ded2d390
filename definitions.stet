// The terms that the calls' claims are written in. A user's own claims can use those that are
// `pub`, so each keeps its name and meaning.

part of circle_map

// --- Entries and their positions ---

// The positions of the entry that covers `key`.
pub spec fn CircleMap.stretch_at(self, key: Int) -> Stretch? {
  @stretch_on(@frame.circle.wrap(key))
}

// `stretch_at` for a key that's already wrapped. It's opaque, so that proofs go by its claim and
// the lemmas, and not by slots.
spec fn CircleMap.stretch_on(self, position: Int) -> Stretch? {
  opaque

  claim if result is some(stretch) {
    @frame.circle.is_in_range(stretch)
      and @frame.circle.has(position)
      and @frame.circle.covers(stretch, position)
  }

  if not @frame.circle.has(position) { return none }
  @frame.keys_of(try @ring.slots.stretch_at(@frame.slot_of(position)))
}

// The positions that a change at `key` acts on.
pub spec fn CircleMap.stretch_for(self, key: Int) -> Stretch {
  @stretch_at(key) else Stretch { start: @wrap(key), width: 1 }
}

// Whether `key` is one of a stretch's positions.
pub spec fn CircleMap.covers(self, stretch: Stretch, key: Int) -> Bool {
  @frame.circle.covers(stretch, @wrap(key))
}

// Whether some entry covers just this stretch.
pub spec fn CircleMap.is_entry(self, stretch: Stretch) -> Bool {
  @stretch_at(stretch.start) == stretch
}

// Whether an entry starts at this position.
pub spec fn CircleMap.is_key(self, key: Int) -> Bool {
  0 <= key < @period() and @stretch_at(key) is some(stretch) and stretch.start == key
}

// Whether the map has this entry, with just that key, width and value.
pub spec fn CircleMap.holds(self, entry: Entry<V>) -> Bool {
  @is_entry(entry.stretch()) and @get(entry.key) is some(value) and identical(value, entry.value)
}

// Whether the map has just the keys of these pairs, each with the last value that it's given and
// a width of 1.
pub spec fn CircleMap.is_map_of(self, pairs: [(Int, V)]) -> Bool {
  (every key: Int {
    @has(key) == any pair in pairs { @wrap(pair.0) == @wrap(key) }
  })
    and (every key: Int {
      if @stretch_at(key) is some(stretch) { stretch.width == 1 }
    })
    and every at in 0..pairs.size {
      identical(@get(pairs[at].0), some(pairs[at].1))
        or any later in at + 1..pairs.size { @wrap(pairs[later].0) == @wrap(pairs[at].0) }
    }
}

// --- What a change leaves alone ---

// Whether the map is as it was `before`, apart from the positions that a change at `key` acts on.
pub spec fn CircleMap.differs_only_at(self, before: CircleMap<V>, key: Int) -> Bool {
  @differs_only_in(before, before.stretch_for(key))
}

// Whether every position outside `stretch` has the same entry and value as it had `before`.
pub spec fn CircleMap.differs_only_in(self, before: CircleMap<V>, stretch: Stretch) -> Bool {
  @period() == before.period() and every other: Int {
    @covers(stretch, other)
      or (identical(@get(other), before.get(other))
        and @stretch_at(other) == before.stretch_at(other))
  }
}

// Whether, outside `now`, the positions of `was` are free and the rest are as they were.
pub spec fn CircleMap.differs_only_by_move(
  self,
  before: CircleMap<V>,
  was: Stretch,
  now: Stretch,
) -> Bool {
  @period() == before.period() and every other: Int {
    @covers(now, other)
      or if @covers(was, other) {
        not @has(other)
      } else {
        identical(@get(other), before.get(other)) and @stretch_at(other) == before.stretch_at(other)
      }
  }
}

// --- Searches ---

// How far it is from `key` to the first position of a stretch that's met, or 0 from inside it.
pub spec fn CircleMap.reach(self, key: Int, stretch: Stretch, direction: Direction) -> Int {
  @frame.circle.reach(@wrap(key), stretch, direction)
}

// How far it is from `key` to a stretch, by the shorter way round.
pub spec fn CircleMap.shortest_reach(self, key: Int, stretch: Stretch) -> Int {
  min(@reach(key, stretch, :clockwise), @reach(key, stretch, :counterclockwise))
}

// Whether no covered position is met before `stretch`, on going round from `key`.
pub spec fn CircleMap.is_first_from(
  self,
  key: Int,
  stretch: Stretch,
  direction: Direction,
) -> Bool {
  every other: Int {
    if @has(other) {
      @reach(key, stretch, direction) <= @distance(key, other, direction)
    }
  }
}

// --- Room and clashes ---

// Whether the width is from 1 to the period, and that many positions are free from `key` on.
pub spec fn CircleMap.has_room(self, key: Int, width: Int) -> Bool {
  1 <= width <= @period() and every other: Int {
    if @has(other) { @distance(key, other) >= width }
  }
}

// Whether there would be room, if the positions of `own` were free.
pub spec fn CircleMap.has_room_without(self, own: Stretch, key: Int, width: Int) -> Bool {
  1 <= width <= @period() and every other: Int {
    if @has(other) and not @covers(own, other) { @distance(key, other) >= width }
  }
}

// Whether `named` is the key of the first entry that's met, on going clockwise from `key`.
pub spec fn CircleMap.is_first_key_from(self, key: Int, named: Int) -> Bool {
  @is_key(named) and @is_first_from(key, @stretch_for(named), :clockwise)
}

// Whether `stretch` isn't `own`, and only positions of `own` are covered before it's met, on going
// clockwise from `key`.
pub spec fn CircleMap.is_first_other(self, key: Int, own: Stretch, stretch: Stretch) -> Bool {
  stretch != own and every other: Int {
    if @has(other) and not @covers(own, other) {
      @reach(key, stretch, :clockwise) <= @distance(key, other)
    }
  }
}

// --- Iteration ---

// The entries that an iterator has yet to give, in order.
pub spec fn Entries.remaining(self) -> [Entry<V>] {
  @walk.remaining().map(stored => entry_of(@frame, stored))
}

// Whether these are just the entries that cover a position less than `length` from `start`, in the
// order that they're first met.
pub spec fn CircleMap.is_sweep(
  self,
  entries: [Entry<V>],
  start: Int,
  length: Int,
  direction: Direction,
) -> Bool {
  (every entry in entries {
    @holds(entry) and @reach(start, entry.stretch(), direction) < length
  })
    and (every key: Int {
      if @has(key) and @distance(start, key, direction) < length {
        any entry in entries { @stretch_at(key) == entry.stretch() }
      }
    })
    and every j in 0..entries.size {
      every i in 0..j {
        @reach(start, entries[i].stretch(), direction)
          < @reach(start, entries[j].stretch(), direction)
      }
    }
}

// --- Gaps ---

// Whether these are just the keys of the map's entries, from the lowest up.
pub spec fn CircleMap.are_keys_in_order(self, keys: [Int]) -> Bool {
  (every key in keys { @is_key(key) })
    and (every key in 0..@period() {
      if @is_key(key) { keys.has(key) }
    })
    and every j in 0..keys.size {
      every i in 0..j { keys[i] < keys[j] }
    }
}

// Whether an arc runs from a key of the map to the next, with no key between them.
pub spec fn CircleMap.is_gap(self, arc: Arc) -> Bool {
  @is_between_keys(arc) and every key in 0..@period() {
    if @is_key(key) { not (0 < @distance(arc.start, key) < arc.length) }
  }
}

// Whether an arc runs clockwise from one entry's key to another's, or a whole turn to the same one.
spec fn CircleMap.is_between_keys(self, arc: Arc) -> Bool {
  @is_key(arc.start)
    and @is_key(arc.end)
    and arc.length == arc.end - arc.start + (if arc.end <= arc.start { @period() } else { 0 })
}

// How many of a gap's positions no entry covers.
pub spec fn CircleMap.free_count(self, gap: Arc) -> Int {
  gap.length - @stretch_for(gap.start).width
}

// Whether `free` is just the positions of a gap that no entry covers, which run up to its end.
pub spec fn CircleMap.is_free_part(self, free: FreePart, gap: Arc) -> Bool {
  0 <= free.start < @period()
    and free.count == @distance(free.start, gap.end)
    and free.count == @free_count(gap)
    and every key: Int {
      (@distance(free.start, key) < free.count)
        == (@distance(gap.start, key) < gap.length and not @has(key))
    }
}

// Whether `gap` has more free positions than `other`, or has as many and starts no farther from
// `ties_from`.
pub spec fn CircleMap.is_chosen_over(self, gap: Arc, other: Arc, ties_from: Int) -> Bool {
  @free_count(gap) > @free_count(other)
    or (@free_count(gap) == @free_count(other)
      and @distance(ties_from, gap.start) <= @distance(ties_from, other.start))
}

// Whether the arc of this length that ends at `end` holds every covered position.
pub spec fn CircleMap.can_cover_up_to(self, end: Int, length: Int) -> Bool {
  every key: Int {
    if @has(key) { @distance(key, end) <= length }
  }
}
