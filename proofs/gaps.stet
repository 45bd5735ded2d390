// Lemmas about the list of gaps, and about the positions that are in a gap.

part of circle_map

// --- The list of gaps ---

// A lap that goes back from the highest position meets the keys from the highest down.
proof fn CircleMap.lap_has_keys_in_order(self, lap: [Entry<V>], keys: [Int]) {
  require @is_sweep(lap, -1, @period(), :counterclockwise)
  require keys == lap.map(entry => entry.key).reversed()

  claim @are_keys_in_order(keys)

  prove every at in 0..keys.size { keys[at] == lap[lap.size - 1 - at].key and @is_key(keys[at]) }
  prove every at in 0..lap.size { lap[at].key == keys[lap.size - 1 - at] }
  prove every j in 0..keys.size {
    every i in 0..j { keys[i] < keys[j] }
  }
}

// The arcs from each key to the next are the map's gaps.
proof fn CircleMap.keys_bound_the_gaps(self, keys: [Int], gaps: [Arc]) {
  require @are_keys_in_order(keys), gaps.size == keys.size
  require every at in 0..gaps.size {
    gaps[at].start == keys[at]
      and gaps[at].end == (if at + 1 < keys.size { keys[at + 1] } else { keys[0] })
      and gaps[at].length == @frame.circle.stride(gaps[at].start, gaps[at].end, :clockwise)
  }

  claim gaps.sum(gap => gap.length) == if @is_empty() { 0 } else { @period() }
  claim every gap in gaps { @is_gap(gap) }
  claim gaps.map(gap => gap.start) == keys

  if gaps.size > 0 { lengths_add_up(gaps[..gaps.size - 1], keys) }
  prove if @at_or_next(0) is some(entry) { @is_key(entry.key) and keys.has(entry.key) }
}

// A key has only one gap, so a list with a gap for each key has them all.
proof fn CircleMap.no_gap_is_left_out(self, keys: [Int], gaps: [Arc]) {
  require @are_keys_in_order(keys), gaps.map(gap => gap.start) == keys
  require every gap in gaps { @is_gap(gap) }

  claim every gap: Arc { gaps.has(gap) == @is_gap(gap) } by { @gap_is_listed(keys, gaps, gap) }
}

proof fn CircleMap.gap_is_listed(self, keys: [Int], gaps: [Arc], arc: Arc) {
  require @are_keys_in_order(keys), gaps.map(gap => gap.start) == keys
  require every gap in gaps { @is_gap(gap) }

  claim if @is_gap(arc) { gaps.has(arc) }

  if @is_gap(arc) and keys.find(arc.start) is some(at) {
    prove gaps[at].start == arc.start and @is_gap(gaps[at])
    prove gaps[at] == arc
  }
}

// The gaps that don't cross zero add up to the distance from the first key to the last.
proof fn lengths_add_up(gaps: [Arc], keys: [Int]) {
  require gaps.size < keys.size,
    every at in 0..gaps.size { gaps[at].length == keys[at + 1] - keys[at] }

  claim gaps.sum(gap => gap.length) == keys[gaps.size] - keys[0]

  if gaps.size > 0 { lengths_add_up(gaps[..gaps.size - 1], keys) }
}

// --- The positions in a gap ---

// The covered positions of a gap are just those of the entry at its start.
proof fn CircleMap.gap_begins_with_its_entry(self, gap: Arc) {
  require @is_gap(gap)

  spec entry = @stretch_for(gap.start)

  claim @is_entry(entry) and entry.start == gap.start and 1 <= entry.width <= gap.length
  claim every key: Int {
    if @distance(gap.start, key) < gap.length {
      @has(key) == (@distance(gap.start, key) < entry.width)
    }
  } by {
    if @stretch_at(key) is some(other) { prove @is_key(other.start) }
  }
}

// The entry that's behind `key` and the one after that have the gap that `key` is in between them.
proof fn CircleMap.gap_is_between(self, key: Int, before: Stretch, after: Stretch) {
  require @is_entry(before), @is_first_from(key, before, :counterclockwise)
  require @is_entry(after),
    @is_first_from(@frame.circle.past(before, :clockwise), after, :clockwise)

  spec length = @frame.circle.clockwise_stride(before.start, after.start)

  claim @is_gap(Arc { start: before.start, end: after.start, length })
  claim @distance(before.start, key) < length

  spec past = @frame.circle.past(before, :clockwise)
  prove @has(after.start)
  prove @reach(past, after, :clockwise) == @distance(past, after.start)
  prove every other in 0..@period() {
    if @is_key(other) { not (0 < @distance(before.start, other) < length) }
  } by {
    prove @has(other)
  }
}

proof fn CircleMap.key_is_in_a_gap(self, key: Int) {
  require not @is_empty()

  claim any gap: Arc { @is_gap(gap) and @distance(gap.start, key) < gap.length }

  if @at_or_next(key, :counterclockwise) is some(before)
      and @at_or_next(@frame.circle.past(before.stretch(), :clockwise)) is some(after) {
    @gap_is_between(key, before.stretch(), after.stretch())
  }
}

proof fn CircleMap.key_is_in_one_gap(self, key: Int, a: Arc, b: Arc) {
  require @is_gap(a), @distance(a.start, key) < a.length
  require @is_gap(b), @distance(b.start, key) < b.length

  claim a == b

  prove a.start == b.start
}

proof fn CircleMap.free_part_is_between(
  self,
  key: Int,
  before: Stretch,
  after: Stretch,
  free: FreePart,
) {
  require @is_entry(before), @is_first_from(key, before, :counterclockwise)
  require free.start == @frame.circle.past(before, :clockwise)
  require @is_entry(after), @is_first_from(free.start, after, :clockwise)
  require free.count == @distance(free.start, after.start)

  claim every gap: Arc {
    if @is_gap(gap) and @distance(gap.start, key) < gap.length { @is_free_part(free, gap) }
  }

  spec length = @frame.circle.clockwise_stride(before.start, after.start)
  spec found = Arc { start: before.start, end: after.start, length }
  @gap_is_between(key, before, after)
  @rest_of_gap_is_free(found, free)
  prove every gap: Arc {
    if @is_gap(gap) and @distance(gap.start, key) < gap.length { gap == found }
  } by {
    @key_is_in_one_gap(key, gap, found)
  }
}

proof fn CircleMap.rest_of_gap_is_free(self, gap: Arc, free: FreePart) {
  require @is_gap(gap), free.start == @frame.circle.past(@stretch_for(gap.start), :clockwise)
  require free.count == @distance(free.start, gap.end)

  claim @is_free_part(free, gap)

  @gap_begins_with_its_entry(gap)
  prove free.count == @free_count(gap)
}

// The last position of the entry at a gap's start.
spec fn CircleMap.last_in(self, gap: Arc) -> Int {
  claim @frame.circle.has(result)

  @frame.circle.last(@stretch_for(gap.start))
}

proof fn CircleMap.is_outside_free_part(self, gap: Arc, key: Int) {
  require @is_gap(gap), @has(key)

  claim @distance(gap.end, key) < @period() - @free_count(gap)
  claim @free_count(gap) < @frame.circle.stride(@last_in(gap), @wrap(key), :clockwise)

  @gap_begins_with_its_entry(gap)
}
