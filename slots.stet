// Entries that each cover a stretch of numbered slots around a circle, and never overlap.

part proofs/slots

import sorted { Iter, SortedMap }
import ./circle { Circle, Direction, Stretch }

// An entry as the SortedMap gives it, keyed by the slot that it starts at. Other modules read it
// only through `stretch_of` and `value_of`.
pub type StoredEntry<V: Owned> = sorted.Entry<Int, Contents<V>>

// What's stored under an entry's first slot.
pub data Contents<V: Owned> { width: Int, value: V }

pub fn stretch_of<V: Owned>(entry: StoredEntry<V>) -> Stretch {
  Stretch { start: entry.key, width: entry.value.width }
}

pub fn value_of<V: Owned>(entry: StoredEntry<V>) -> read V {
  contents = entry.value
  contents.value
}

pub type Slots<V: Owned> { pub readonly circle: Circle, by_start: SortedMap<Int, Contents<V>> }
  claim @by_start.is_valid()
  claim every slot: Int {
    if @by_start.has(slot) { @circle.has(slot) }
  }
  claim every stretch: Stretch {
    if @is_entry(stretch) { @circle.is_in_range(stretch) }
  }
  claim @has_no_overlap()

pub fn Slots.new(circle: Circle) -> Slots<V> {
  claim result.circle == circle and result.size() == 0
  claim every slot: Int { result.stretch_at(slot) is none }

  Slots { circle, by_start: SortedMap.new() }
}

pub fn Slots.size(self) -> Size { @by_start.size }

// Returns the entry that covers a slot.
pub fn Slots.find(self, slot: Int) -> read StoredEntry<V>? {
  require @circle.has(slot)

  claim if result is some(entry) {
    @holds(entry)
      and @stretch_at(slot) == stretch_of(entry)
      and @circle.is_in_range(stretch_of(entry))
  } else {
    @stretch_at(slot) is none
  }

  entry = try @next_start(slot, :counterclockwise)
  proof if @stretch_at(slot) is some(stretch) { @are_apart(stretch, stretch_of(entry)) }
  if @circle.is_inside(slot, stretch_of(entry)) { entry } else { none }
}

pub fn Slots.get(self, slot: Int) -> read V? {
  require @circle.has(slot)

  claim identical(result, @value_at(slot))

  value_of(try @find(slot))
}

pub fn Slots.update(edit self, slot: Int, change: fn(edit V)) -> Bool {
  require @circle.has(slot)

  claim result == ((old self).stretch_at(slot) is not none) and @size() == (old self).size()
  claim @circle == (old self).circle
  claim every other: Int { @stretch_at(other) == (old self).stretch_at(other) }
  claim every other: Int {
    @stretch_at(other) == @stretch_at(slot)
      or identical(@value_at(other), (old self).value_at(other))
  }

  start = @find(slot)?.key else return false
  edit contents = @by_start.get(start) else return false
  change(edit contents.value)
  prove every stretch: Stretch { @is_entry(stretch) == (old self).is_entry(stretch) }
  true
}

// Stores a value in a stretch that's free, or in place of the one that has just that stretch.
// It's `internal` because it has a `proved require`. See "Release rules" in AGENTS.md.
internal fn Slots.put(edit self, stretch: Stretch, take value: V) -> V? {
  // `is_entry` calls code, which a `proved require` can't. See "Release rules" in AGENTS.md.
  proved require @stretch_at(stretch.start) == stretch or @is_free(stretch)

  claim identical(result, (old self).value_at(stretch.start))
  claim @size() == (old self).size() + if result is none { 1 } else { 0 }
  claim @differs_only_in(old self, stretch)
  claim @is_filled(stretch, old value)

  proof @can_hold(stretch)
  replaced = @by_start.put(stretch.start, Contents { width: stretch.width, value })
  prove every other: Stretch {
    @is_entry(other) == (other == stretch or (old self).is_entry(other))
  }

  contents = try take replaced
  take contents.value
}

// Removes the entry that has just this stretch, and returns its value.
// It's `internal` because it has a `proved require`. See "Release rules" in AGENTS.md.
internal fn Slots.remove(edit self, stretch: Stretch) -> V? {
  // `is_entry` calls code, which a `proved require` can't. See "Release rules" in AGENTS.md.
  proved require @stretch_at(stretch.start) == stretch

  claim identical(result, (old self).value_at(stretch.start)) and @size() == (old self).size() - 1
  claim @differs_only_in(old self, stretch) and @is_free(stretch)

  removed = @by_start.remove(stretch.start)
  prove every other: Stretch {
    @is_entry(other) == (other != stretch and (old self).is_entry(other))
  }

  contents = try take removed
  take contents.value
}

// Returns the first covered slot past a free stretch. If there's none, it's the slot at which a
// whole turn comes back to that stretch.
// It's `internal` because it has a `proved require`. See "Release rules" in AGENTS.md.
internal fn Slots.neighbor(self, free: Stretch, direction: Direction) -> Int {
  require @circle.is_in_range(free)
  proved require @is_free(free)

  claim @is_neighbor(free, direction, result)

  met = @next_start(free.start, direction).map(entry => stretch_of(entry)) else free
  proof if @size() > 0 { @next_start_is_met_first(free.start, direction, met) }
  @circle.edge(met, direction.opposite())
}

// Returns the first entry that's met on going round from `slot`, which may be one that covers it.
pub fn Slots.seek(self, slot: Int, direction: Direction) -> read StoredEntry<V>? {
  require @circle.has(slot)

  claim (result is none) == (@size() == 0)
  claim if result is some(entry) {
    @holds(entry) and @is_first_from(slot, direction, stretch_of(entry))
  }

  // Going counterclockwise, an entry that covers the slot also has the first start.
  if direction == :clockwise and @find(slot) is some(entry) { return entry }
  @next_start(slot, direction)
}

// Returns the entry that starts at `slot`, or else the one whose start is met first.
fn Slots.next_start(self, slot: Int, direction: Direction) -> read StoredEntry<V>? {
  require @circle.has(slot)

  claim (result is none) == (@size() == 0)
  claim if result is some(entry) { @holds(entry) and @is_next_start(slot, direction, entry.key) }

  match direction {
    :clockwise => @by_start.iter().at_least(slot).first() else @by_start.first()
    :counterclockwise => @by_start.iter().at_most(slot).descending().first() else @by_start.last()
  }
}

// The entries along an arc, in two runs: those before it crosses zero, and those after.
pub type Walk<V: Owned> { before_zero: Iter<Int, Contents<V>>, after_zero: Iter<Int, Contents<V>> }
  claim @before_zero.is_valid() and @after_zero.is_valid()

pub spec fn Walk.remaining(self) -> [StoredEntry<V>] {
  @before_zero.remaining() + @after_zero.remaining()
}

pub Walk<V> is Iterator {
  fn next(edit self) -> read StoredEntry<V>? {
    claim if result is some(entry) {
      identical((old self).remaining(), [entry] + @remaining())
    } else {
      (old self).remaining().size == 0 and @remaining().size == 0
    }

    @before_zero.next() else @after_zero.next()
  }
}

// Returns the entries that cover any of the `count` slots that begin at `start`.
pub fn Slots.walk(self, start: Int, count: Int, direction: Direction) -> Walk<V> {
  require @circle.has(start), 0 <= count <= @circle.period

  claim @is_sweep(result.remaining(), start, count, direction)

  if count == 0 { return @walk_starts(start, 0, direction) }

  // Just one of them can start outside the arc, and that's the one that covers its counterclockwise
  // end. So the arc is lengthened at that end, to take in its start.
  end = if direction == :clockwise { start } else { @circle.advance(start, count - 1, direction) }
  new_end = @find(end)?.key else end
  added = min(@circle.distance(new_end, end, :clockwise), @circle.period - count)
  origin = if direction == :clockwise { new_end } else { start }
  walk = @walk_starts(origin, count + added, direction)
  proof @lengthened_arc_has_the_starts(
    walk.remaining(),
    start,
    count,
    direction,
    origin,
    count + added,
  )
  walk
}

// Returns the entries that start in the `count` slots that begin at `start`.
fn Slots.walk_starts(self, start: Int, count: Int, direction: Direction) -> Walk<V> {
  require @circle.has(start), 0 <= count <= @circle.period

  claim @is_sweep_of_starts(result.remaining(), start, count, direction)

  match direction {
    :clockwise => {
      before = min(count, @circle.period - start)
      Walk {
        before_zero: @run(start, start + before, direction),
        after_zero: @run(0, count - before, direction),
      }
    }
    :counterclockwise => {
      before = min(count, start + 1)
      Walk {
        before_zero: @run(start + 1 - before, start + 1, direction),
        after_zero: @run(@circle.period - (count - before), @circle.period, direction),
      }
    }
  }
}

// Returns the entries that start in the slots `low..high`, in the order that `direction` meets
// them.
fn Slots.run(self, low: Int, high: Int, direction: Direction) -> Iter<Int, Contents<V>> {
  claim result.is_valid() and @is_run(result.remaining(), low, high, direction)

  ascending = @by_start.iter().at_least(low).less_than(high)
  proof ascending.is_ascending_when_valid()
  prove @is_run(ascending.entries(), low, high, :clockwise)
  if direction == :clockwise { ascending } else { ascending.descending() }
}

pub spec fn Slots.holds(self, entry: StoredEntry<V>) -> Bool {
  @by_start.has(entry.key)
    and @by_start.get(entry.key) is some(contents)
    and identical(contents, entry.value)
}

// Whether some entry covers just this stretch.
pub spec fn Slots.is_entry(self, stretch: Stretch) -> Bool {
  @by_start.get(stretch.start) is some(contents) and contents.width == stretch.width
}

// The stretch of the entry that covers a slot. A `proved require` uses it, so it writes out
// `Circle.has` and `stretch_of` and calls no code. See "Release rules" in AGENTS.md.
pub spec fn Slots.stretch_at(self, slot: Int) -> Stretch? {
  opaque

  claim if result is some(stretch) {
    @is_entry(stretch)
      and @circle.is_in_range(stretch)
      and @circle.has(slot)
      and @circle.covers(stretch, slot)
  }

  claim every stretch: Stretch {
    if @is_entry(stretch) and @circle.has(slot) and @circle.covers(stretch, slot) {
      result == stretch
    }
  }

  claim result is none or @size() > 0

  if not (0 <= slot < @circle.period) { return none }
  @by_start.entries()
    .map(entry => Stretch { start: entry.key, width: entry.value.width })
    .first_where(stretch => @circle.covers(stretch, slot))
}

pub spec fn Slots.value_at(self, slot: Int) -> V? {
  opaque

  claim (result is none) == (@stretch_at(slot) is none)

  (try @by_start.get((try @stretch_at(slot)).start)).value
}

pub spec fn Slots.differs_only_in(self, before: Slots<V>, stretch: Stretch) -> Bool {
  @circle == before.circle and every slot in 0..@circle.period {
    @circle.covers(stretch, slot)
      or (@stretch_at(slot) == before.stretch_at(slot)
        and identical(@value_at(slot), before.value_at(slot)))
  }
}

// Whether no covered slot is met before `stretch`, on going round from `start`.
pub spec fn Slots.is_first_from(self, start: Int, direction: Direction, stretch: Stretch) -> Bool {
  every other in 0..@circle.period {
    if @stretch_at(other) is not none {
      @circle.reach(start, stretch, direction) <= @circle.distance(start, other, direction)
    }
  }
}

pub spec fn Slots.is_filled(self, stretch: Stretch, value: V) -> Bool {
  every slot in 0..@circle.period {
    if @circle.covers(stretch, slot) {
      @stretch_at(slot) == stretch and identical(@value_at(slot), some(value))
    }
  }
}

// Whether a stretch is in range and no entry covers any of it. A `proved require` uses this, so it
// writes out `is_in_range` and calls no code. See "Release rules" in AGENTS.md.
pub spec fn Slots.is_free(self, stretch: Stretch) -> Bool {
  0 <= stretch.start < @circle.period
    and 1 <= stretch.width <= @circle.period
    and every slot in 0..@circle.period {
      if @circle.covers(stretch, slot) { @stretch_at(slot) is none }
    }
}

// Whether an entry ends at `start`, on going in a direction, and `end` is the next covered slot.
pub spec fn Slots.are_neighbors(self, start: Int, end: Int, direction: Direction) -> Bool {
  @is_edge(start, direction)
    and @is_edge(end, direction.opposite())
    and every other in 0..@circle.period {
      if @stretch_at(other) is not none {
        @circle.stride(start, end, direction) <= @circle.stride(start, other, direction)
      }
    }
}

// Whether `slot` is what `neighbor` says that it returns.
pub spec fn Slots.is_neighbor(self, free: Stretch, direction: Direction, slot: Int) -> Bool {
  if @size() == 0 {
    return slot == if direction == :clockwise { free.start } else { @circle.last(free) }
  }

  @is_edge(slot, direction.opposite()) and every other in 0..@circle.period {
    if @stretch_at(other) is not none {
      @circle.stride(free.start, slot, direction) <= @circle.stride(free.start, other, direction)
    }
  }
}

pub spec fn Slots.is_edge(self, slot: Int, direction: Direction) -> Bool {
  @circle.has(slot)
    and @stretch_at(slot) is some(stretch)
    and slot == if direction == :clockwise { @circle.last(stretch) } else { stretch.start }
}

// Whether each entry ends before any other starts.
spec fn Slots.has_no_overlap(self) -> Bool {
  opaque

  every a: Stretch {
    every b: Stretch {
      if @is_entry(a) and @is_entry(b) { a.width <= @circle.stride(a.start, b.start, :clockwise) }
    }
  }
}

// Whether no entry starts before `found`, on going round from `start`.
spec fn Slots.is_next_start(self, start: Int, direction: Direction, found: Int) -> Bool {
  every other: Int {
    if @by_start.has(other) {
      @circle.distance(start, found, direction) <= @circle.distance(start, other, direction)
    }
  }
}

spec fn Slots.is_run(
  self,
  entries: [StoredEntry<V>],
  low: Int,
  high: Int,
  direction: Direction,
) -> Bool {
  (every entry in entries { @holds(entry) and low <= entry.key < high })
    and (every slot: Int {
      if @by_start.has(slot) and low <= slot < high {
        any entry in entries { entry.key == slot }
      }
    })
    and every j in 0..entries.size {
      every i in 0..j {
        if direction == :clockwise {
          entries[i].key < entries[j].key
        } else {
          entries[i].key > entries[j].key
        }
      }
    }
}

// Whether these are just the entries that cover a slot less than `count` from `start`, nearest
// first.
pub spec fn Slots.is_sweep(
  self,
  entries: [StoredEntry<V>],
  start: Int,
  count: Int,
  direction: Direction,
) -> Bool {
  (every entry in entries {
    @holds(entry) and @circle.reach(start, stretch_of(entry), direction) < count
  })
    and (every stretch: Stretch {
      if @is_entry(stretch) and @circle.reach(start, stretch, direction) < count {
        any entry in entries { stretch_of(entry) == stretch }
      }
    })
    and every j in 0..entries.size {
      every i in 0..j {
        @circle.reach(start, stretch_of(entries[i]), direction)
          < @circle.reach(start, stretch_of(entries[j]), direction)
      }
    }
}

// Whether these are just the entries that start less than `count` from `start`, nearest first.
spec fn Slots.is_sweep_of_starts(
  self,
  entries: [StoredEntry<V>],
  start: Int,
  count: Int,
  direction: Direction,
) -> Bool {
  (every entry in entries {
    @holds(entry) and @circle.distance(start, entry.key, direction) < count
  })
    and (every slot: Int {
      if @by_start.has(slot) and @circle.distance(start, slot, direction) < count {
        any entry in entries { entry.key == slot }
      }
    })
    and every j in 0..entries.size {
      every i in 0..j {
        @circle.distance(start, entries[i].key, direction)
          < @circle.distance(start, entries[j].key, direction)
      }
    }
}
