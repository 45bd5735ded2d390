// Values in numbered slots around a circle, with an index of the gaps between them.

part proofs/ring

import sorted { Entry, Iter, SortedMap }
import ./circle { Circle, Direction }
import ./gap_index { GapIndex }

pub type Ring<V: Owned> {
  pub readonly circle: Circle,
  values: SortedMap<Int, V>,
  pub readonly gaps: GapIndex,
}
  claim @values.is_valid() and @gaps.circle == @circle
  claim every slot: Int {
    if @values.has(slot) { @circle.has(slot) }
  }
  claim is_index_of(@gaps, @values)
  claim @gaps.size() == @values.size

pub fn Ring.new(circle: Circle) -> Ring<V> {
  Ring { circle, values: SortedMap.new(), gaps: GapIndex.new(circle) }
}

pub fn Ring.size(self) -> Size { @values.size }

pub fn Ring.has(self, slot: Int) -> Bool { @values.has(slot) }

pub fn Ring.get(self, slot: Int) -> read V? { @values.get(slot) }

pub fn Ring.update(edit self, slot: Int, change: fn(edit V)) -> Bool {
  edit value = @values.get(slot) else return false
  change(edit value)
  true
}

pub fn Ring.put(edit self, slot: Int, take value: V) -> V? {
  require @circle.has(slot)

  if @has(slot) { return @values.put(slot, value) }

  // The new entry splits a gap in two, unless it's the first.
  before = @neighbor(slot, :counterclockwise)
  after = @neighbor(slot, :clockwise)
  proof @index_has_neighbors(before, after, :clockwise)
  @gaps.remove(before, after)
  @gaps.add(before, slot)
  @gaps.add(slot, after)
  _ = @values.put(slot, value)
  proof split_keeps_index(old @gaps, @gaps, old @values, @values, before, slot, after)
  none
}

pub fn Ring.remove(edit self, slot: Int) -> V? {
  if not @has(slot) { return none }

  // The gaps on either side become one, unless this is the last entry.
  before = @neighbor(slot, :counterclockwise)
  after = @neighbor(slot, :clockwise)
  proof @index_has_neighbors(before, slot, :clockwise)
  proof @index_has_neighbors(slot, after, :clockwise)
  @gaps.remove(before, slot)
  @gaps.remove(slot, after)
  if before != slot { @gaps.add(before, after) }
  removed = @values.remove(slot)
  proof merge_keeps_index(old @gaps, @gaps, old @values, @values, before, slot, after)
  removed
}

// Returns the first slot past `slot` that's in use, or `slot` itself if no other is.
fn Ring.neighbor(self, slot: Int, direction: Direction) -> Int {
  require @circle.has(slot)

  claim @has(result) or (result == slot and @size() == 0)
  claim every other: Int {
    if @has(other) {
      @circle.stride(slot, result, direction) <= @circle.stride(slot, other, direction)
    }
  }

  @seek(@circle.advance(slot, 1, direction), direction)?.key else slot
}

// Returns the first entry that's met on going round from `slot`, which may be the one at `slot`.
pub fn Ring.seek(self, slot: Int, direction: Direction) -> read Entry<Int, V>? {
  require @circle.has(slot)

  claim (result is none) == (@size() == 0)
  claim if result is some(entry) { @holds(entry) and @is_first_from(slot, direction, entry.key) }

  match direction {
    :clockwise => @values.iter().at_least(slot).first() else @values.first()
    :counterclockwise => @values.iter().at_most(slot).descending().first() else @values.last()
  }
}

// The entries along an arc, in two runs: those before it crosses zero, and those after.
pub type Walk<V: Owned> { before_zero: Iter<Int, V>, after_zero: Iter<Int, V> }
  claim @before_zero.is_valid() and @after_zero.is_valid()

pub spec fn Walk.remaining(self) -> [Entry<Int, V>] {
  @before_zero.remaining() + @after_zero.remaining()
}

pub Walk<V> is Iterator {
  fn next(edit self) -> read Entry<Int, V>? {
    claim if result is some(entry) {
      identical((old self).remaining(), [entry] + @remaining())
    } else {
      (old self).remaining().size == 0 and @remaining().size == 0
    }

    @before_zero.next() else @after_zero.next()
  }
}

// Returns the entries in the `count` slots that begin at `start`.
pub fn Ring.walk(self, start: Int, count: Int, direction: Direction) -> Walk<V> {
  require @circle.has(start), 0 <= count <= @circle.period

  claim @is_sweep(result.remaining(), start, count, direction)

  match direction {
    :clockwise => {
      before = min(count, @circle.period - start)
      Walk {
        before_zero: @run(start, start + before, direction),
        after_zero: @run(0, count - before, direction),
      }
    }
    :counterclockwise => {
      before = min(count, start + 1)
      Walk {
        before_zero: @run(start + 1 - before, start + 1, direction),
        after_zero: @run(@circle.period - (count - before), @circle.period, direction),
      }
    }
  }
}

// Returns the entries in the slots `low..high`, in the order that `direction` meets them.
fn Ring.run(self, low: Int, high: Int, direction: Direction) -> Iter<Int, V> {
  claim result.is_valid() and @is_run(result.remaining(), low, high, direction)

  ascending = @values.iter().at_least(low).less_than(high)
  proof ascending.is_ascending_when_valid()
  prove @is_run(ascending.entries(), low, high, :clockwise)
  if direction == :clockwise { ascending } else { ascending.descending() }
}

pub spec fn Ring.holds(self, entry: Entry<Int, V>) -> Bool {
  @has(entry.key) and @get(entry.key) is some(value) and identical(value, entry.value)
}

// Whether no slot that's in use comes before `found`, on going round from `start`.
pub spec fn Ring.is_first_from(self, start: Int, direction: Direction, found: Int) -> Bool {
  every other: Int {
    if @has(other) {
      @circle.distance(start, found, direction) <= @circle.distance(start, other, direction)
    }
  }
}

// Whether the index has the gap between every two neighbors, and no others.
spec fn is_index_of<V: Owned>(gaps: GapIndex, values: SortedMap<Int, V>) -> Bool {
  opaque

  every start: Int {
    every end: Int {
      gaps.has(start, end) == are_neighbors(gaps.circle, values, start, end)
    }
  }
}

// Whether `start` is in use, and `end` is the next slot clockwise that is.
spec fn are_neighbors<V: Owned>(
  circle: Circle,
  values: SortedMap<Int, V>,
  start: Int,
  end: Int,
) -> Bool {
  values.has(start) and values.has(end) and every other: Int {
    if values.has(other) {
      circle.stride(start, end, :clockwise) <= circle.stride(start, other, :clockwise)
    }
  }
}

spec fn Ring.is_run(
  self,
  entries: [Entry<Int, V>],
  low: Int,
  high: Int,
  direction: Direction,
) -> Bool {
  (every entry in entries { @holds(entry) and low <= entry.key < high })
    and (every slot: Int {
      if @has(slot) and low <= slot < high {
        any entry in entries { entry.key == slot }
      }
    })
    and every j in 0..entries.size {
      every i in 0..j {
        if direction == :clockwise {
          entries[i].key < entries[j].key
        } else {
          entries[i].key > entries[j].key
        }
      }
    }
}

// Whether these are just the entries that are less than `count` from `start`, nearest first.
pub spec fn Ring.is_sweep(
  self,
  entries: [Entry<Int, V>],
  start: Int,
  count: Int,
  direction: Direction,
) -> Bool {
  (every entry in entries {
    @holds(entry) and @circle.distance(start, entry.key, direction) < count
  })
    and (every slot: Int {
      if @has(slot) and @circle.distance(start, slot, direction) < count {
        any entry in entries { entry.key == slot }
      }
    })
    and every j in 0..entries.size {
      every i in 0..j {
        @circle.distance(start, entries[i].key, direction)
          < @circle.distance(start, entries[j].key, direction)
      }
    }
}
