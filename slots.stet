// Values in numbered slots around a circle.

import sorted { Entry, Iter, SortedMap }
import ./circle { Circle, Direction }

pub type Slots<V: Owned> { pub readonly circle: Circle, values: SortedMap<Int, V> }
  claim @values.is_valid()
  claim every slot: Int {
    if @values.has(slot) { @circle.has(slot) }
  }

pub fn Slots.new(circle: Circle) -> Slots<V> { Slots { circle, values: SortedMap.new() } }

pub fn Slots.size(self) -> Size { @values.size }

pub fn Slots.has(self, slot: Int) -> Bool { @values.has(slot) }

pub fn Slots.get(self, slot: Int) -> read V? { @values.get(slot) }

pub fn Slots.update(edit self, slot: Int, change: fn(edit V)) -> Bool {
  edit value = @values.get(slot) else return false
  change(edit value)
  true
}

pub fn Slots.put(edit self, slot: Int, take value: V) -> V? {
  require @circle.has(slot)

  @values.put(slot, value)
}

pub fn Slots.remove(edit self, slot: Int) -> V? { @values.remove(slot) }

// Returns the first slot past `slot` that's in use, or `slot` itself if no other is.
pub fn Slots.neighbor(self, slot: Int, direction: Direction) -> Int {
  require @circle.has(slot)

  claim @has(result) or (result == slot and @size() == 0)
  claim every other: Int {
    if @has(other) {
      @circle.stride(slot, result, direction) <= @circle.stride(slot, other, direction)
    }
  }

  @seek(@circle.advance(slot, 1, direction), direction)?.key else slot
}

// Returns the first entry that's met on going round from `slot`, which may be the one at `slot`.
pub fn Slots.seek(self, slot: Int, direction: Direction) -> read Entry<Int, V>? {
  require @circle.has(slot)

  claim (result is none) == (@size() == 0)
  claim if result is some(entry) { @holds(entry) and @is_first_from(slot, direction, entry.key) }

  match direction {
    :clockwise => @values.iter().at_least(slot).first() else @values.first()
    :counterclockwise => @values.iter().at_most(slot).descending().first() else @values.last()
  }
}

// The entries along an arc, in two runs: those before it crosses zero, and those after.
pub type Walk<V: Owned> { before_zero: Iter<Int, V>, after_zero: Iter<Int, V> }
  claim @before_zero.is_valid() and @after_zero.is_valid()

pub spec fn Walk.remaining(self) -> [Entry<Int, V>] {
  @before_zero.remaining() + @after_zero.remaining()
}

pub Walk<V> is Iterator {
  fn next(edit self) -> read Entry<Int, V>? {
    claim if result is some(entry) {
      identical((old self).remaining(), [entry] + @remaining())
    } else {
      (old self).remaining().size == 0 and @remaining().size == 0
    }

    @before_zero.next() else @after_zero.next()
  }
}

// Returns the entries in the `count` slots that begin at `start`.
pub fn Slots.walk(self, start: Int, count: Int, direction: Direction) -> Walk<V> {
  require @circle.has(start), 0 <= count <= @circle.period

  claim @is_sweep(result.remaining(), start, count, direction)

  match direction {
    :clockwise => {
      before = min(count, @circle.period - start)
      Walk {
        before_zero: @run(start, start + before, direction),
        after_zero: @run(0, count - before, direction),
      }
    }
    :counterclockwise => {
      before = min(count, start + 1)
      Walk {
        before_zero: @run(start + 1 - before, start + 1, direction),
        after_zero: @run(@circle.period - (count - before), @circle.period, direction),
      }
    }
  }
}

// Returns the entries in the slots `low..high`, in the order that `direction` meets them.
fn Slots.run(self, low: Int, high: Int, direction: Direction) -> Iter<Int, V> {
  claim result.is_valid() and @is_run(result.remaining(), low, high, direction)

  ascending = @values.iter().at_least(low).less_than(high)
  proof ascending.is_ascending_when_valid()
  prove @is_run(ascending.entries(), low, high, :clockwise)
  if direction == :clockwise { ascending } else { ascending.descending() }
}

pub spec fn Slots.holds(self, entry: Entry<Int, V>) -> Bool {
  @has(entry.key) and @get(entry.key) is some(value) and identical(value, entry.value)
}

// Whether no slot that's in use comes before `found`, on going round from `start`.
pub spec fn Slots.is_first_from(self, start: Int, direction: Direction, found: Int) -> Bool {
  every other: Int {
    if @has(other) {
      @circle.distance(start, found, direction) <= @circle.distance(start, other, direction)
    }
  }
}

spec fn Slots.is_run(
  self,
  entries: [Entry<Int, V>],
  low: Int,
  high: Int,
  direction: Direction,
) -> Bool {
  (every entry in entries { @holds(entry) and low <= entry.key < high })
    and (every slot: Int {
      if @has(slot) and low <= slot < high {
        any entry in entries { entry.key == slot }
      }
    })
    and every j in 0..entries.size {
      every i in 0..j {
        if direction == :clockwise {
          entries[i].key < entries[j].key
        } else {
          entries[i].key > entries[j].key
        }
      }
    }
}

// Whether these are just the entries that are less than `count` from `start`, nearest first.
pub spec fn Slots.is_sweep(
  self,
  entries: [Entry<Int, V>],
  start: Int,
  count: Int,
  direction: Direction,
) -> Bool {
  (every entry in entries {
    @holds(entry) and @circle.distance(start, entry.key, direction) < count
  })
    and (every slot: Int {
      if @has(slot) and @circle.distance(start, slot, direction) < count {
        any entry in entries { entry.key == slot }
      }
    })
    and every j in 0..entries.size {
      every i in 0..j {
        @circle.distance(start, entries[i].key, direction)
          < @circle.distance(start, entries[j].key, direction)
      }
    }
}
