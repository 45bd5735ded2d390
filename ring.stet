// Values in numbered slots around a circle.

import sorted { Entry, Iter, SortedMap }
import ./circle { Circle, Direction }

pub type Ring<V: Owned> { pub readonly circle: Circle, values: SortedMap<Int, V> }

pub fn Ring.new(circle: Circle) -> Ring<V> { Ring { circle, values: SortedMap.new() } }

pub fn Ring.size(self) -> Size { @values.size }

pub fn Ring.has(self, slot: Int) -> Bool { @values.has(slot) }

pub fn Ring.get(self, slot: Int) -> edit V? { @values.get(slot) }

pub fn Ring.put(edit self, slot: Int, take value: V) -> V? {
  require @circle.has(slot)

  @values.put(slot, value)
}

pub fn Ring.remove(edit self, slot: Int) -> V? { @values.remove(slot) }

// Returns the first entry that's met on going round from `slot`, which may be the one at `slot`.
pub fn Ring.seek(self, slot: Int, direction: Direction) -> read Entry<Int, V>? {
  match direction {
    :clockwise => @values.iter().at_least(slot).first() else @values.first()
    :counterclockwise => @values.iter().at_most(slot).descending().first() else @values.last()
  }
}

// The entries along an arc, in two runs: those before it crosses zero, and those after.
pub type Walk<V: Owned> { before_zero: Iter<Int, V>, after_zero: Iter<Int, V> }

pub Walk<V> is Iterator {
  fn next(edit self) -> read Entry<Int, V>? { @before_zero.next() else @after_zero.next() }
}

// Returns the entries in the `count` slots that begin at `start`.
pub fn Ring.walk(self, start: Int, count: Int, direction: Direction) -> Walk<V> {
  require @circle.has(start), 0 <= count <= @circle.period

  all = @values.iter()
  match direction {
    :clockwise => {
      before = min(count, @circle.period - start)
      Walk {
        before_zero: all.at_least(start).less_than(start + before),
        after_zero: all.less_than(count - before),
      }
    }
    :counterclockwise => {
      before = min(count, start + 1)
      Walk {
        before_zero: all.at_most(start).greater_than(start - before).descending(),
        after_zero: all.at_least(@circle.period - (count - before)).descending(),
      }
    }
  }
}
