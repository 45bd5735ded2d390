// Values in numbered slots around a circle.

import sorted { Entry, SortedMap }
import ./circle { Circle, Direction }

pub type Ring<V: Owned> { pub readonly circle: Circle, values: SortedMap<Int, V> }

pub fn Ring.new(circle: Circle) -> Ring<V> { Ring { circle, values: SortedMap.new() } }

pub fn Ring.size(self) -> Size { @values.size }

pub fn Ring.has(self, slot: Int) -> Bool { @values.has(slot) }

pub fn Ring.get(self, slot: Int) -> edit V? { @values.get(slot) }

pub fn Ring.put(edit self, slot: Int, take value: V) -> V? {
  require @circle.has(slot)

  @values.put(slot, value)
}

pub fn Ring.remove(edit self, slot: Int) -> V? { @values.remove(slot) }

// Returns the first entry that's met on going round from `slot`, which may be the one at `slot`.
pub fn Ring.seek(self, slot: Int, direction: Direction) -> read Entry<Int, V>? {
  match direction {
    :clockwise => @values.iter().at_least(slot).first() else @values.first()
    :counterclockwise => @values.iter().at_most(slot).descending().first() else @values.last()
  }
}
