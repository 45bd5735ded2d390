// Values in numbered slots around a circle.

import sorted { SortedMap }
import ./circle { Circle }

pub type Ring<V: Owned> { pub readonly circle: Circle, values: SortedMap<Int, V> }

pub fn Ring.new(circle: Circle) -> Ring<V> { Ring { circle, values: SortedMap.new() } }

pub fn Ring.size(self) -> Size { @values.size }

pub fn Ring.has(self, slot: Int) -> Bool { @values.has(slot) }

pub fn Ring.get(self, slot: Int) -> edit V? { @values.get(slot) }

pub fn Ring.put(edit self, slot: Int, take value: V) -> V? {
  require @circle.has(slot)

  @values.put(slot, value)
}

pub fn Ring.remove(edit self, slot: Int) -> V? { @values.remove(slot) }
