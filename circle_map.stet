// An ordered map whose integer keys wrap around, as compass bearings and times of the week do.
//
// Any Int is a key, and keys that differ by whole periods are the same key. A key that the map
// returns is always from 0 to period - 1.

pub module

import ./circle { Circle }
import ./ring { Ring }

// The number of positions around the circle, which is at least 1.
pub type Period = circle.Period

pub type CircleMap<V: Owned> { ring: Ring<V> }

// Returns an empty map. To check a period that comes from outside, use `Period.of(n)`.
pub fn CircleMap.new(period: Period) -> CircleMap<V> {
  CircleMap { ring: Ring.new(Circle { period }) }
}

// Returns a map of these keys and values. If a key comes up twice, its later value is kept.
pub fn CircleMap.of_pairs(period: Period, take pairs: List<(Int, V)>) -> CircleMap<V> {
  var map = CircleMap<V>.new(period)
  for (key, value) in take pairs { _ = map.put(key, value) }
  map
}

pub fn CircleMap.period(self) -> Period { @ring.circle.period }

// Returns the number of entries.
pub fn CircleMap.size(self) -> Size { @ring.size() }

pub fn CircleMap.is_empty(self) -> Bool { @size() == 0 }

// Returns the same key as a number from 0 to period - 1.
pub fn CircleMap.wrap(self, key: Int) -> Int { @ring.circle.wrap(key) }

pub fn CircleMap.has(self, key: Int) -> Bool { @ring.has(@wrap(key)) }

// Returns the value itself and not a copy, so `if edit map.get(key) is some(value)` can change it.
pub fn CircleMap.get(self, key: Int) -> edit V? { @ring.get(@wrap(key)) }

// Sets the value of a key. Returns the value that it replaces, or none if the key is new.
pub fn CircleMap.put(edit self, key: Int, take value: V) -> V? { @ring.put(@wrap(key), value) }

// Removes a key and returns its value, or returns none if the key isn't in the map.
pub fn CircleMap.remove(edit self, key: Int) -> V? { @ring.remove(@wrap(key)) }
