// Finding the next entry in a direction, or the nearest.

part of circle_map

// Returns the entry that covers `key`, or else the first that's met in a direction. It's none if
// the map is empty.
pub fn CircleMap.at_or_next(self, key: Int, direction: Direction = :clockwise) -> Entry<V>? {
  claim (result is none) == @is_empty()
  claim if result is some(entry) { @holds(entry) }
  claim if result is some(entry) { @is_first_from(key, entry.stretch(), direction) }

  // This short claim removes guards. See "Release rules" in AGENTS.md.
  claim if result is some(entry) { 0 <= entry.key < @period() and 1 <= entry.width <= @period() }

  stored = try @ring.slots.seek(@frame.slot_of(key), @frame.slot_direction(direction))
  proof @entry_is_held(stored)
  proof @first_slot_has_first_key(key, direction, stretch_of(stored))
  entry_of(@frame, stored)
}

// Returns the first entry past `key` in a direction. It's none if the map is empty. An entry that
// covers `key` is passed over, so it's returned only if there's no other.
pub fn CircleMap.next(self, key: Int, direction: Direction = :clockwise) -> Entry<V>? {
  claim (result is none) == @is_empty()
  claim if result is some(entry) { @holds(entry) }
  claim if result is some(entry) {
    every other: Int {
      if @has(other) and not @covers(@stretch_for(key), other) {
        0 < @reach(key, entry.stretch(), direction) <= @distance(key, other, direction)
      }
    }
  }

  first = try @at_or_next(key, direction)
  if @distance_to(key, first.stretch(), direction) > 0 { return first }
  second = try @at_or_next(@frame.circle.past(first.stretch(), direction), direction)
  proof @entry_is_passed_over(key, direction, first.stretch(), second.stretch())
  second
}

// Returns the entry that covers the closest position to `key`, or the one clockwise of it if two
// are equally close. It's none if the map is empty.
pub fn CircleMap.nearest(self, key: Int) -> Entry<V>? {
  claim (result is none) == @is_empty()
  claim if result is some(entry) { @holds(entry) }
  claim if result is some(entry) {
    every other: Int {
      if @has(other) {
        @shortest_reach(key, entry.stretch()) <= @separation(key, other)
      }
    }
  }

  // If the position that's as far clockwise has an entry, then that's the one.
  claim if result is some(entry) {
    every other: Int {
      if @has(other) and @distance(key, other) == @shortest_reach(key, entry.stretch()) {
        @covers(entry.stretch(), other)
      }
    }
  }

  ahead = try @at_or_next(key, :clockwise)
  behind = try @at_or_next(key, :counterclockwise)
  to_ahead = @distance_to(key, ahead.stretch(), :clockwise)
  to_behind = @distance_to(key, behind.stretch(), :counterclockwise)
  if to_ahead <= to_behind { ahead } else { behind }
}
