// Says which slot each key is stored in. Rotating or mirroring a map changes only this, which is
// why neither has to touch an entry.

part proofs/frame

import ./circle { Circle, Direction, Stretch }

// Key 0 is in the slot `zero`, and the keys increase from there in the direction `ascending`.
pub type Frame { pub readonly circle: Circle, zero: Int, ascending: Direction }
  where circle.has(zero)

pub fn Frame.new(circle: Circle) -> Frame { Frame { circle, zero: 0, ascending: :clockwise } }

pub fn Frame.slot_of(self, key: Int) -> Int {
  @circle.advance(@zero, @circle.wrap(key), @ascending)
}

pub fn Frame.key_of(self, slot: Int) -> Int {
  require @circle.has(slot)

  claim @circle.has(result) and @slot_of(result) == slot

  @circle.distance(@zero, slot, @ascending)
}

// In a mirrored frame, a stretch of slots starts at the slot of its last key.
pub fn Frame.slots_of(self, keys: Stretch) -> Stretch {
  require @circle.is_in_range(keys)

  claim @circle.is_in_range(result) and @keys_of(result) == keys

  Stretch { start: @slot_of(@circle.edge(keys, @ascending.opposite())), width: keys.width }
}

pub fn Frame.keys_of(self, slots: Stretch) -> Stretch {
  require @circle.is_in_range(slots)

  claim @circle.is_in_range(result) and result.width == slots.width

  Stretch { start: @key_of(@circle.edge(slots, @ascending.opposite())), width: slots.width }
}

// Returns the way to go through the slots, in order to go through the keys in `direction`.
pub fn Frame.slot_direction(self, direction: Direction) -> Direction {
  if direction == :clockwise { @ascending } else { @ascending.opposite() }
}

// Returns the frame in which each slot's key is greater by `amount`.
pub fn Frame.rotated(self, amount: Int) -> Frame {
  // This short claim removes guards. See "Release rules" in AGENTS.md.
  claim result.circle == @circle

  claim every key: Int {
    every moved: Int {
      if @circle.is_same(moved, key + amount) { result.slot_of(moved) == @slot_of(key) }
    }
  } by {
    @circle.wraps_to_rotation(key, amount, moved)
  }

  claim every slot in 0..@circle.period {
    @circle.is_same(result.key_of(slot), @key_of(slot) + amount)
  }

  Frame { ..self, zero: @circle.advance(@zero, @circle.wrap(amount), @ascending.opposite()) }
}

// Returns the frame in which each slot's key is as far from `axis` as it was, on the other side.
pub fn Frame.mirrored(self, axis: Int) -> Frame {
  // This short claim removes guards. See "Release rules" in AGENTS.md.
  claim result.circle == @circle

  claim every key: Int {
    every moved: Int {
      if @circle.is_same(moved, 2 * axis - key) { result.slot_of(moved) == @slot_of(key) }
    }
  } by {
    @circle.wraps_to_mirror(key, axis, moved)
  }

  claim every slot in 0..@circle.period {
    @circle.is_same(result.key_of(slot), 2 * axis - @key_of(slot))
  } by {
    @circle.sum_is_mirror(@key_of(slot), axis, result.key_of(slot))
  }

  // The new key 0 is the old key 2 * axis.
  zero = @circle.advance(@slot_of(axis), @circle.wrap(axis), @ascending)
  Frame { circle: @circle, zero, ascending: @ascending.opposite() }
}
