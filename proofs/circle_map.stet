// Lemmas that carry facts about slots over to keys.

part of circle_map

proof fn CircleMap.key_has_its_slot(self, key: Int) {
  claim if @ring.slots.stretch_at(@frame.slot_of(key)) is some(slots) {
    @stretch_at(key) == @frame.keys_of(slots)
  } else {
    @stretch_at(key) is none
  }
}

// An entry has every position that it covers to itself.
proof fn CircleMap.entry_has_its_positions(self, a: Int, b: Int) {
  about @stretch_on(a), @stretch_on(b)

  claim if @stretch_on(a) is some(stretch)
      and @frame.circle.has(b)
      and @frame.circle.covers(stretch, b) {
    @stretch_on(b) == stretch
  }
}

pub proof fn CircleMap.entry_is_whole(self, key: Int, other: Int) {
  claim if @stretch_at(key) is some(stretch) and @covers(stretch, other) {
    @stretch_at(other) == stretch and identical(@get(other), @get(key))
  }

  @key_has_its_slot(key)
  @key_has_its_slot(other)
  if @ring.slots.stretch_at(@frame.slot_of(key)) is some(slots) {
    @frame.keeps_reach(other, slots, :clockwise)
  }
}

proof fn CircleMap.has_key_unless_empty(self) {
  claim (@size() == 0) == every key: Int { not @has(key) }

  if @ring.slots.seek(0, :clockwise) is some(stored) { @entry_is_held(stored) }
}

proof fn CircleMap.entry_is_held(self, stored: StoredEntry<V>) {
  require @ring.slots.holds(stored)

  claim @frame.circle.is_in_range(stretch_of(stored)) and @holds(entry_of(@frame, stored))

  spec slots = stretch_of(stored)
  prove @ring.slots.is_entry(slots)
  spec key = @frame.keys_of(slots).start
  @frame.keeps_reach(key, slots, :clockwise)
  prove @ring.slots.stretch_at(@frame.slot_of(key)) == slots
  @key_has_its_slot(key)
  prove identical(@ring.slots.value_at(@frame.slot_of(key)), some(value_of(stored)))
}

proof fn CircleMap.first_slot_has_first_key(self, key: Int, direction: Direction, slots: Stretch) {
  require @frame.circle.is_in_range(slots)
  require @ring.slots.is_first_from(@frame.slot_of(key), @frame.slot_direction(direction), slots)

  claim every other: Int {
    if @has(other) {
      @reach(key, @frame.keys_of(slots), direction) <= @distance(key, other, direction)
    }
  } by {
    @key_has_its_slot(other)
    @frame.keeps_reach(key, slots, direction)
    @frame.keeps_distance(key, other, direction)
  }
}

// The slots that a change at `key` acts on.
spec fn CircleMap.slots_for(self, key: Int) -> Stretch {
  @ring.slots.stretch_at(@frame.slot_of(key)) else Stretch { start: @frame.slot_of(key), width: 1 }
}

proof fn CircleMap.changed_slots_are_kept(self, before: CircleMap<V>, slots: Stretch) {
  require @frame == before.frame, @frame.circle.is_in_range(slots)
  require @ring.slots.differs_only_in(before.ring.slots, slots)

  claim @differs_only_in(before, @frame.keys_of(slots))

  prove every other: Int {
    @covers(@frame.keys_of(slots), other)
      or (identical(@get(other), before.get(other))
        and @stretch_at(other) == before.stretch_at(other))
  } by {
    @frame.keeps_reach(other, slots, :clockwise)
    @key_has_its_slot(other)
    before.key_has_its_slot(other)
  }
}

proof fn CircleMap.change_is_kept(self, before: CircleMap<V>, key: Int) {
  require @frame == before.frame,
    @ring.slots.differs_only_in(before.ring.slots, before.slots_for(key))

  claim @frame.circle.is_in_range(before.slots_for(key))
  claim before.stretch_for(key) == @frame.keys_of(before.slots_for(key))
  claim @differs_only_at(before, key)
  claim if @ring.slots.stretch_at(@frame.slot_of(key)) == before.slots_for(key) {
    @stretch_at(key) == before.stretch_for(key)
  }

  before.key_has_its_slot(key)
  @changed_slots_are_kept(before, before.slots_for(key))
}

proof fn CircleMap.is_free_in_slots(self, slots: Stretch) {
  require @frame.circle.is_in_range(slots)

  spec keys = @frame.keys_of(slots)

  claim @ring.slots.is_free(slots) == every key: Int {
    if @covers(keys, key) { not @has(key) }
  }

  if @ring.slots.is_free(slots) {
    prove every key: Int {
      if @covers(keys, key) { not @has(key) }
    } by {
      @frame.keeps_reach(key, slots, :clockwise)
      @key_has_its_slot(key)
    }
  }

  if every key: Int {
    if @covers(keys, key) { not @has(key) }
  } {
    prove every slot in 0..@period() {
      if @frame.circle.covers(slots, slot) { @ring.slots.stretch_at(slot) is none }
    } by {
      @frame.keeps_reach(@frame.key_of(slot), slots, :clockwise)
    }
  }
}

// A sweep of the slots is a sweep of their keys.
proof fn CircleMap.sweep_is_kept(
  self,
  entries: Entries<V>,
  start: Int,
  length: Distance,
  direction: Direction,
) {
  spec slots = entries.walk.remaining()
  spec keyed = entries.remaining()
  spec origin = @frame.slot_of(start)
  spec way = @frame.slot_direction(direction)

  require entries.frame == @frame, @ring.slots.is_sweep(slots, origin, min(length, @period()), way)

  claim @is_sweep(keyed, start, length, direction)

  prove every i in 0..keyed.size {
    keyed[i].stretch() == @frame.keys_of(stretch_of(slots[i])) and @holds(keyed[i])
  } by {
    @entry_is_held(slots[i])
  }

  prove every i in 0..keyed.size {
    @reach(start, keyed[i].stretch(), direction)
      == @frame.circle.reach(origin, stretch_of(slots[i]), way)
  } by {
    @frame.keeps_reach(start, stretch_of(slots[i]), direction)
  }

  prove every key: Int {
    if @has(key) and @distance(start, key, direction) < length {
      any entry in keyed { @stretch_at(key) == entry.stretch() }
    }
  } by {
    @frame.keeps_distance(start, key, direction)
    if @ring.slots.stretch_at(@frame.slot_of(key)) is some(stretch) {
      @frame.circle.reach_is_least(origin, stretch, way, @frame.slot_of(key))
      prove any stored in slots { stretch_of(stored) == stretch }
    }
  }
}
