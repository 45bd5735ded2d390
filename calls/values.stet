// Looking up, replacing and removing the value at a key.

part of circle_map

// Returns whether an entry covers `key`.
pub fn CircleMap.has(self, key: Int) -> Bool {
  claim result == (@get(key) is not none) and result == (@stretch_at(key) is not none)

  @ring.slots.find(@frame.slot_of(key)) is not none
}

// Returns the value that covers `key`, which is borrowed from the map. To change it, use `update`.
pub fn CircleMap.get(self, key: Int) -> read V? { @ring.slots.get(@frame.slot_of(key)) }

// Lets `change` edit the value that covers `key` in place. Returns false if there's none.
//
// `get` doesn't lend the value for editing, since a caller that wrote to it would have to prove
// all of the map's own claims again before any of theirs.
pub fn CircleMap.update(edit self, key: Int, change: fn(edit V)) -> Bool {
  claim result == (old self).has(key) and @has(key) == result and @size() == (old self).size()
  claim @stretch_at(key) == (old self).stretch_at(key)
  claim @differs_only_at(old self, key)

  is_found = @ring.update(@frame.slot_of(key), change)
  proof @change_is_kept(old self, key)
  is_found
}

// Replaces the value of the entry that covers `key`, which keeps its key and its width, and returns
// the old value. If there's no such entry, it adds one of width 1 and returns none.
pub fn CircleMap.put(edit self, key: Int, take value: V) -> V? {
  claim identical(result, (old self).get(key)) and identical(@get(key), some(old value))
  claim @stretch_at(key) == (old self).stretch_for(key)
  claim @size() == (old self).size() + if result is none { 1 } else { 0 }
  claim @differs_only_at(old self, key)

  replaced = @ring.put(@frame.slot_of(key), value)
  proof @change_is_kept(old self, key)
  replaced
}

// Removes the whole entry that covers `key` and returns its value, or returns none if there's none.
pub fn CircleMap.remove(edit self, key: Int) -> V? {
  claim identical(result, (old self).get(key)) and not @has(key)
  claim every other: Int {
    if @covers((old self).stretch_for(key), other) { not @has(other) }
  }

  claim @size() == (old self).size() - if result is none { 0 } else { 1 }
  claim @differs_only_at(old self, key)

  removed = @ring.remove(@frame.slot_of(key))
  proof @change_is_kept(old self, key)
  proof @is_free_in_slots((old self).slots_for(key))
  removed
}
