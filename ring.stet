// Entries in numbered slots around a circle, with an index of the hops between them.
//
// A hop runs from the last slot of one entry to the first slot of the next, while the map's gaps
// run from key to key. The index holds hops because the longest has the most free slots, and
// because a hop has the same two ends in a mirrored map.

part proofs/ring

import ./circle { Circle, Direction, Stretch }
import ./hop_index { HopIndex }
import ./slots { Slots, stretch_of }

pub type Ring<V: Owned> { pub readonly slots: Slots<V>, pub readonly hops: HopIndex }
  claim @hops.circle == @slots.circle
  claim is_index_of(@hops, @slots)
  claim @hops.size() == @slots.size()

pub fn Ring.new(circle: Circle) -> Ring<V> {
  Ring { slots: Slots.new(circle), hops: HopIndex.new(circle) }
}

pub fn Ring.update(edit self, slot: Int, change: fn(edit V)) -> Bool {
  require @slots.circle.has(slot)

  @slots.update(slot, change)
}

pub fn Ring.put(edit self, slot: Int, take value: V) -> V? {
  require @slots.circle.has(slot)

  spec changed = (old @slots).stretch_at(slot) else Stretch { start: slot, width: 1 }

  claim identical(result, (old @slots).value_at(slot))
  claim @slots.stretch_at(slot) == changed and identical(@slots.value_at(slot), some(old value))
  claim @slots.size() == (old @slots).size() + if result is none { 1 } else { 0 }
  claim @slots.differs_only_in(old @slots, changed)

  if @slots.find(slot).map(entry => stretch_of(entry)) is some(stretch) {
    replaced = @slots.put(stretch, value)
    proof same_stretches_keep_index(@hops, old @slots, @slots)
    return replaced
  }

  @insert(Stretch { start: slot, width: 1 }, value)
  none
}

// Adds an entry in a free stretch.
// It's `internal` because it has a `proved require`. See "Release rules" in AGENTS.md.
internal fn Ring.insert(edit self, stretch: Stretch, take value: V) {
  require @slots.circle.is_in_range(stretch)
  proved require @slots.is_free(stretch)

  claim @slots.size() == (old @slots).size() + 1 and @slots.differs_only_in(old @slots, stretch)
  claim @slots.is_filled(stretch, old value)

  // The new entry splits a hop in two, unless it's the first.
  before = @slots.neighbor(stretch, :counterclockwise)
  after = @slots.neighbor(stretch, :clockwise)
  proof index_has_whole_hop(@hops, @slots, before, stretch, after)
  @hops.remove(before, after)
  @hops.add(before, stretch.start)
  @hops.add(@slots.circle.edge(stretch, :clockwise), after)
  _ = @slots.put(stretch, value)
  proof split_keeps_index(old @hops, @hops, old @slots, @slots, before, stretch, after)
}

pub fn Ring.remove(edit self, slot: Int) -> V? {
  require @slots.circle.has(slot)

  spec changed = (old @slots).stretch_at(slot) else Stretch { start: slot, width: 1 }

  claim identical(result, (old @slots).value_at(slot))
  claim @slots.size() == (old @slots).size() - if result is none { 0 } else { 1 }
  claim @slots.differs_only_in(old @slots, changed) and @slots.is_free(changed)

  stretch = stretch_of(try @slots.find(slot))
  removed = @slots.remove(stretch)

  // The hops on either side become one, unless that was the last entry.
  before = @slots.neighbor(stretch, :counterclockwise)
  after = @slots.neighbor(stretch, :clockwise)
  proof index_has_split_hops(@hops, old @slots, @slots, before, stretch, after)
  @hops.remove(before, stretch.start)
  @hops.remove(@slots.circle.edge(stretch, :clockwise), after)
  if @slots.size() > 0 { @hops.add(before, after) }
  proof merge_keeps_index(old @hops, @hops, old @slots, @slots, before, stretch, after)
  removed
}

// Whether the index has the hop between every two neighbors, and no others.
spec fn is_index_of<V: Owned>(hops: HopIndex, slots: Slots<V>) -> Bool {
  opaque

  every start: Int {
    every end: Int {
      hops.has(start, end) == slots.are_neighbors(start, end, :clockwise)
    }
  }
}
