// Going through the entries in order, all the way round or along an arc.

part of circle_map

// Returns every entry, in the order that they're first met on going once round from `start`.
pub fn CircleMap.iter(self, start: Int = 0, direction: Direction = :clockwise) -> Entries<V> {
  claim @is_sweep(result.remaining(), start, @period(), direction)

  @sweep(start, @period(), direction)
}

// Returns the entries that cover any position from `start` to `end`, including both, in the order
// that they're first met. If the two are the same key, as 0 and 360 are on a compass, the arc is
// that one position.
pub fn CircleMap.arc(self, start: Int, end: Int, direction: Direction = :clockwise) -> Entries<V> {
  claim @is_sweep(result.remaining(), start, @distance(start, end, direction) + 1, direction)

  @sweep(start, @distance(start, end, direction) + 1, direction)
}

// Returns the entries that cover any position less than `length` from `start` in a direction, in
// order. So a length of 0 gives none, and a length of a period or more gives each entry once.
pub fn CircleMap.sweep(
  self,
  start: Int,
  length: Distance,
  direction: Direction = :clockwise,
) -> Entries<V> {
  claim @is_sweep(result.remaining(), start, length, direction)

  count = min(length, @period())
  walk = @ring.slots.walk(@frame.slot_of(start), count, @frame.slot_direction(direction))
  entries = Entries { walk, frame: @frame }
  proof @sweep_is_kept(entries, start, length, direction)
  entries
}

// An iterator over some of a map's entries. The map can't be changed while it's in use.
pub type Entries<V: Owned> { walk: Walk<V>, frame: Frame }
  claim every stored in @walk.remaining() { @frame.circle.is_in_range(stretch_of(stored)) }

pub Entries<V> is Iterator {
  fn next(edit self) -> Entry<V>? {
    claim if result is some(entry) {
      identical((old self).remaining(), [entry] + @remaining())
    } else {
      (old self).remaining().size == 0 and @remaining().size == 0
    }

    entry_of(@frame, try @walk.next())
  }
}
