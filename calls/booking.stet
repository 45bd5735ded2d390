// Adding, moving and resizing entries of any width, and finding room for one.

part of circle_map

// Why a booking was refused. A clash has the key of the entry that's in the way.
pub type BookingError = bad_width | clash(Int)

// Why an entry wasn't moved or resized. A clash has the key of the other entry that's in the way.
pub type RebookingError = no_entry | bad_width | clash(Int)

// Adds an entry that covers `width` positions, clockwise from `key`. It fails with `:bad_width`
// unless the width is from 1 to the period. If any of the positions is covered, it fails with a
// `:clash` that has the key of the entry that covers the first of them. A failure changes nothing.
pub fn CircleMap.book(edit self, key: Int, width: Int, take value: V) fails BookingError {
  spec booked = Stretch { start: (old self).wrap(key), width }

  claim succeeds == (old self).has_room(key, width)
  claim (fails :bad_width) == not (1 <= width <= @period())
  claim if fails :clash(named) { (old self).is_first_key_from(key, named) }
  claim if fails { identical(self, old self) }
  claim if succeeds {
    @stretch_at(key) == booked and identical(@get(key), some(old value))
  }

  claim if succeeds {
    @size() == (old self).size() + 1 and @differs_only_in(old self, booked)
  }

  if not (1 <= width <= @period()) { fail :bad_width }
  if @first_clash(key, width) is some(taken) { fail :clash(taken.start) }
  slots = @frame.slots_of(Stretch { start: @wrap(key), width })
  proof @is_free_in_slots(slots)
  @ring.insert(slots, value)
  proof @changed_slots_are_kept(old self, slots)
  proof @key_has_its_slot(key)
  proof @frame.keeps_reach(key, slots, :clockwise)
}

// Moves or resizes the entry that covers `position`, so that it covers `width` positions, clockwise
// from `key`. It keeps its value, and its old positions are never in its way.
//
// It fails with `:no_entry` if the position is free, or else with `:bad_width` unless the width is
// from 1 to the period. If another entry covers any of the new positions, it fails with a `:clash`
// that has the key of the one that covers the first of them. A failure changes nothing.
pub fn CircleMap.rebook(edit self, position: Int, key: Int, width: Int) fails RebookingError {
  spec was = (old self).stretch_for(position)
  spec asked = Stretch { start: (old self).wrap(key), width }

  claim (fails :no_entry) == not (old self).has(position)
  claim (fails :bad_width) == ((old self).has(position) and not (1 <= width <= @period()))
  claim succeeds == ((old self).has(position) and (old self).has_room_without(was, key, width))
  claim if fails :clash(named) {
    (old self).is_key(named) and (old self).is_first_other(key, was, (old self).stretch_for(named))
  }

  claim if fails { identical(self, old self) }
  claim if succeeds {
    @stretch_at(key) == asked and identical(@get(key), (old self).get(position))
  }

  claim @size() == (old self).size()
  claim if succeeds { @differs_only_by_move(old self, was, asked) }

  own = @find_stretch(position) else fail :no_entry
  if not (1 <= width <= @period()) { fail :bad_width }
  if @first_other(key, own) is some(other) and @distance_to(key, other, :clockwise) < width {
    fail :clash(other.start)
  }

  // The checks above rule out both failures, so the value can't be dropped here.
  value = @remove(position) else never
  @book(key, width, value) catch _ { never }
}

// Returns the first key at which `book` would take this width, on going once round from `start`,
// which is tried first. A booking runs clockwise from its key, whichever way the search goes.
//
// It steps over each entry that it passes. If there's no room it returns none at once.
pub fn CircleMap.find_room(
  self,
  start: Int,
  width: Int,
  direction: Direction = :clockwise,
) -> Int? {
  claim if result is some(key) { 0 <= key < @period() and @has_room(key, width) }
  claim every other: Int {
    if @has_room(other, width) {
      result is some(key) and @distance(start, key, direction) <= @distance(start, other, direction)
    }
  }

  most_free = if @covering_arc() is some(arc) { @period() - 1 - arc.length } else { @period() }
  proof @room_is_outside_covering_arc(width)
  if not (1 <= width <= most_free) { return none }

  // Each pass moves to the first key that's clear of the entry in the way.
  var key = @wrap(start)
  while @first_clash(key, width) is some(taken) {
    // No room has been passed. There is some, so the search ends within one turn.
    invariant 0 <= key < @period() and @has_no_room_before(start, key, width, direction)
    decreases @period() - @distance(start, key, direction)

    spec tried = key
    key = match direction {
      :clockwise => @frame.circle.past(taken, :clockwise)
      :counterclockwise => @frame.circle.advance(taken.start, width, :counterclockwise)
    }

    proof @step_passes_no_room(start, tried, key, width, direction, taken)
  }

  key
}

// Returns the stretch of the first entry that covers any of the `width` positions from `key`.
fn CircleMap.first_clash(self, key: Int, width: Int) -> Stretch? {
  // `@period()` is code, which a `proved require` can't call. See "Release rules" in AGENTS.md.
  proved require 1 <= width <= @frame.circle.period

  claim (result is none) == @has_room(key, width)

  // This short claim removes guards. See "Release rules" in AGENTS.md.
  claim if result is some(taken) { @frame.circle.is_in_range(taken) }

  claim if result is some(taken) {
    @is_entry(taken)
      and @is_first_from(key, taken, :clockwise)
      and @reach(key, taken, :clockwise) < width
  }

  first = (try @at_or_next(key)).stretch()
  if @distance_to(key, first, :clockwise) < width { first } else { none }
}

// Returns the stretch of the first entry besides `own` that's met, on going clockwise from `key`.
fn CircleMap.first_other(self, key: Int, own: Stretch) -> Stretch? {
  // This short claim removes guards. See "Release rules" in AGENTS.md.
  claim if result is some(other) { @frame.circle.is_in_range(other) }

  // `is_entry` calls code, so by the same rules it's a condition here, and not a `proved require`.
  claim if @is_entry(own) and result is some(other) {
    @is_entry(other) and @is_first_other(key, own, other)
  }

  claim if @is_entry(own) and result is none {
    every other: Int {
      if @has(other) { @covers(own, other) }
    }
  }

  first = (try @at_or_next(key)).stretch()
  if first != own { return first }
  second = (try @next(own.start)).stretch()
  if second != own { second } else { none }
}
