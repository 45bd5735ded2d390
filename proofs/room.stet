// Why a search for room passes none over, and ends.

part of circle_map

spec fn CircleMap.has_no_room_before(
  self,
  start: Int,
  key: Int,
  width: Int,
  direction: Direction,
) -> Bool {
  every other: Int {
    if @has_room(other, width) {
      @distance(start, key, direction) <= @distance(start, other, direction)
    }
  }
}

// There's room for just the widths that the covering arc leaves out.
proof fn CircleMap.room_is_outside_covering_arc(self, width: Int) {
  spec most_free = if @covering_arc() is some(arc) { @period() - 1 - arc.length } else { @period() }

  claim (1 <= width <= most_free) == any key: Int { @has_room(key, width) }

  if @covering_arc() is some(arc) {
    @rest_of_circle_has_room(arc, width)
    prove every key: Int {
      if @has_room(key, width) { width <= most_free }
    } by {
      @room_shortens_the_arc(key, width, arc.length)
    }
  }
}

proof fn CircleMap.rest_of_circle_has_room(self, arc: Arc, width: Int) {
  require 0 <= arc.end < @period(), arc.length == @distance(arc.start, arc.end)
  require every key: Int {
    if @has(key) { @distance(arc.start, key) <= arc.length }
  }

  spec past = @frame.circle.advance(arc.end, 1, :clockwise)

  claim if 1 <= width < @period() - arc.length { @has_room(past, width) }
}

proof fn CircleMap.room_shortens_the_arc(self, key: Int, width: Int, length: Int) {
  require @has_room(key, width)
  require every start: Int {
    any other: Int { @has(other) and @distance(start, other) >= length }
  }

  claim width < @period() - length

  spec past = @frame.circle.advance(@wrap(key), width, :clockwise)
  prove every other: Int {
    if @has(other) { @distance(past, other) < @period() - width }
  } by {
    prove @distance(key, other) >= width
    @frame.circle.distance_after_advance(@wrap(key), width, @wrap(other))
  }
}

// Every key from `tried` up to `next` overlaps `taken`. So if there's room anywhere, it's farther
// on.
proof fn CircleMap.step_passes_no_room(
  self,
  start: Int,
  tried: Int,
  next: Int,
  width: Int,
  direction: Direction,
  taken: Stretch,
) {
  require 1 <= width <= @period(), any key: Int { @has_room(key, width) }
  require 0 <= tried < @period(), @has_no_room_before(start, tried, width, direction)
  require @is_entry(taken), @reach(tried, taken, :clockwise) < width
  require next
    == if direction == :clockwise {
      @frame.circle.past(taken, :clockwise)
    } else {
      @frame.circle.advance(taken.start, width, :counterclockwise)
    }

  claim @has_no_room_before(start, next, width, direction)
  claim @distance(start, tried, direction) < @distance(start, next, direction)

  prove every key: Int {
    if @has_room(key, width) {
      @distance(start, tried, direction)
        < @distance(start, next, direction)
        <= @distance(start, key, direction)
    }
  } by {
    prove @has(taken.start) and @distance(key, taken.start) >= width
    prove not @has(key) and not @covers(taken, key)
    prove 0 < @distance(tried, next, direction) <= @distance(tried, key, direction)
  }
}
