// Arithmetic on the positions of a circle, which run from 0 to period - 1. No step here goes past
// the period, so even the largest one can't overflow.

part proofs/circle

pub type Period = Int where it >= 1
pub type Distance = Int where it >= 0

// Clockwise is the direction in which positions increase.
pub type Direction = clockwise | counterclockwise

pub fn Direction.opposite(self) -> Direction {
  match self {
    :clockwise => :counterclockwise
    :counterclockwise => :clockwise
  }
}

pub data Circle { period: Period }

pub fn Circle.has(self, position: Int) -> Bool { 0 <= position < @period }

// Returns the position that's a whole number of periods away from `key`.
pub fn Circle.wrap(self, key: Int) -> Int { key.floor_mod(@period) }

// Returns how far it is from `start` to `end`, which is 0 if they're the same.
pub fn Circle.distance(self, start: Int, end: Int, direction: Direction) -> Distance {
  require @has(start), @has(end)

  difference = if direction == :clockwise { end - start } else { start - end }
  if difference < 0 { difference + @period } else { difference }
}

// Returns how far it is clockwise from `start` to `end`, which is a whole turn if they're the same.
// It measures both a gap between keys and a hop between slots. `stride` is its spec.
pub fn Circle.clockwise_stride(self, start: Int, end: Int) -> Distance {
  require @has(start), @has(end)

  if start == end { @period } else { @distance(start, end, :clockwise) }
}

// Returns the position that's reached by going up to one whole turn from `start`.
pub fn Circle.advance(self, start: Int, distance: Int, direction: Direction) -> Int {
  require @has(start), 0 <= distance <= @period

  // Going some way clockwise is the same as going the rest of a turn counterclockwise.
  back = if direction == :clockwise { @period - distance } else { distance }
  if start < back { start - back + @period } else { start - back }
}

// The `width` positions that run clockwise from `start`, across zero if need be.
pub data Stretch { start: Int, width: Int }

// Whether a stretch starts on the circle, and covers from 1 position to all of them.
pub fn Circle.is_in_range(self, stretch: Stretch) -> Bool {
  @has(stretch.start) and 1 <= stretch.width <= @period
}

// Returns the last of a stretch's positions, on going through it in a direction.
pub fn Circle.edge(self, stretch: Stretch, direction: Direction) -> Int {
  require @is_in_range(stretch)

  match direction {
    :clockwise => @advance(stretch.start, stretch.width - 1, :clockwise)
    :counterclockwise => stretch.start
  }
}

// Returns the position that comes just after a stretch, on going through it in a direction.
pub fn Circle.past(self, stretch: Stretch, direction: Direction) -> Int {
  require @is_in_range(stretch)

  @advance(@edge(stretch, direction), 1, direction)
}

// Returns how far it is from `position` to any part of a stretch, which is 0 if it's inside.
pub fn Circle.distance_to(self, position: Int, stretch: Stretch, direction: Direction) -> Distance {
  require @has(position), @is_in_range(stretch)

  if @is_inside(position, stretch) { return 0 }
  @distance(position, @edge(stretch, direction.opposite()), direction)
}

pub fn Circle.is_inside(self, position: Int, stretch: Stretch) -> Bool {
  require @has(position), @is_in_range(stretch)

  @distance(stretch.start, position, :clockwise) < stretch.width
}

// Whether `a` and `b` differ by whole periods. Its arithmetic is exact, so they can be any size.
pub spec fn Circle.is_same(self, a: Int, b: Int) -> Bool { (a - b) % @period == 0 }

// How far it is from `start` to `end`, where staying put counts as a whole turn.
pub spec fn Circle.stride(self, start: Int, end: Int, direction: Direction) -> Int {
  difference = if direction == :clockwise { end - start } else { start - end }
  if difference <= 0 { difference + @period } else { difference }
}

pub spec fn Circle.covers(self, stretch: Stretch, position: Int) -> Bool {
  stretch.start <= position < stretch.start + stretch.width
    or position + @period < stretch.start + stretch.width
}

pub spec fn Circle.last(self, stretch: Stretch) -> Int {
  last = stretch.start + stretch.width - 1
  if last < @period { last } else { last - @period }
}

// How far it is from `position` to the first position of a stretch that's met.
pub spec fn Circle.reach(self, position: Int, stretch: Stretch, direction: Direction) -> Int {
  if @covers(stretch, position) { return 0 }
  @stride(position, if direction == :clockwise { stretch.start } else { @last(stretch) }, direction)
}
