// Lemmas about numbers that differ by whole periods.

part of circle

// A sum or a difference is the same position if its parts are.
pub proof fn Circle.sums_are_same(self, a: Int, b: Int, c: Int, d: Int) {
  require @is_same(a, b), @is_same(c, d)

  claim @is_same(a + c, b + d) and @is_same(a - c, b - d)
}

proof fn Circle.same_is_transitive(self, a: Int, b: Int, c: Int) {
  require @is_same(a, b), @is_same(b, c)

  claim @is_same(a, c)
}

// Adding to a key is the same as advancing its position.
pub proof fn Circle.sum_is_advance(self, key: Int, amount: Int) {
  claim @is_same(key + amount, @advance(@wrap(key), @wrap(amount), :clockwise))
}

pub proof fn Circle.wraps_to_rotation(self, key: Int, amount: Int, moved: Int) {
  require @is_same(moved, key + amount)

  claim @wrap(moved) == @advance(@wrap(key), @wrap(amount), :clockwise)
}

// A key and its mirror image add up to twice the axis.
pub proof fn Circle.wraps_to_mirror(self, key: Int, axis: Int, moved: Int) {
  require @is_same(moved, 2 * axis - key)

  claim @advance(@wrap(moved), @wrap(key), :clockwise)
    == @advance(@wrap(axis), @wrap(axis), :clockwise)

  spec twice = @advance(@wrap(axis), @wrap(axis), :clockwise)
  @sum_is_advance(moved, key)
  @same_is_transitive(moved + key, axis + axis, twice)
}

// Two positions that add up to twice the axis are mirror images.
pub proof fn Circle.sum_is_mirror(self, key: Int, axis: Int, moved: Int) {
  require @has(key), @has(moved)
  require @advance(moved, key, :clockwise) == @advance(@wrap(axis), @wrap(axis), :clockwise)

  claim @is_same(moved, 2 * axis - key)
}

pub proof fn Circle.reach_is_least(
  self,
  start: Int,
  stretch: Stretch,
  direction: Direction,
  position: Int,
) {
  require @has(start), @has(position), @is_in_range(stretch), @covers(stretch, position)

  claim 0 <= @reach(start, stretch, direction) <= @distance(start, position, direction)
}

pub proof fn Circle.distance_after_advance(self, start: Int, steps: Int, end: Int) {
  require @has(start), @has(end), 0 <= steps <= @distance(start, end, :clockwise)

  spec past = @advance(start, steps, :clockwise)

  claim @wrap(past) == past
  claim @distance(past, end, :clockwise) == @distance(start, end, :clockwise) - steps
}

pub proof fn Circle.reach_ends_inside(self, start: Int, stretch: Stretch, direction: Direction) {
  require @has(start), @is_in_range(stretch)

  spec reach = @reach(start, stretch, direction)

  claim 0 <= reach < @period and @covers(stretch, @advance(start, reach, direction))
}
