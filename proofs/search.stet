// Why `next` skips no entry when it passes over the one that it starts in.

part of circle_map

proof fn CircleMap.entry_is_passed_over(
  self,
  key: Int,
  direction: Direction,
  first: Stretch,
  second: Stretch,
) {
  require @is_entry(first), @covers(first, key)
  require @is_entry(second), @is_first_from(@frame.circle.past(first, direction), second, direction)

  claim @stretch_at(key) == first
  claim every other: Int {
    if @has(other) and not @covers(first, other) {
      0 < @reach(key, second, direction) <= @distance(key, other, direction)
    }
  } by {
    spec past = @frame.circle.past(first, direction)
    prove @reach(past, second, direction) <= @distance(past, other, direction)
  }
}
