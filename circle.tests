const compass = Circle { period: 360 }

expect compass.wrap(725) == 5 and compass.wrap(-1) == 359 and compass.wrap(360) == 0
expect compass.distance(350, 10, :clockwise) == 20
expect compass.distance(350, 10, :counterclockwise) == 340
expect compass.advance(350, 20, :clockwise) == 10
expect compass.advance(10, 20, :counterclockwise) == 350
expect compass.advance(10, 360, each(Direction.all)) == 10

test "advancing by the distance to a position reaches it" (period: Period, a: Int, b: Int) {
  circle = Circle { period }
  direction = each(Direction.all)
  start = circle.wrap(a)
  end = circle.wrap(b)
  expect circle.advance(start, circle.distance(start, end, direction), direction) == end
}

test "the largest period doesn't overflow" {
  circle = Circle { period: Int.max_value() }
  last = circle.period - 1
  expect circle.wrap(Int.min_value()) == last
  expect circle.advance(last, last, :clockwise) == last - 1
  expect circle.distance(last, last - 1, :clockwise) == last
}

test "a stretch may cross zero" {
  north = Stretch { start: 350, width: 20 }
  expect compass.edge(north, :clockwise) == 9 and compass.edge(north, :counterclockwise) == 350
  expect compass.is_inside(each(350, 0, 9), north) and not compass.is_inside(each(349, 10), north)
  expect compass.distance_to(0, north, :clockwise) == 0
  expect compass.distance_to(10, north, :clockwise) == 340
  expect compass.distance_to(10, north, :counterclockwise) == 1
}
