// Examples of `arc`, `sweep` and `iter`.

import ./samples { compass, keys, shifts, values }

test "an arc may cross zero, and includes both of its ends" {
  map = compass()
  expect keys(map.arc(350, 10)) == [350, 10] and keys(map.arc(351, 9)) == []
  expect keys(map.arc(10, 350)) == [10, 90, 350]
  expect keys(map.arc(10, 350, :counterclockwise)) == [10, 350]
}

test "an arc from a key to the same key is one position" {
  map = compass()
  expect keys(map.arc(10, 370)) == [10] and keys(map.arc(0, 360)) == []
}

test "an arc gives each entry that it touches once, in the order first met" {
  map = shifts()
  expect values(map.arc(4, 23)) == ["night", "day", "call"]
  expect values(map.arc(10, 3, :counterclockwise)) == ["day", "night"]
  expect values(map.arc(0, 1)) == ["night"] and values(map.arc(6, 8)) == []
  expect values(map.iter()) == ["night", "day", "call"]
}

test "a sweep leaves out its far end, and never goes round twice" {
  map = compass()
  expect keys(map.sweep(350, 0)) == [] and keys(map.sweep(350, 20)) == [350]
  expect keys(map.sweep(350, each(360, 361, Int.max_value()))) == [350, 10, 90]
}

test "a sweep of no positions gives nothing, even inside an entry" {
  expect values(shifts().sweep(3, 0, each(:clockwise, :counterclockwise))) == []
}

test "all the entries can be read from any start" {
  map = compass()
  expect keys(map.iter()) == [10, 90, 350]
  expect keys(map.iter(90, :counterclockwise)) == [90, 10, 350]
}

test "going counterclockwise, an entry is met at its last position" {
  map = shifts()
  expect values(map.sweep(7, 2, :counterclockwise)) == []
  expect values(map.sweep(7, 13, :counterclockwise)) == ["night"]
  expect values(map.sweep(7, 14, :counterclockwise)) == ["night", "call"]
  expect values(map.iter(10, :counterclockwise)) == ["day", "night", "call"]
}
