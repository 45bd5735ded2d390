import circle_map { CircleMap, Period }

fn compass() -> CircleMap<Text> {
  CircleMap<Text>.of_pairs(360, [(350, "buoy"), (10, "light"), (90, "pier")])
}

test "keys that differ by whole periods are the same key" {
  var map = compass()
  expect map.get(-10) == "buoy" and map.get(710) == "buoy" and map.get(11) is none
  expect map.put(370, "beacon") == "light" and map.size() == 3
  expect map.remove(-350) == "beacon" and not map.has(10)
}

test "the later of two values for a key is kept" {
  map = CircleMap<Text>.of_pairs(7, [(1, "first"), (8, "second")])
  expect map.size() == 1 and map.get(1) == "second"
}

test "a value can be changed in place" {
  var map = compass()
  if edit map.get(450) is some(name) { name.add(" head") }
  expect map.get(90) == "pier head"
}

expect Period.of(0) is none and Period.of(-360) is none and Period.of(1) == 1
