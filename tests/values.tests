// Examples of looking up, replacing, editing and removing values.

import ./samples { compass, describe_at, shifts }

test "keys that differ by whole periods are the same key" {
  var map = compass()
  expect map.get(-10) == "buoy" and map.get(710) == "buoy" and map.get(11) is none
  expect map.put(370, "beacon") == "light" and map.size() == 3
  expect map.remove(-350) == "beacon" and not map.has(10)
}

test "a value can be changed in place" {
  var map = compass()
  expect map.update(450, (edit name) => name.add(" head"))
  expect not map.update(91, (edit name) => name.clear())
  expect map.get(90) == "pier head"
}

test "any covered position stands for its whole entry" {
  var map = shifts()
  expect map.get(26) == "night" and map.get(6) is none
  expect map.put(3, "late") == "night" and describe_at(map, 22) == "late at 22 for 8"
  expect map.update(11, (edit name) => name.add("time")) and map.get(9) == "daytime"
  expect map.remove(0) == "late" and not map.has(22) and not map.has(5) and map.size() == 2
}
