#!/bin/sh
# Releases programs that use the package, each from a new project, and runs them.
. test/user/project.sh

# Prints README.md's nth example.
example() {
  awk -v nth="$1" '/^```/ { inside = /stet/ && ++count == nth; next } inside' "$package/README.md"
}

new_program compass <<END
$(example 1)
END
expect_release "buoy at 350" "lighthouse at 10" "lighthouse" "260 degrees from 120 to 20"

new_program rota <<END
$(example 2)
END
expect_release "Cy is on duty" "that clashes with the shift at hour 9" "Di starts at hour 17" \
  "the longest break is 100 hours, from hour 66"

new_program one_put <<'END'
import local/circle_map { CircleMap }

fn main() {
  var map = CircleMap<Int>.new(24)
  _ = map.put(25, 7)
  Console.print("{map.size()}")
}
END
expect_release 1

new_program records <<'END'
import local/circle_map { CircleMap }

data Worker { name: Text, rate: Int }

fn main() {
  var map = CircleMap<Worker>.new(24)
  map.book(22, 8, Worker { name: "Ana", rate: 12 })
  map.book(9, 3, Worker { name: "Ben", rate: 15 })
  map.rebook(10, 9, 5)
  _ = map.remove(3)
  Console.print("size {map.size()}")
  if map.find_room(9, 4) is some(key) { Console.print("room at {key}") }
  if map.covering_arc() is some(arc) { Console.print("{arc.length} from {arc.start} to {arc.end}") }
}
END
expect_release "size 1" "room at 14" "4 from 9 to 13"

new_program badges <<'END'
import local/circle_map { CircleMap }

unique type Badge { number: Int }

fn main() {
  var map = CircleMap<Badge>.new(24)
  map.book(9, 3, Badge { number: 42 })
  map.rebook(10, 20, 8)
  if map.get(3) is some(badge) { Console.print("badge {badge.number}") }
}
END
expect_release "badge 42"

new_program every_call < "$package/test/user/every_call.stet.in"
store_values text
quietly stet build
ordinary=$(tmp/main)
expect_release "$ordinary"
