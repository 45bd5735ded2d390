#!/bin/sh
# Releases programs that use the package, each from a new project, and runs them.
. test/user/project.sh

# new_example NAME: makes a program of the code that follows `<!-- example: NAME -->` in README.md.
new_example() {
  awk -v marker="<!-- example: $1 -->" '
    $0 == marker { found = 1; getline; next }
    found && $0 == "```" { exit }
    found
  ' "$package/README.md" > "$work/example"
  if [ ! -s "$work/example" ]; then
    echo "README.md has no example named $1"
    exit 1
  fi

  new_program "$1" < "$work/example"
}

new_example compass
expect_release "buoy at 350" "lighthouse at 10" "lighthouse" "260 degrees from 120 to 20"

new_example rota
expect_release "Cy is on duty" "that clashes with the shift at hour 9" "Di starts at hour 17" \
  "the longest break is 100 hours, from hour 66"

new_program one_put <<'END'
import local/circle_map { CircleMap }

fn main() {
  var map = CircleMap<Int>.new(24)
  _ = map.put(25, 7)
  Console.print("{map.size()}")
}
END
expect_release 1

new_program records <<'END'
import local/circle_map { CircleMap }

data Worker { name: Text, rate: Int }

fn main() {
  var map = CircleMap<Worker>.new(24)
  map.book(22, 8, Worker { name: "Ana", rate: 12 })
  map.book(9, 3, Worker { name: "Ben", rate: 15 })
  map.rebook(10, 9, 5)
  _ = map.remove(3)
  Console.print("size {map.size()}")
  if map.find_room(9, 4) is some(key) { Console.print("room at {key}") }
  if map.covering_arc() is some(arc) { Console.print("{arc.length} from {arc.start} to {arc.end}") }
}
END
expect_release "size 1" "room at 14" "4 from 9 to 13"

new_program badges <<'END'
import local/circle_map { CircleMap }

unique type Badge { number: Int }

fn main() {
  var map = CircleMap<Badge>.new(24)
  map.book(9, 3, Badge { number: 42 })
  map.rebook(10, 20, 8)
  if map.get(3) is some(badge) { Console.print("badge {badge.number}") }
}
END
expect_release "badge 42"
