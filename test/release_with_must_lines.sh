#!/bin/sh
# Releases a program whose own `must` lines can only be proved from the package's claims.
. test/user/project.sh

new_program strict <<'END'
must only panic explicitly
must terminate

import local/circle_map { CircleMap }

fn main() {
  var rota = CircleMap<Text>.new(24)
  _ = rota.put(0, "Ana")
  _ = rota.put(5, "Ben")
  _ = rota.remove(5)
  if rota.find_room(0, 8) is some(key) { rota.book(key, 8, "Cy") catch _ { never } }
  rota.rebook(1, 2, 8)
  for shift in rota.iter() { Console.print("{shift.value} at {shift.key}") }
  Console.print("{rota.gaps().size} gaps")
}
END
expect_release "Ana at 0" "Cy at 2" "2 gaps"
