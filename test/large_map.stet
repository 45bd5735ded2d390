// Fills and empties a map of half a million keys, and asks for the widest gap after each change.
//
// The work of `put` and `remove` has no claim, so this is what fails if keeping the widest gap at
// hand comes to cost a visit to every entry. That would be some 10^11 visits, which take far longer
// than the time limit, while the whole run otherwise takes a few seconds.

import circle_map { Arc, CircleMap }

const key_count = 500_000
const spacing = 1_000
const period = key_count * spacing
const time_limit = 60s

// Each of the evenly spaced keys comes up once, since the factor is a prime.
fn scattered_key(turn: Int) -> Int { turn * 104_729 % key_count * spacing }

fn ensure(is_true: Bool, what: Str) {
  if not is_true { panic("expected that {what}") }
}

fn main() {
  deadline = Clock.monotonic() + time_limit
  var map = CircleMap<Int>.new(period), widest = period
  for turn in 0..key_count {
    ensure(map.put(scattered_key(turn), turn) is none, "each key is new")
    length = map.widest_gap()?.length else 0
    ensure(spacing <= length <= widest, "a put never widens the widest gap")
    ensure(Clock.monotonic() < deadline, "the puts end in time")
    widest = length
  }

  ensure(map.widest_gap() == Arc { start: 0, end: spacing, length: spacing }, "the gaps all tie")
  ensure(map.gaps().count(gap => gap.length == spacing) == key_count, "each key has a gap")

  map.mirror()
  map.rotate(1)
  for turn in 0..key_count {
    length = map.widest_gap()?.length else 0
    ensure(length >= widest, "a removal never narrows the widest gap")
    ensure(map.remove(1 - scattered_key(turn)) == turn, "each value moved with its key")
    ensure(Clock.monotonic() < deadline, "the removals end in time")
    widest = length
  }

  ensure(widest == period and map.is_empty(), "the last key's gap was a whole turn")
}
