// Times each call on a map of a million random keys.

import circle_map { CircleMap }
import random

const period = 1_000_000_000
const key_count = 1_000_000

// The checksum is printed so that the compiler can't leave the work out.
fn time_each(name: Str, keys: [Int], call: fn(Int) -> Int) {
  start = Clock.monotonic()
  var checksum = 0
  for key in keys { checksum += call(key) }
  nanoseconds = (Clock.monotonic() - start).micros() * 1000 / keys.size
  Console.print("{name.pad_end(18)}{"{nanoseconds}".pad_start(6)} ns  (checksum {checksum})")
}

fn main() {
  var rng = random.new(1)
  keys = List.filled_by(key_count, _ => Int(rng.below(period)))
  var map = CircleMap<Int>.new(period)
  time_each("put", keys, key => map.put(key, 1) else 0)
  time_each("rotate and mirror", keys, key => {
    map.rotate(key)
    map.mirror(key / 2)
    0
  })

  time_each("get", keys, key => map.get(key) else 0)
  time_each("next", keys, key => map.next(key)?.key else 0)
  time_each("nearest", keys, key => map.nearest(key)?.key else 0)
  time_each("sweep of about 100", keys, key => map.sweep(key, period / key_count * 100).count())
  time_each("widest_gap", keys, key => map.widest_gap(key)?.length else 0)
  time_each("free_part", keys, key => map.free_part(key)?.count else 0)
  time_each("find_room", keys, key => map.find_room(key, period / key_count) else 0)

  var stored = map.iter().map(entry => entry.key)
  rng.shuffle(edit stored)
  time_each("remove", stored, key => map.remove(key) else 0)
  time_each("book", keys, key => {
    map.book(key, 10, 1) catch _ { return 0 }
    1
  })

  time_each("rebook", keys, key => {
    map.rebook(key, key + period / 2, 20) catch _ { return 0 }
    1
  })
}
