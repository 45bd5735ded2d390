// Generated maps are small. This one is large enough that its storage is split into many blocks,
// which then merge again as it empties.

import circle_map { CircleMap }
import random
import ./model { Model }

fn compare(map: CircleMap<Int>, model: Model, probe: Int) {
  lap = model.lap(probe, 1)
  expect map.iter(probe).map(entry => (entry.key, copy entry.value)) == lap
  expect map.iter(probe, :counterclockwise).map(entry => (entry.key, copy entry.value))
    == model.lap(probe, -1)
  expect map.nearest(probe)?.key == model.nearest(probe).map(((key, _)) => key)

  // The model's own gaps take quadratic time, so they're read off the lap.
  gaps = List.filled_by(lap.size, at => {
    (lap[at].0, model.distance(lap[at].0, lap[(at + 1) % lap.size].0, 1))
  })

  widest = map.widest_gap(probe).map(gap => (gap.start, gap.length))
  expect widest == gaps.min_by(((_, length)) => -length)
}

test "a map of thousands of keys agrees with the model as it fills and empties" {
  period = each(5_000, 1_000_000_007)
  var rng = random.new(7), map = CircleMap<Int>.new(period), model = Model { period }
  for round in 0..16 {
    if round < 8 {
      for value in 0..500 {
        key = Int(rng.below(period))
        expect map.put(key, value) == model.put(key, value)
      }
    } else {
      for key in model.entries.keys() {
        if rng.below(3) == 0 { expect map.remove(key) == model.remove(key) }
      }
    }

    probe = Int(rng.below(period))
    compare(map, model, probe)
    map.mirror(probe)
    model.mirror(probe)
    compare(map, model, probe)
    map.rotate(probe)
    model.rotate(probe)
  }
}
