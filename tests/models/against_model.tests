// Makes the same changes to a CircleMap and to the model without widths, and compares them.

import circle_map { CircleMap, Direction, Entry, Period }
import ./convert { sign_of, span_of }
import ./model { Model }

// `remove_stored` picks a key that's in the map, which `remove` seldom does on a large circle.
type Step =
  | put(Int, Int)
  | remove(Int)
  | remove_stored(u8)
  | overwrite(Int, Int)
  | rotate(Int)
  | mirror(Int)

fn take_step(edit map: CircleMap<Int>, edit model: Model, step: Step) {
  match step {
    :put(key, value) => expect map.put(key, value) == model.put(key, value)
    :remove(key) => expect map.remove(key) == model.remove(key)
    :remove_stored(pick) => {
      keys = model.entries.keys()
      if not keys.is_empty() {
        take_step(edit map, edit model, :remove(keys[pick % keys.size]))
      }
    }
    :overwrite(key, new_value) => {
      expect map.update(key, (edit value) => { value = new_value }) == (model.get(key) is not none)
      if model.get(key) is not none { _ = model.put(key, new_value) }
    }
    :rotate(amount) => {
      map.rotate(amount)
      model.rotate(amount)
    }
    :mirror(axis) => {
      map.mirror(axis)
      model.mirror(axis)
    }
  }
}

fn pair(entry: Entry<Int>) -> (Int, Int) { (entry.key, entry.value) }

fn compare_at(map: CircleMap<Int>, model: Model, key: Int) {
  expect map.size() == model.entries.size and map.is_empty() == model.entries.is_empty()
  expect map.wrap(key) == model.wrap(key)
  expect map.get(key) == model.get(key)
  expect map.has(key) == (model.get(key) is not none)
  expect map.nearest(key).map(pair) == model.nearest(key)
  for direction in Direction.all {
    sign = sign_of(direction)
    expect map.at_or_next(key, direction).map(pair) == model.lap(key, sign).first()
    expect map.next(key, direction).map(pair) == model.next(key, sign)
    expect map.iter(key, direction).map(pair) == model.lap(key, sign)
  }
}

fn compare_between(map: CircleMap<Int>, model: Model, start: Int, end: Int) {
  expect map.separation(start, end) == model.separation(start, end)
  for direction in Direction.all {
    sign = sign_of(direction)
    expect map.distance(start, end, direction) == model.distance(start, end, sign)
    expect map.arc(start, end, direction).map(pair) == model.arc(start, end, sign)
    for length in [model.wrap(end), max(end, 0)] {
      expect map.sweep(start, length, direction).map(pair) == model.sweep(start, length, sign)
    }
  }
}

fn compare_gaps(map: CircleMap<Int>, model: Model, ties_from: Int) {
  expect map.widest_gap(ties_from).map(span_of) == model.widest_gap(ties_from)
  expect map.covering_arc(ties_from).map(span_of) == model.covering_arc(ties_from)
  expect map.gaps().map(span_of) == model.gaps(0)
  expect map.gaps().sum(gap => gap.length) == if map.is_empty() { 0 } else { model.period }
}

fn run(period: Period, steps: [(Step, Int, Int)]) {
  var map = CircleMap<Int>.new(period), model = Model { period }
  for (step, start, end) in steps {
    take_step(edit map, edit model, step)
    compare_at(map, model, start)
    compare_between(map, model, start, end)
    compare_gaps(map, model, start)
  }

  for key, _ in model.entries { compare_at(map, model, key) }
}

type SmallPeriod = Int where 1 <= it <= 12

test "a crowded circle of puts agrees with the model" (
  period: SmallPeriod,
  steps: List<(Step, Int, Int)>,
) {
  run(period, steps)
}

test "puts on a circle of any size agree with the model" (
  period: Period,
  steps: List<(Step, Int, Int)>,
) {
  run(period, steps)
}

test "puts on the largest circle agree with the model" (steps: List<(Step, Int, Int)>) {
  run(Int.max_value(), steps)
}

test "a map of pairs agrees with the model" (period: SmallPeriod, pairs: List<(Int, Int)>) {
  map = CircleMap<Int>.of_pairs(period, pairs)
  var model = Model { period }
  for (key, value) in pairs { _ = model.put(key, value) }
  compare_at(map, model, 0)
  compare_gaps(map, model, 0)
}

test "every set of keys on a small circle agrees with the model, however it's turned" {
  period = each(1..=6)
  occupied = each(0..1 << period)
  var map = CircleMap<Int>.new(period), model = Model { period }
  for key in 0..period {
    if (occupied >> key) & 1 == 1 { take_step(edit map, edit model, :put(key, key)) }
  }

  for turn in 0..2 * period {
    take_step(edit map, edit model, if turn == period { :mirror(0) } else { :rotate(1) })
    for start in 0..period {
      compare_at(map, model, start)
      compare_gaps(map, model, start)
      for end in 0..period { compare_between(map, model, start, end) }
    }
  }
}
