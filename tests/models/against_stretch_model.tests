// Makes the same changes to a CircleMap and to the model with widths, and compares their answers.

import circle_map { CircleMap, Direction, Entry, Period }
import ./convert { sign_of, span_of }
import ./stretch_model { Item, Outcome, StretchModel }

// A drawn width is seldom valid and seldom fits, so `book_share` takes a share of the period,
// and `nudge_stored` moves the ends of an entry by a few positions.
type Step =
  | book(Int, Int)
  | book_share(Int, u8)
  | rebook(Int, Int, Int)
  | rebook_stored(u8, Int, u8)
  | nudge_stored(u8, Nudge, Nudge)
  | put(Int, Int)
  | remove(Int)
  | remove_stored(u8)
  | overwrite(Int, Int)
  | rotate(Int)
  | mirror(Int)

type Nudge = Int where -3 <= it <= 3

fn book(edit map: CircleMap<Int>, key: Int, width: Int, value: Int) -> Outcome {
  map.book(key, width, value) catch error {
    return match error {
      :bad_width => :bad_width
      :clash(named) => :clash(named)
    }
  }

  :booked
}

fn rebook(edit map: CircleMap<Int>, position: Int, key: Int, width: Int) -> Outcome {
  map.rebook(position, key, width) catch error {
    return match error {
      :no_entry => :no_entry
      :bad_width => :bad_width
      :clash(named) => :clash(named)
    }
  }

  :booked
}

fn share_of(model: StretchModel, share: u8) -> Int { max(1, model.period / (1 + share % 8)) }

fn pick_item(model: StretchModel, pick: u8) -> Item? {
  if model.items.is_empty() { none } else { model.items[pick % model.items.size] }
}

fn take_step(edit map: CircleMap<Int>, edit model: StretchModel, step: Step) {
  match step {
    :book(key, width) => expect book(edit map, key, width, key) == model.book(key, width, key)
    :book_share(key, share) => take_step(edit map, edit model, :book(key, share_of(model, share)))
    :rebook(position, key, width) => {
      expect rebook(edit map, position, key, width) == model.rebook(position, key, width)
    }
    :rebook_stored(pick, key, share) => {
      stored = pick_item(model, pick) else return
      take_step(edit map, edit model, :rebook(model.last(stored), key, share_of(model, share)))
    }
    :nudge_stored(pick, later, wider) => {
      stored = pick_item(model, pick) else return
      width = stored.width.checked_add(wider) else return
      key = model.wrap(i128(stored.key) + later)
      take_step(edit map, edit model, :rebook(stored.key, key, width))
    }
    :put(key, value) => expect map.put(key, value) == model.put(key, value)
    :remove(key) => expect map.remove(key) == model.remove(key)
    :remove_stored(pick) => {
      stored = pick_item(model, pick) else return
      take_step(edit map, edit model, :remove(model.last(stored)))
    }
    :overwrite(key, new_value) => {
      expect map.update(key, (edit value) => { value = new_value }) == (model.get(key) is not none)
      if model.get(key) is not none { _ = model.put(key, new_value) }
    }
    :rotate(amount) => {
      map.rotate(amount)
      model.rotate(amount)
    }
    :mirror(axis) => {
      map.mirror(axis)
      model.mirror(axis)
    }
  }
}

fn item(entry: Entry<Int>) -> Item {
  Item { key: entry.key, width: entry.width, value: entry.value }
}

fn compare_at(map: CircleMap<Int>, model: StretchModel, key: Int) {
  expect map.size() == model.items.size and map.is_empty() == model.items.is_empty()
  expect map.get(key) == model.get(key)
  expect map.has(key) == (model.get(key) is not none)
  expect map.nearest(key).map(item) == model.nearest(key)
  for direction in Direction.all {
    sign = sign_of(direction)
    expect map.at_or_next(key, direction).map(item) == model.lap(key, sign).first()
    expect map.next(key, direction).map(item) == model.next(key, sign)
    expect map.iter(key, direction).map(item) == model.lap(key, sign)
  }
}

fn compare_between(map: CircleMap<Int>, model: StretchModel, start: Int, end: Int) {
  for direction in Direction.all {
    sign = sign_of(direction)
    expect map.arc(start, end, direction).map(item) == model.arc(start, end, sign)
    for length in [model.wrap(end), max(end, 0)] {
      expect map.sweep(start, length, direction).map(item) == model.sweep(start, length, sign)
    }
  }
}

fn compare_gaps(map: CircleMap<Int>, model: StretchModel, key: Int) {
  expect map.gaps().map(span_of) == model.gaps(0).map(gap => gap.span)
  expect map.widest_gap(key).map(span_of) == model.widest_gap(key)
  expect map.covering_arc(key).map(span_of) == model.covering_arc(key)
  expect map.free_part(key).map(free => (free.start, free.count))
    == model.gap_around(key).map(gap => (gap.free_start, gap.free_count))

  widths = map.iter().map(entry => entry.width).sum()
  free = map.gaps().filter_map(gap => map.free_part(gap.start)?.count).sum()
  expect widths + free == if map.is_empty() { 0 } else { model.period }
}

// The widths that matter most are those that just fit a gap, and those that just don't.
fn compare_room(map: CircleMap<Int>, model: StretchModel, start: Int, width: Int) {
  counts = model.gaps(start).map(gap => gap.free_count)
  exact = [counts.first(), counts.last(), counts.max()].filter_map(count => count)
  for tried in exact + exact.map(count => count + 1) + [width, 1, model.period] {
    for direction in Direction.all {
      expect map.find_room(start, tried, direction)
        == model.find_room(start, tried, sign_of(direction))
    }
  }
}

fn run(period: Period, steps: [(Step, Int, Int)]) {
  var map = CircleMap<Int>.new(period), model = StretchModel { period }
  for (step, start, end) in steps {
    take_step(edit map, edit model, step)
    compare_at(map, model, start)
    compare_between(map, model, start, end)
    compare_gaps(map, model, start)
    compare_room(map, model, start, end)
  }

  // A drawn position is seldom at the edge of an entry on a large circle.
  for stored in model.items {
    for edge in [stored.key, model.last(stored)] {
      for key in edge - 1..=edge + 1 {
        compare_at(map, model, key)
        compare_between(map, model, stored.key, key)
        compare_gaps(map, model, key)
        compare_room(map, model, key, stored.width)
      }
    }
  }
}

type SmallPeriod = Int where 1 <= it <= 24

// The model takes cubic time to find room at the edge of every entry.
type Steps = List<(Step, Int, Int)> where it.size <= 48

test "a crowded circle of bookings agrees with the model" (period: SmallPeriod, steps: Steps) {
  run(period, steps)
}

test "bookings on a circle of any size agree with the model" (period: Period, steps: Steps) {
  run(period, steps)
}

test "bookings on the largest circle agree with the model" (steps: Steps) {
  run(Int.max_value(), steps)
}

// Each position is free, starts an entry or continues one, so the digits of `layout` in base 3
// reach every way to book the circle, up to a rotation.
fn book_layout(edit map: CircleMap<Int>, edit model: StretchModel, layout: Int) {
  digits = List.filled_by(model.period, at => layout / 3.pow(at) % 3)
  for key, digit in digits {
    if digit != 1 { continue }
    width = 1 + (digits[key + 1..].find_where(next => next != 2) else digits.size - key - 1)
    take_step(edit map, edit model, :book(key, width))
  }
}

test "every way to book a small circle agrees with the model, however it's turned" {
  period = each(1..=5)
  var map = CircleMap<Int>.new(period), model = StretchModel { period }
  book_layout(edit map, edit model, each(0..3.pow(period)))
  for turn in 0..2 * period {
    take_step(edit map, edit model, if turn == period { :mirror(0) } else { :rotate(1) })
    for start in 0..period {
      compare_at(map, model, start)
      compare_gaps(map, model, start)
      for end in 0..period { compare_between(map, model, start, end) }
      for width in 0..=period + 1 {
        var booked = copy map, booked_model = copy model
        take_step(edit booked, edit booked_model, :book(start, width))
        compare_at(booked, booked_model, start + width - 1)
        compare_gaps(booked, booked_model, start)
      }
    }
  }
}

test "every rebooking on every small circle agrees with the model" {
  period = each(1..=5)
  var map = CircleMap<Int>.new(period), model = StretchModel { period }
  book_layout(edit map, edit model, each(0..3.pow(period)))
  for turn in 0..2 * period {
    take_step(edit map, edit model, if turn == period { :mirror(0) } else { :rotate(1) })
    for position in 0..period {
      for key in 0..period {
        for width in 0..=period + 1 {
          var moved = copy map, moved_model = copy model
          take_step(edit moved, edit moved_model, :rebook(position, key, width))
          expect moved.iter().map(item) == moved_model.lap(0, 1)
          compare_gaps(moved, moved_model, position)
        }
      }
    }
  }
}

fn can_book(map: CircleMap<Int>, key: Int, width: Int) -> Bool {
  var trial = copy map
  book(edit trial, key, width, 0) == :booked
}

test "on every small circle, the room that's offered is the first key that can be booked" {
  period = each(1..=6)
  var map = CircleMap<Int>.new(period), model = StretchModel { period }
  book_layout(edit map, edit model, each(0..3.pow(period)))
  if each(false, true) { map.mirror(1) }
  for start in 0..period {
    for direction in Direction.all {
      keys = List.filled_by(period, steps => model.wrap(start + steps * sign_of(direction)))
      for width in 0..=period + 1 {
        expect map.find_room(start, width, direction)
          == keys.first_where(key => can_book(map, key, width))
      }
    }
  }
}
