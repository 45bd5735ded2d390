// A slow map that's written from the spec's words, and shares no code with the package. It works in
// 128 bits, so it's exact for every period.
//
// It knows nothing of widths, and has to stay so: it's what a map has to answer while every width
// is 1. The model with widths is in stretch_model.tests.

import ./span { Span }

pub data Model { period: Int, entries: Map<Int, Int> = Map() }

pub fn Model.wrap(self, key: i128) -> Int { Int((key % @period + @period) % @period) }

pub fn Model.get(self, key: Int) -> Int? { @entries.get(@wrap(key)) }

pub fn Model.put(edit self, key: Int, value: Int) -> Int? { @entries.put(@wrap(key), value) }

pub fn Model.remove(edit self, key: Int) -> Int? { @entries.swap_remove(@wrap(key)) }

pub fn Model.rotate(edit self, amount: Int) {
  @entries = Map.of_pairs(@entries.map((key, value) => (@wrap(i128(key) + amount), value)))
}

pub fn Model.mirror(edit self, axis: Int) {
  @entries = Map.of_pairs(@entries.map((key, value) => (@wrap(i128(axis) * 2 - key), value)))
}

// The direction is given as a sign, which is 1 for clockwise and -1 for counterclockwise.
pub fn Model.distance(self, start: Int, end: Int, sign: Int) -> Int {
  @wrap((i128(end) - start) * sign)
}

pub fn Model.separation(self, a: Int, b: Int) -> Int {
  min(@distance(a, b, 1), @distance(a, b, -1))
}

// Every entry, in the order that they're met on going round from `start`.
pub fn Model.lap(self, start: Int, sign: Int) -> List<(Int, Int)> {
  @entries.map((key, value) => (key, value)).sorted_by(((key, _)) => @distance(start, key, sign))
}

pub fn Model.arc(self, start: Int, end: Int, sign: Int) -> List<(Int, Int)> {
  length = @distance(start, end, sign)
  @lap(start, sign).filter(((key, _)) => @distance(start, key, sign) <= length)
}

pub fn Model.sweep(self, start: Int, length: Int, sign: Int) -> List<(Int, Int)> {
  @lap(start, sign).filter(((key, _)) => @distance(start, key, sign) < length)
}

pub fn Model.next(self, start: Int, sign: Int) -> (Int, Int)? {
  lap = @lap(start, sign)
  lap.first_where(((key, _)) => key != @wrap(start)) else lap.first()
}

pub fn Model.nearest(self, target: Int) -> (Int, Int)? {
  // The lap is clockwise, and the first of those that tie is chosen.
  @lap(target, 1).min_by(((key, _)) => @separation(target, key))
}

// The gap after each key, in the order that the keys are met on going clockwise from `origin`.
pub fn Model.gaps(self, origin: Int) -> List<Span> {
  @lap(origin, 1).map(((start, _)) => {
    ahead = @entries.map((key, _) => if key == start { @period } else { @distance(start, key, 1) })
    length = ahead.min() else panic("the map has the key `start`")
    Span { start, end: @wrap(i128(start) + length), length }
  })
}

pub fn Model.widest_gap(self, ties_from: Int) -> Span? {
  @gaps(ties_from).min_by(gap => -gap.length)
}

// Tries an arc that ends at each key and reaches back to all the others, without looking at gaps.
pub fn Model.covering_arc(self, ties_from: Int) -> Span? {
  arcs = @lap(ties_from, 1).map(((end, _)) => {
    behind = @entries.map((key, _) => @distance(end, key, -1))
    length = behind.max() else panic("the map has the key `end`")
    Span { start: @wrap(i128(end) - length), end, length }
  })

  arcs.min_by(arc => arc.length)
}
