// A slow map of entries with widths, which is written from the spec's words and shares no code with
// the package. It works in 128 bits, so it's exact for every period.

import ./span { Span }

pub data Item { key: Int, width: Int, value: Int }

pub type Outcome = booked | no_entry | bad_width | clash(Int)

pub data StretchModel { period: Int, items: List<Item> = [] }

pub fn StretchModel.wrap(self, key: i128) -> Int { Int((key % @period + @period) % @period) }

// The direction is given as a sign, which is 1 for clockwise and -1 for counterclockwise.
fn StretchModel.distance(self, start: Int, end: Int, sign: Int) -> Int {
  @wrap((i128(end) - start) * sign)
}

pub fn StretchModel.last(self, item: Item) -> Int { @wrap(i128(item.key) + item.width - 1) }

fn StretchModel.covers(self, item: Item, key: Int) -> Bool {
  @distance(item.key, key, 1) < item.width
}

// How far it is from `start` to the first of an item's positions that's met.
fn StretchModel.reach(self, start: Int, item: Item, sign: Int) -> Int {
  if @covers(item, start) { return 0 }
  min(@distance(start, item.key, sign), @distance(start, @last(item), sign))
}

// Every item, in the order that they're first met on going round from `start`.
pub fn StretchModel.lap(self, start: Int, sign: Int) -> List<Item> {
  @items.sorted_by(item => @reach(start, item, sign))
}

pub fn StretchModel.sweep(self, start: Int, length: Int, sign: Int) -> List<Item> {
  @lap(start, sign).filter(item => @reach(start, item, sign) < length)
}

pub fn StretchModel.arc(self, start: Int, end: Int, sign: Int) -> List<Item> {
  @lap(start, sign).filter(item => @reach(start, item, sign) <= @distance(start, end, sign))
}

pub fn StretchModel.next(self, start: Int, sign: Int) -> Item? {
  lap = @lap(start, sign)
  lap.first_where(item => not @covers(item, start)) else lap.first()
}

pub fn StretchModel.nearest(self, target: Int) -> Item? {
  // The lap is clockwise, and the first of those that tie is chosen.
  @lap(target, 1).min_by(item => min(@reach(target, item, 1), @reach(target, item, -1)))
}

fn StretchModel.find(self, key: Int) -> Int? { @items.find_where(item => @covers(item, key)) }

pub fn StretchModel.get(self, key: Int) -> Int? { @items[try @find(key)].value }

pub fn StretchModel.put(edit self, key: Int, value: Int) -> Int? {
  if @find(key) is some(at) { return replace(edit @items[at].value, value) }
  @items.push(Item { key: @wrap(key), width: 1, value })
  none
}

pub fn StretchModel.remove(edit self, key: Int) -> Int? { @items.remove(try @find(key)).value }

fn StretchModel.outcome(self, key: Int, width: Int) -> Outcome {
  if width < 1 or width > @period { return :bad_width }
  if @sweep(key, width, 1).first() is some(item) { :clash(item.key) } else { :booked }
}

pub fn StretchModel.book(edit self, key: Int, width: Int, value: Int) -> Outcome {
  outcome = @outcome(key, width)
  if outcome == :booked { @items.push(Item { key: @wrap(key), width, value }) }
  outcome
}

// The item is booked again in a copy that lacks it, and the copy is kept only if that succeeds.
pub fn StretchModel.rebook(edit self, position: Int, key: Int, width: Int) -> Outcome {
  var trial = copy self
  value = trial.remove(position) else return :no_entry
  outcome = trial.book(key, width, value)
  if outcome == :booked { @items = trial.items }
  outcome
}

// A circle can be too large to try every key. But the first that fits is either `start` or one at
// which the booking would touch an item.
pub fn StretchModel.find_room(self, start: Int, width: Int, sign: Int) -> Int? {
  after = @items.map(item => @wrap(i128(item.key) + item.width))
  before = @items.map(item => @wrap(i128(item.key) - width))
  (after + before + [@wrap(start)])
    .filter(key => @outcome(key, width) == :booked)
    .min_by(key => @distance(start, key, sign))
}

pub fn StretchModel.rotate(edit self, amount: Int) {
  @items = @items.map(item => Item { ..item, key: @wrap(i128(item.key) + amount) })
}

pub fn StretchModel.mirror(edit self, axis: Int) {
  @items = @items.map(item => Item { ..item, key: @wrap(i128(axis) * 2 - @last(item)) })
}

pub data Gap { span: Span, free_start: Int, free_count: Int }

// The gap after each item, in the order that their keys are met on going clockwise from `origin`.
pub fn StretchModel.gaps(self, origin: Int) -> List<Gap> {
  @items.sorted_by(item => @distance(origin, item.key, 1)).map(item => {
    ahead =
      @items.map(other => if other == item { @period } else { @distance(item.key, other.key, 1) })
    length = ahead.min() else panic("the map has `item`")
    Gap {
      span: Span { start: item.key, end: @wrap(i128(item.key) + length), length },
      free_start: @wrap(i128(item.key) + item.width),
      free_count: length - item.width,
    }
  })
}

pub fn StretchModel.gap_around(self, key: Int) -> Gap? {
  @gaps(0).first_where(gap => @distance(gap.span.start, key, 1) < gap.span.length)
}

pub fn StretchModel.widest_gap(self, ties_from: Int) -> Span? {
  @gaps(ties_from).min_by(gap => -gap.free_count)?.span
}

// Tries an arc that ends with each item and reaches back to all the keys, without looking at gaps.
pub fn StretchModel.covering_arc(self, ties_from: Int) -> Span? {
  arcs = @items.sorted_by(item => @distance(ties_from, item.key, 1)).map(item => {
    end = @last(item)
    length =
      @items.map(other => @distance(end, other.key, -1)).max() else panic("the map has `item`")
    Span { start: @wrap(i128(end) - length), end, length }
  })

  arcs.min_by(arc => arc.length)
}
