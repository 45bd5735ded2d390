// Why rotating a map and a query together rotates the answer.
//
// The laws speak of numbers that differ by whole periods, which are slow to reason about. So these
// lemmas use a Turn, which only adds and subtracts, and the laws convert at either end.

part of proved

spec data Turn { period: Int, steps: Int }

spec fn turn_of(map: CircleMap<Int>, amount: Int) -> Turn {
  Turn { period: map.period(), steps: map.wrap(amount) }
}

spec fn Turn.undone(self) -> Turn { Turn { period: @period, steps: @period - @steps } }

spec fn Turn.of(self, position: Int) -> Int {
  if position + @steps < @period { position + @steps } else { position + @steps - @period }
}

spec fn Turn.takes(self, before: Int, after: Int) -> Bool {
  0 <= before < @period and after == @of(before)
}

spec fn Turn.takes_key(self, map: CircleMap<Int>, before: Int, after: Int) -> Bool {
  @takes(map.wrap(before), map.wrap(after))
}

spec fn Turn.takes_stretch(self, before: Stretch, after: Stretch) -> Bool {
  @takes(before.start, after.start) and after.width == before.width and 1 <= before.width <= @period
}

spec fn Turn.takes_entry(self, before: Entry<Int>?, after: Entry<Int>?) -> Bool {
  a = before else return after is none
  after is some(b) and @takes_stretch(stretch_of(a), stretch_of(b)) and a.value == b.value
}

spec fn Turn.takes_arc(self, before: Arc?, after: Arc?) -> Bool {
  a = before else return after is none
  after is some(b) and a.length == b.length and @takes(a.start, b.start) and @takes(a.end, b.end)
}

spec fn stretch_of(entry: Entry<Int>) -> Stretch {
  Stretch { start: entry.key, width: entry.width }
}

spec fn Turn.agrees_at(
  self,
  map: CircleMap<Int>,
  turned: CircleMap<Int>,
  key: Int,
  moved: Int,
) -> Bool {
  map.get(key) == turned.get(moved)
    and if map.stretch_at(key) is some(before) {
      turned.stretch_at(moved) is some(after) and @takes_stretch(before, after)
    } else {
      turned.stretch_at(moved) is none
    }
}

spec fn Turn.takes_map(self, map: CircleMap<Int>, turned: CircleMap<Int>) -> Bool {
  @period == map.period()
    and @period == turned.period()
    and 0 <= @steps <= @period
    and map.size() == turned.size()
    and @agrees_everywhere(map, turned)
}

spec fn Turn.agrees_everywhere(self, map: CircleMap<Int>, turned: CircleMap<Int>) -> Bool {
  opaque

  every key: Int {
    every moved: Int {
      if @takes_key(map, key, moved) { @agrees_at(map, turned, key, moved) }
    }
  }
}

proof fn Turn.keeps_key(self, map: CircleMap<Int>, turned: CircleMap<Int>, key: Int, moved: Int) {
  require @takes_map(map, turned), @takes_key(map, key, moved)

  claim @agrees_at(map, turned, key, moved) and map.has(key) == turned.has(moved)
}

proof fn Turn.is_move(self, map: CircleMap<Int>, amount: Int, before: Int, after: Int) {
  require self == turn_of(map, amount)

  claim is_moved(map, amount, before, after) == @takes_key(map, before, after)

  spec circle = Circle { period: map.period() }
  if is_moved(map, amount, before, after) { circle.wraps_to_rotation(before, amount, after) }
}

proof fn Turn.moves_entry(
  self,
  map: CircleMap<Int>,
  amount: Int,
  before: Entry<Int>?,
  after: Entry<Int>?,
) {
  require self == turn_of(map, amount), @takes_entry(before, after)

  claim is_moved_entry(map, amount, before, after)
}

proof fn Turn.moves_arc(self, map: CircleMap<Int>, amount: Int, before: Arc?, after: Arc?) {
  require self == turn_of(map, amount), @takes_arc(before, after)

  claim is_moved_arc(map, amount, before, after)
}

proof fn Turn.is_rotation(self, map: CircleMap<Int>, turned: CircleMap<Int>, amount: Int) {
  require self == turn_of(map, amount), identical(turned, rotated(map, amount))

  claim @takes_map(map, turned) and @undone().takes_map(turned, map)

  prove every key: Int {
    every moved: Int {
      if @takes_key(map, key, moved) { @agrees_at(map, turned, key, moved) }
    }
  } by {
    @is_move(map, amount, key, moved)
    prove map.get(key) == turned.get(moved) and map.has(key) == turned.has(moved)
    if map.stretch_at(key) is some(before) and turned.stretch_at(moved) is some(after) {
      @is_move(map, amount, before.start, after.start)
    }
  }

  @can_be_undone(map, turned)
}

proof fn Turn.can_be_undone(self, map: CircleMap<Int>, turned: CircleMap<Int>) {
  require @takes_map(map, turned)

  claim @undone().takes_map(turned, map)

  prove every moved: Int {
    every key: Int {
      if @undone().takes_key(turned, moved, key) { @undone().agrees_at(turned, map, moved, key) }
    }
  }
}

proof fn Turn.keeps_reach(
  self,
  circle: Circle,
  key: Int,
  moved: Int,
  before: Stretch,
  after: Stretch,
) {
  require @period == circle.period,
    0 <= @steps <= @period,
    @takes(key, moved),
    @takes_stretch(before, after)

  claim circle.reach(key, before, :clockwise) == circle.reach(moved, after, :clockwise)
  claim circle.reach(key, before, :counterclockwise)
    == circle.reach(moved, after, :counterclockwise)
  claim @takes(circle.past(before, :clockwise), circle.past(after, :clockwise))
  claim @takes(circle.past(before, :counterclockwise), circle.past(after, :counterclockwise))
}

// The position at which `before` is met is covered in the turned map too, so `after` is no farther.
proof fn Turn.meets_no_later(
  self,
  map: CircleMap<Int>,
  turned: CircleMap<Int>,
  key: Int,
  moved: Int,
  direction: Direction,
  before: Stretch,
  after: Stretch,
) {
  require @takes_map(map, turned), @takes_key(map, key, moved)
  require map.is_entry(before),
    turned.is_entry(after),
    turned.is_first_from(moved, after, direction)

  claim turned.reach(moved, after, direction) <= map.reach(key, before, direction)
  claim if turned.reach(moved, after, direction) == map.reach(key, before, direction) {
    @takes_stretch(before, after)
  }

  spec circle = Circle { period: map.period() }
  spec reach = map.reach(key, before, direction)
  circle.reach_ends_inside(map.wrap(key), before, direction)
  circle.reach_ends_inside(map.wrap(moved), after, direction)
  spec met = circle.advance(map.wrap(key), reach, direction)
  spec moved_met = circle.advance(map.wrap(moved), reach, direction)
  prove @takes(met, moved_met)
  @keeps_key(map, turned, met, moved_met)
  prove turned.has(moved_met) and turned.distance(moved, moved_met, direction) == reach
}

proof fn Turn.keeps_first(
  self,
  map: CircleMap<Int>,
  turned: CircleMap<Int>,
  key: Int,
  moved: Int,
  direction: Direction,
) {
  require @takes_map(map, turned), @takes_key(map, key, moved)

  claim @takes_entry(map.at_or_next(key, direction), turned.at_or_next(moved, direction))

  @can_be_undone(map, turned)
  if map.at_or_next(key, direction) is some(before)
      and turned.at_or_next(moved, direction) is some(after) {
    @meets_no_later(map, turned, key, moved, direction, stretch_of(before), stretch_of(after))
    @undone()
      .meets_no_later(turned, map, moved, key, direction, stretch_of(after), stretch_of(before))
    @keeps_key(map, turned, before.key, after.key)
  }
}

proof fn Turn.keeps_next(
  self,
  map: CircleMap<Int>,
  turned: CircleMap<Int>,
  key: Int,
  moved: Int,
  direction: Direction,
) {
  require @takes_map(map, turned), @takes_key(map, key, moved)

  claim @takes_entry(map.next(key, direction), turned.next(moved, direction))

  spec circle = Circle { period: map.period() }
  @keeps_first(map, turned, key, moved, direction)
  if map.at_or_next(key, direction) is some(before)
      and turned.at_or_next(moved, direction) is some(after) {
    @keeps_reach(circle, map.wrap(key), map.wrap(moved), stretch_of(before), stretch_of(after))
    @keeps_first(
      map,
      turned,
      circle.past(stretch_of(before), direction),
      circle.past(stretch_of(after), direction),
      direction,
    )
  }
}

proof fn Turn.keeps_nearest(
  self,
  map: CircleMap<Int>,
  turned: CircleMap<Int>,
  key: Int,
  moved: Int,
) {
  require @takes_map(map, turned), @takes_key(map, key, moved)

  claim @takes_entry(map.nearest(key), turned.nearest(moved))

  spec circle = Circle { period: map.period() }
  @keeps_first(map, turned, key, moved, :clockwise)
  @keeps_first(map, turned, key, moved, :counterclockwise)
  if map.at_or_next(key) is some(before) and turned.at_or_next(moved) is some(after) {
    @keeps_reach(circle, map.wrap(key), map.wrap(moved), stretch_of(before), stretch_of(after))
  }

  if map.at_or_next(key, :counterclockwise) is some(before)
      and turned.at_or_next(moved, :counterclockwise) is some(after) {
    @keeps_reach(circle, map.wrap(key), map.wrap(moved), stretch_of(before), stretch_of(after))
  }
}

proof fn Turn.keeps_free_part(
  self,
  map: CircleMap<Int>,
  turned: CircleMap<Int>,
  key: Int,
  moved: Int,
) {
  require @takes_map(map, turned), @takes_key(map, key, moved)

  claim if map.free_part(key) is some(before) {
    turned.free_part(moved) is some(after)
      and after.count == before.count
      and @takes(before.start, after.start)
  } else {
    turned.free_part(moved) is none
  }

  spec circle = Circle { period: map.period() }
  @keeps_first(map, turned, key, moved, :counterclockwise)
  if map.at_or_next(key, :counterclockwise) is some(before)
      and turned.at_or_next(moved, :counterclockwise) is some(after) {
    @keeps_reach(circle, map.wrap(key), map.wrap(moved), stretch_of(before), stretch_of(after))
    spec start = circle.past(stretch_of(before), :clockwise)
    spec moved_start = circle.past(stretch_of(after), :clockwise)
    @keeps_first(map, turned, start, moved_start, :clockwise)
    if map.at_or_next(start) is some(end) and turned.at_or_next(moved_start) is some(moved_end) {
      @keeps_distance(map, turned, (start, end.key), (moved_start, moved_end.key), :clockwise)
      prove map.free_part(key)?.count == map.distance(start, end.key)
      prove turned.free_part(moved)?.count == turned.distance(moved_start, moved_end.key)
    }
  }
}

proof fn Turn.keeps_distance(
  self,
  map: CircleMap<Int>,
  turned: CircleMap<Int>,
  before: (Int, Int),
  after: (Int, Int),
  direction: Direction,
) {
  require @takes_map(map, turned),
    @takes_key(map, before.0, after.0),
    @takes_key(map, before.1, after.1)

  claim map.distance(before.0, before.1, direction) == turned.distance(after.0, after.1, direction)
}

// Room that's found in the map is there in the turned map too, where none is found any farther on.
proof fn Turn.keeps_found_room(
  self,
  map: CircleMap<Int>,
  turned: CircleMap<Int>,
  key: Int,
  moved: Int,
  width: Int,
  direction: Direction,
) {
  require @takes_map(map, turned), @takes_key(map, key, moved)

  claim if map.find_room(key, width, direction) is some(before) {
    turned.find_room(moved, width, direction) is some(after)
      and turned.distance(moved, after, direction) <= map.distance(key, before, direction)
      and (turned.distance(moved, after, direction) < map.distance(key, before, direction)
        or @takes_key(map, before, after))
  }

  if map.find_room(key, width, direction) is some(before) {
    prove every other: Int {
      if turned.has(other) { turned.distance(@of(before), other) >= width }
    } by {
      spec was = @undone().of(turned.wrap(other))
      @keeps_distance(map, turned, (before, was), (@of(before), other), :clockwise)
    }

    prove turned.has_room(@of(before), width)
    @keeps_distance(map, turned, (key, before), (moved, @of(before)), direction)
  }
}

proof fn Turn.keeps_gap(self, map: CircleMap<Int>, turned: CircleMap<Int>, gap: Arc, moved: Arc) {
  require @takes_map(map, turned), @takes_arc(gap, moved)

  claim if map.is_gap(gap) {
    turned.is_gap(moved) and turned.free_count(moved) == map.free_count(gap)
  }

  if not map.is_gap(gap) { return }
  @keeps_key(map, turned, gap.start, moved.start)
  @keeps_key(map, turned, gap.end, moved.end)
  prove every key in 0..map.period() {
    if turned.is_key(key) { not (0 < turned.distance(moved.start, key) < moved.length) }
  } by {
    spec was = @undone().of(key)
    @keeps_key(map, turned, was, key)
    prove map.is_key(was)
    @keeps_distance(map, turned, (gap.start, was), (moved.start, key), :clockwise)
  }
}

// The map's widest gap is there in the turned map too, where it isn't chosen over the widest.
proof fn Turn.is_no_wider(self, map: CircleMap<Int>, turned: CircleMap<Int>, key: Int, moved: Int) {
  require @takes_map(map, turned), @takes_key(map, key, moved)

  claim if map.widest_gap(key) is some(before) and turned.widest_gap(moved) is some(after) {
    turned.free_count(after) > map.free_count(before)
      or (turned.free_count(after) == map.free_count(before)
        and turned.distance(moved, after.start) <= map.distance(key, before.start))
  }

  if map.widest_gap(key) is some(before) and turned.widest_gap(moved) is some(after) {
    spec image = Arc { start: @of(before.start), end: @of(before.end), length: before.length }
    @keeps_gap(map, turned, before, image)
    @keeps_distance(map, turned, (key, before.start), (moved, image.start), :clockwise)
  }
}

proof fn Turn.keeps_widest_gap(
  self,
  map: CircleMap<Int>,
  turned: CircleMap<Int>,
  key: Int,
  moved: Int,
) {
  require @takes_map(map, turned), @takes_key(map, key, moved)

  claim @takes_arc(map.widest_gap(key), turned.widest_gap(moved))

  @can_be_undone(map, turned)
  @is_no_wider(map, turned, key, moved)
  @undone().is_no_wider(turned, map, moved, key)
  if map.widest_gap(key) is some(before) and turned.widest_gap(moved) is some(after) {
    prove @takes(before.start, after.start)
    @keeps_key(map, turned, before.start, after.start)
    prove before.length == after.length
  }
}

proof fn Turn.keeps_covering_arc(
  self,
  map: CircleMap<Int>,
  turned: CircleMap<Int>,
  key: Int,
  moved: Int,
) {
  require @takes_map(map, turned), @takes_arc(map.widest_gap(key), turned.widest_gap(moved))

  claim @takes_arc(map.covering_arc(key), turned.covering_arc(moved))

  if map.widest_gap(key) is some(before) and turned.widest_gap(moved) is some(after) {
    @keeps_key(map, turned, before.start, after.start)
    prove @takes_stretch(map.stretch_for(before.start), turned.stretch_for(after.start))
  }
}
