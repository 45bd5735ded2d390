# circle_map
This Stet package is an ordered map whose integer keys wrap around. It suits compass bearings, times of the week and positions on a loop, which have no first or last value.

You choose the *period*, which is the number of positions around the circle, and store values at them. An entry covers one position or a stretch of them, and no two entries overlap. The map finds the next entry, the nearest one, all those along an arc, or room for another. It always knows its widest gap, and it rotates or mirrors in constant time.

## Getting started
In your project's folder, add the package:

```sh
stet add PATH/TO/THIS/FOLDER local/circle_map
```

That reports a call of `panic`, and some guards and loops that it hasn't proved. They need nothing from you, as "What's proved" explains below.

This program keeps three bearings on a compass. Put it in src/main.stet, and run it with `stet run`.

<!-- example: compass -->
```stet
import local/circle_map { CircleMap }

fn main() {
  var sights = CircleMap<Text>.new(360)
  _ = sights.put(-10, "buoy")  // This is the same key as 350.
  _ = sights.put(10, "lighthouse")
  _ = sights.put(90, "pier")

  // Prints "buoy at 350" and "lighthouse at 10".
  for sight in sights.arc(315, 45) { Console.print("{sight.value} at {sight.key}") }

  // Prints "lighthouse", since a tie goes clockwise.
  if sights.nearest(0) is some(sight) { Console.print(sight.value) }

  // Prints "260 degrees from 120 to 20".
  sights.rotate(30)
  if sights.widest_gap() is some(gap) {
    Console.print("{gap.length} degrees from {gap.start} to {gap.end}")
  }
}
```

demo/main.stet is a longer program to start from.

## A weekly rota
`put` makes an entry of width 1, `book` makes one of any width, and `rebook` moves or resizes one. Here the positions are the 168 hours of a week, from the start of Monday.

<!-- example: rota -->
```stet
import local/circle_map { CircleMap }

const day = 24

fn main() {
  var rota = CircleMap<Text>.new(7 * day)
  rota.book(9, 8, "Ana")  // This is Monday, from 9:00 until 17:00.
  rota.book(2 * day + 9, 8, "Ben")
  rota.book(6 * day + 22, 8, "Cy")  // Sunday night runs into Monday morning.

  // Prints "Cy is on duty", at 3:00 on Monday.
  if rota.get(3) is some(name) { Console.print("{name} is on duty") }

  // Prints "that clashes with the shift at hour 9".
  rota.book(6, 8, "Di") catch error {
    match error {
      :clash(key) => Console.print("that clashes with the shift at hour {key}")
      :bad_width => Console.print("a shift lasts from an hour to a week")
    }
  }

  // Prints "Di starts at hour 17".
  if rota.find_room(6, 8) is some(key) {
    rota.book(key, 8, "Di")
    Console.print("Di starts at hour {key}")
  }

  // Ben stays an hour longer. If this were refused, his shift would be left as it was.
  rota.rebook(2 * day + 9, 2 * day + 9, 9)

  // Prints "the longest break is 100 hours, from hour 66".
  if rota.widest_gap() is some(gap) and rota.free_part(gap.start) is some(free) {
    Console.print("the longest break is {free.count} hours, from hour {free.start}")
  }
}
```

**If a value can't be copied, check for room before you book it.** A refused booking drops the value that it was given, so you can't try it at another key. A key that `find_room` offers is never refused:

```stet
if rota.find_room(wanted, width) is some(key) and key == rota.wrap(wanted) {
  rota.book(key, width, badge)
}
```

**To fill a map, search from the last key that you booked, and not always from 0.** A search may step over each entry that it passes. So 20,000 entries took 12 seconds when each search began at 0, while 300,000 took 0.2 seconds like this:

```stet
var start = 0
for name in names {
  key = rota.find_room(start, 8) else break
  rota.book(key, 8, name)
  start = key
}
```

## Calls
Any Int is a key, and the keys that come back are from 0 to period - 1. Clockwise is the way that keys increase. A `direction` is `:clockwise`, which is the default, or `:counterclockwise`.

| Call | What it does |
|-|-|
| `CircleMap<V>.new(period)`, `.of_pairs(period, pairs)` | Makes a map. The period is at least 1, and each pair has width 1. |
| `book(key, width, value)` | Adds an entry that covers `width` positions, clockwise from `key`. It fails with `:bad_width` unless that's from 1 to the period, or else with `:clash(key)`, which names the entry that covers the first taken position. A failure leaves the map as it was, and drops `value`. |
| `rebook(position, key, width)` | Moves or resizes the entry that covers `position`, so that it covers `width` positions from `key`, which may include its old ones. It keeps its value. It fails with `:no_entry` if the position is free, or else with `:bad_width` or `:clash(key)` as `book` does, though only another entry can clash. A failure changes nothing. |
| `find_room(start, width, direction)` | Returns the first key at which `book` would take that width, on going once round from `start`, which is tried first. It's none if there's no such key. The booking runs clockwise, whichever way the search goes. |
| `put(key, value)` | Replaces the value that covers `key` and returns it, and that entry keeps its key and width. At a free position, it adds an entry of width 1 and returns none. |
| `remove(key)` | Removes the whole entry that covers `key`. Returns its value, or none. |
| `get(key)`, `has(key)` | Looks up the entry that covers `key`. |
| `update(key, (edit value) => …)` | Edits that entry's value in place, or returns false if there's none. |
| `size()`, `is_empty()`, `period()` | Describes the map. The size counts entries. |
| `at_or_next(key, direction)` | Returns the entry that covers `key`, or else the first that's met. |
| `next(key, direction)` | Returns the first entry that doesn't cover `key`. A lone entry is its own next. |
| `nearest(key)` | Returns the entry with the closest covered position. A tie goes clockwise. |
| `arc(start, end, direction)` | Iterates over the entries that cover any position from `start` to `end`, including both. Each comes once, in the order first met. On a compass, `arc(0, 360)` is just position 0. |
| `sweep(start, length, direction)` | Does the same for `length` positions, so it leaves out `start + length`. It goes round at most once. |
| `iter(start = 0, direction)` | Iterates over every entry, beginning with any that covers `start`. |
| `gaps()` | Lists the gap from each key to the next, from the lowest key up. A lone key's gap is a whole period. |
| `free_part(key)` | Returns the uncovered part of the gap that `key` is in. A gap's start is in it and its end isn't, so for a given gap, pass `gap.start`. |
| `widest_gap(ties_from = 0)` | Returns the gap with the most free positions. Of equal ones, it's the first that starts at `ties_from` or clockwise of it. |
| `covering_arc(ties_from = 0)` | Returns the shortest arc that holds every covered position. It runs from that gap's end to the last position of the entry at its start. |
| `rotate(amount)` | Moves each entry from `key` to `key + amount`. |
| `mirror(axis = 0)` | Moves each covered position from `axis + n` to `axis - n`, so an entry's new key is the image of its last position. |
| `wrap(key)` | Returns the same key as a number from 0 to period - 1. |
| `distance(start, end, direction)`, `separation(a, b)` | Measures in one direction, or by the shorter way. |

An entry is an `Entry { key, width, value }`, whose value is borrowed from the map. Entries that touch stay separate. A gap or a covering arc is an `Arc { start, end, length }`, which runs clockwise. A gap's length includes the entry at its start, and the rest of it is a `FreePart { start, count }`. If the count is 0, that starts at the gap's end. On an empty map, `at_or_next`, `next`, `nearest`, `free_part`, `widest_gap` and `covering_arc` return none.

A period below 1 or a negative length is the caller's mistake, and panics. Check a number from outside with `Period.of(n)` or `Distance.of(n)`.

## Speed
Memory depends on the number of entries, and no cost depends on a width, the period or how far an entry is moved. A search, the start of an arc, `free_part`, `widest_gap` and `covering_arc` take logarithmic time, and `gaps` takes linear time. `find_room` makes one search for each entry that it steps over, and if nothing fits it says so in logarithmic time. `book`, `put` and `remove` edit the entries and an index of the gaps, each of which is a `sorted.SortedMap`. `rebook` makes a few searches, a removal and a booking.

With a million random keys, bench/main.stet took about 5 µs for a `book`, a `put` or a `remove`, 14 µs for a `rebook`, 1 µs for a search, 2 µs to find room close by, 0.2 µs for `widest_gap`, 10 ns to rotate and mirror, and 80 MB in all.

## What's proved
- Two keys are the same exactly when they differ by whole periods, and no position is covered by two entries.
- `of_pairs`, `put`, `remove`, `book` and `rebook` make just the change that the table describes, and `update` changes no other entry. `book` and `rebook` fail exactly when it says, and then change nothing.
- A key that `find_room` offers can be booked, and no room is passed over.
- `at_or_next`, `next` and `nearest` skip no entry, and a tie for nearest goes clockwise. `arc`, `sweep` and `iter` give just the entries in their range, once each and in order.
- `gaps`, `free_part`, `widest_gap` and `covering_arc` answer as the table says, even in a tie. In a nonempty map, the gaps add up to exactly one period.
- `rotate` and `mirror` move every entry and keep its width. Rotating the map and a query together rotates the answer, if `ties_from` is rotated too, though `gaps` may then list another gap first.
- The package's arithmetic never overflows, and every call ends. No call with valid arguments panics, short of running out of memory. For `book`, `rebook`, `put` and `remove` that's proved up to 2^47 entries, and for `of_pairs` it's only tested.

The proofs are checked for Int values, with an `update` that overwrites the value, and for Text in the calls that the demo makes. They rely on the claims of Stet's `sorted` library.

They also cover the guards and loops that `stet add` reports, since that command doesn't use the package's claims. The `panic` is a SortedMap's limit of 2^48 entries, which would take petabytes to reach.

## What's only tested
- The defaults in the table are only tested, as are other kinds of `update`, and that `rebook` keeps a value that can't be copied.
- No cost is proved. Time limits on maps of half a million entries catch a call that needlessly visits every entry, or that slows with a width. The figures under Speed are only measured.
- Releasing a program is tested with eleven kinds of value, and releasing a library is tested for Python and JavaScript.

The tests also compare the map's answers with those of two slow models.

## Proofs in your own program
Releasing a program or a library that uses the map takes no extra step, and proves nothing about the package unless your own claims or `must` lines need it. Those can rely on the claims of each call, in circle_map.stet and calls/, and use the terms in definitions.stet. This one is proved as it stands:

```stet
fn add_shift(edit rota: CircleMap<Text>, width: Int) {
  claim succeeds

  if rota.find_room(0, width) is some(key) { rota.book(key, width, "Ana") }
}
```

These are the limits:
- Your project proves the claims that it relies on again, for your type of value, which may take a minute the first time. That's tested for eleven kinds of value, and isn't guaranteed for every type. If a proof stops inside the package, try `stet prove --thorough`.
- You can't cite the laws in proved.stet, such as that rotating the map and a query together rotates the answer. A claim of yours that's as involved needs proof steps of its own.
- To claim that a call of `book`, `rebook`, `put` or `remove` never panics, require `map.size() <= 1 << 47`.
- **Code that says `must not panic` can't call those four, or `of_pairs`.** Stet refuses any code that adds to a SortedMap under that line, because of its limit of 2^48 entries. Write `must only panic explicitly` there instead, which works with every call, as `must terminate` does.

To work on the package itself, start with AGENTS.md.
