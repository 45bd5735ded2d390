# circle_map
An ordered map whose integer keys wrap around, for compass bearings, times of the week and positions on a loop. An entry covers one position or a stretch of them, and no two overlap. The map finds the next entry, the nearest one, all those along an arc or room for another, always knows its widest gap, and rotates or mirrors in constant time.

Add it to a Stet project with `stet add PATH/TO/THIS/FOLDER local/circle_map`. Then:

<!-- example: compass -->
```stet
import local/circle_map { CircleMap }

fn main() {
  var sights = CircleMap<Text>.new(360)
  _ = sights.put(-10, "buoy")  // This is the same key as 350.
  _ = sights.put(10, "lighthouse")
  _ = sights.put(90, "pier")

  // Prints "buoy at 350" and "lighthouse at 10".
  for sight in sights.arc(315, 45) { Console.print("{sight.value} at {sight.key}") }

  // Prints "lighthouse", since a tie goes clockwise.
  if sights.nearest(0) is some(sight) { Console.print(sight.value) }

  // Prints "260 degrees from 120 to 20".
  sights.rotate(30)
  if sights.widest_gap() is some(gap) {
    Console.print("{gap.length} degrees from {gap.start} to {gap.end}")
  }
}
```

demo/main.stet is a longer program to start from.

## A weekly rota
`put` makes an entry of width 1, `book` makes one of any width, and `rebook` moves or resizes one. Here the positions are the 168 hours of a week, from the start of Monday.

<!-- example: rota -->
```stet
import local/circle_map { CircleMap }

const day = 24

fn main() {
  var rota = CircleMap<Text>.new(7 * day)
  rota.book(9, 8, "Ana")  // This is Monday, from 9:00 until 17:00.
  rota.book(2 * day + 9, 8, "Ben")
  rota.book(6 * day + 22, 8, "Cy")  // Sunday night runs into Monday morning.

  // Prints "Cy is on duty", at 3:00 on Monday.
  if rota.get(3) is some(name) { Console.print("{name} is on duty") }

  // Prints "that clashes with the shift at hour 9".
  rota.book(6, 8, "Di") catch error {
    match error {
      :clash(key) => Console.print("that clashes with the shift at hour {key}")
      :bad_width => Console.print("a shift lasts from an hour to a week")
    }
  }

  // Prints "Di starts at hour 17".
  if rota.find_room(6, 8) is some(key) {
    rota.book(key, 8, "Di")
    Console.print("Di starts at hour {key}")
  }

  // Ben stays an hour longer. If this were refused, his shift would be left as it was.
  rota.rebook(2 * day + 9, 2 * day + 9, 9)

  // Prints "the longest break is 100 hours, from hour 66".
  if rota.widest_gap() is some(gap) and rota.free_part(gap.start) is some(free) {
    Console.print("the longest break is {free.count} hours, from hour {free.start}")
  }
}
```

**If a value can't be copied, check for room before you book it.** A refused booking drops the value that it was given, so you can't try it at another key. A key that `find_room` offers is never refused:

```stet
if rota.find_room(wanted, width) is some(key) and key == rota.wrap(wanted) {
  rota.book(key, width, badge)
}
```

**To fill a map, search from the last key that you booked, and not always from 0.** A search may step over each entry that it passes. So 20,000 entries took 12 seconds when each search began at 0, while 300,000 took 0.2 seconds like this:

```stet
var start = 0
for name in names {
  key = rota.find_room(start, 8) else break
  rota.book(key, 8, name)
  start = key
}
```

## Calls
Any Int is a key, and the keys that come back are from 0 to period - 1. Clockwise is the way that keys increase. A `direction` is `:clockwise`, which is the default, or `:counterclockwise`.

| Call | What it does |
|-|-|
| `CircleMap<V>.new(period)`, `.of_pairs(period, pairs)` | Makes a map. The period is at least 1, and each pair has width 1. |
| `book(key, width, value)` | Adds an entry that covers `width` positions, clockwise from `key`. It fails with `:bad_width` unless that's from 1 to the period, or else with `:clash(key)`, which names the entry that covers the first taken position. A failure leaves the map as it was, and drops `value`. |
| `rebook(position, key, width)` | Moves or resizes the entry that covers `position`, so that it covers `width` positions from `key`, which may include its old ones. It keeps its value. It fails with `:no_entry` if the position is free, or else with `:bad_width` or `:clash(key)` as `book` does, though only another entry can clash. A failure changes nothing. |
| `find_room(start, width, direction)` | Returns the first key at which `book` would take that width, on going once round from `start`, which is tried first. It's none if there's no such key. The booking runs clockwise, whichever way the search goes. |
| `put(key, value)` | Replaces the value that covers `key` and returns it, and that entry keeps its key and width. At a free position, it adds an entry of width 1 and returns none. |
| `remove(key)` | Removes the whole entry that covers `key`. Returns its value, or none. |
| `get(key)`, `has(key)` | Looks up the entry that covers `key`. |
| `update(key, (edit value) => …)` | Edits that entry's value in place, or returns false if there's none. |
| `size()`, `is_empty()`, `period()` | Describes the map. The size counts entries. |
| `at_or_next(key, direction)` | Returns the entry that covers `key`, or else the first that's met. |
| `next(key, direction)` | Returns the first entry that doesn't cover `key`. A lone entry is its own next. |
| `nearest(key)` | Returns the entry with the closest covered position. A tie goes clockwise. |
| `arc(start, end, direction)` | Iterates over the entries that cover any position from `start` to `end`, including both. Each comes once, in the order first met. On a compass, `arc(0, 360)` is just position 0. |
| `sweep(start, length, direction)` | Does the same for `length` positions, so it leaves out `start + length`. It goes round at most once. |
| `iter(start = 0, direction)` | Iterates over every entry, beginning with any that covers `start`. |
| `gaps()` | Lists the gap from each key to the next, from the lowest key up. A lone key's gap is a whole period. |
| `free_part(key)` | Returns the uncovered part of the gap that `key` is in. A gap's start is in it and its end isn't, so for a given gap, pass `gap.start`. |
| `widest_gap(ties_from = 0)` | Returns the gap with the most free positions. Of equal ones, it's the first that starts at `ties_from` or clockwise of it. |
| `covering_arc(ties_from = 0)` | Returns the shortest arc that holds every covered position. It runs from that gap's end to the last position of the entry at its start. |
| `rotate(amount)` | Moves each entry from `key` to `key + amount`. |
| `mirror(axis = 0)` | Moves each covered position from `axis + n` to `axis - n`, so an entry's new key is the image of its last position. |
| `wrap(key)` | Returns the same key as a number from 0 to period - 1. |
| `distance(start, end, direction)`, `separation(a, b)` | Measures in one direction, or by the shorter way. |

An entry is an `Entry { key, width, value }`, whose value is borrowed from the map. Entries that touch stay separate. A gap or a covering arc is an `Arc { start, end, length }`, which runs clockwise. A gap's length includes the entry at its start, and the rest of it is a `FreePart { start, count }`. If the count is 0, that starts at the gap's end. On an empty map, `at_or_next`, `next`, `nearest`, `free_part`, `widest_gap` and `covering_arc` return none.

A period below 1 or a negative length is the caller's mistake, and panics. Check a number from outside with `Period.of(n)` or `Distance.of(n)`.

## Speed
Memory depends on the number of entries, and no cost depends on a width, the period or how far an entry is moved. A search, the start of an arc, `free_part`, `widest_gap` and `covering_arc` take logarithmic time, and `gaps` takes linear time. `find_room` makes one search for each entry that it steps over, and if nothing fits it says so in logarithmic time. `book`, `put` and `remove` edit the entries and an index of the gaps, each of which is a `sorted.SortedMap`. `rebook` makes a few searches, a removal and a booking.

With a million random keys, bench/main.stet took about 5 µs for a `book`, a `put` or a `remove`, 14 µs for a `rebook`, 1 µs for a search, 2 µs to find room close by, 0.2 µs for `widest_gap`, 10 ns to rotate and mirror, and 80 MB in all.

## What's proved
- Two keys are the same exactly when they differ by whole periods. No position is covered by two entries, and each position that an entry covers gives its value.
- `put`, `remove` and `update` change the entry that covers the given key and no other. A `put` or an `update` keeps its key and width, and a removal frees all of it. `of_pairs` has just the keys that it's given, each with its last value and a width of 1.
- `book` succeeds exactly when the width is from 1 to the period and all of the positions are free, and then adds just that entry. Otherwise it leaves the map as it was, and fails as described above.
- `rebook` succeeds exactly when an entry covers the position, the width is from 1 to the period and no other entry covers any of the new positions. The entry then has just that key and width, and the value that it had. The positions that it gave up are free, and no other entry changes. Otherwise it changes nothing, and fails as described above. Giving an entry its own key and width succeeds, and every position keeps its entry.
- A key that `find_room` offers can be booked, no key before it can, and it returns none only if no key can.
- `at_or_next` and `next` skip no entry, and `nearest` returns the one with the closest covered position, with a tie going clockwise.
- `arc`, `sweep` and `iter` give every entry that covers a position in their range once, in the order first met, and no other.
- `gaps` gives the gap after each key, in order, and `free_part` gives just a gap's uncovered positions. In a nonempty map the gaps add up to exactly one period, and so do the widths and the free positions.
- `widest_gap` is a gap with no key inside it, none has more free positions, and a tie goes as described above.
- `covering_arc` holds every covered position, and no shorter arc does. It's the whole circle except for the free part of `widest_gap`, so a tie goes the same way. Its ends are covered positions, from 0 to period - 1.
- `rotate` and `mirror` move every entry as described, and keep its width.
- Rotating the map and a query together rotates the answer. That holds for each search, each iterator, `find_room` and `free_part`, and for `widest_gap` and `covering_arc` if `ties_from` is rotated too. `gaps` lists the same gaps, rotated, though another may now come first.
- The package's own arithmetic never overflows, for any key, width, period, rotation or axis, and every call ends.
- No call with valid arguments panics, short of running out of memory, and any width is a valid argument. For `book`, `rebook`, `put` and `remove`, that's proved up to 2^47 entries. It isn't proved for `of_pairs`, which only calls `new` and `put`.

The one call of `panic` that `stet add` reports is a SortedMap's limit of 2^48 entries, which would take petabytes of memory to reach. It also reports guards that could panic and loops that may not terminate, since it doesn't use the package's claims. The proofs above rule those out.

**Where the proofs stop.** They're checked for maps whose values are Ints, with an `update` that overwrites the value. The claims on the calls that the demo makes are also checked for Text values. They rely on the claims of Stet's `sorted` library.

In this folder, `stet prove` prints "Not proved, since this program doesn't build their code" for the loops in `of_pairs` and `find_room`. That only means that a program here, such as the demo, doesn't call them. Both are proved with the package itself.

## Proofs in your own program
Releasing a program or a library that uses the map takes no extra step, and proves nothing about the package unless your own claims or `must` lines need it. Those can rely on the claims of each call in circle_map.stet. This one is proved as it stands:

```stet
fn add_shift(edit rota: CircleMap<Text>, width: Int) {
  claim succeeds

  if rota.find_room(0, width) is some(key) { rota.book(key, width, "Ana") }
}
```

These are the limits:
- Your project proves the claims that it relies on again, for your type of value, which may take a minute the first time. That's tested for eleven kinds of value, and isn't guaranteed for every type. If a proof stops inside the package, try `stet prove --thorough`.
- You can't cite the laws in proved.stet, such as that rotating the map and a query together rotates the answer. A claim of yours that's as involved needs proof steps of its own.
- To claim that a call of `book`, `rebook`, `put` or `remove` never panics, require `map.size() <= 1 << 47`.
- **Code that says `must not panic` can't call those four, or `of_pairs`.** Stet refuses any code that adds to a SortedMap under that line, because of its limit of 2^48 entries. Write `must only panic explicitly` there instead, which works with every call, as `must terminate` does.

## What's only tested
- The defaults in the table above, and an `update` that edits a value some other way.
- That `rotate`, `mirror`, `widest_gap`, `covering_arc`, `put`, `remove`, the searches and the start of an iterator don't visit every entry. test/large_map.stet calls each half a million times on a map of as many keys, and fails if that takes over a minute. That part normally takes about 8 seconds.
- That `book`, `free_part` and a `find_room` that finds nothing don't either, and that no cost grows with a width. The script gives those another minute, on half a million entries that each cover trillions of positions.
- That `rebook` doesn't visit every entry, and that its cost doesn't grow with a width or the distance moved. The script gives it a third minute, to move each of those entries past some 100,000 others and lengthen it.
- That `rebook` keeps a value that can't be copied, and doesn't run its cleanup.
- That `of_pairs` doesn't panic or slow down on a long list. The script gives it a million pairs, within the first minute.
- That a program that makes every call can be released, with each of eleven kinds of value, and that a library can be released for Python and JavaScript. The scripts in test/ add the package to new projects, and release those.
- That a user's own claims and `must` lines can be proved from the package's claims. The scripts in test/ try that for Text. Those in slow/ try the other kinds and more claims, so run them from this folder after you change a claim or a proof.
- That a map whose widths are all 1 answers as it did before entries had widths. It's compared with the slow model from that time, which is unchanged.

The tests also compare each query with a slow model that has widths: after random changes on circles up to the largest period, and for every way to book a circle of up to 5 positions and then rebook one entry. The other figures under Speed are only measured.
