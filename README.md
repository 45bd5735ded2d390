# circle_map
An ordered map whose integer keys wrap around, for compass bearings, times of the week and positions on a loop. It finds the next entry, the nearest one or all those along an arc, always knows its widest gap, and rotates or mirrors in constant time.

Add it to a Stet project with `stet add PATH/TO/THIS/FOLDER local/circle_map`. Then:

```stet
import local/circle_map { CircleMap }

fn main() {
  var sights = CircleMap<Text>.new(360)
  _ = sights.put(-10, "buoy")  // This is the same key as 350.
  _ = sights.put(10, "lighthouse")
  _ = sights.put(90, "pier")

  // Prints "buoy at 350" and "lighthouse at 10".
  for sight in sights.arc(315, 45) { Console.print("{sight.value} at {sight.key}") }

  // Prints "lighthouse", since a tie goes clockwise.
  if sights.nearest(0) is some(sight) { Console.print(sight.value) }

  // Prints "260 degrees from 120 to 20".
  sights.rotate(30)
  if sights.widest_gap() is some(gap) {
    Console.print("{gap.length} degrees from {gap.start} to {gap.end}")
  }
}
```

demo/main.stet is a longer program to start from.

## Calls
Any Int is a key, and the keys that come back are from 0 to period - 1. Clockwise is the way that keys increase. A `direction` is `:clockwise`, which is the default, or `:counterclockwise`.

| Call | What it does |
|-|-|
| `CircleMap<V>.new(period)`, `.of_pairs(period, pairs)` | Makes a map. The period is at least 1. |
| `put(key, value)`, `remove(key)` | Returns the value that the key had, or none. |
| `get(key)`, `has(key)` | Looks a key up. |
| `update(key, (edit value) => …)` | Edits a value in place, or returns false if the key isn't there. |
| `size()`, `is_empty()`, `period()` | Describes the map. |
| `at_or_next(key, direction)` | Returns the entry at `key`, or else the next one. |
| `next(key, direction)` | Returns the first entry past `key`. A lone entry is its own next. |
| `nearest(key)` | Returns the closest entry. A tie goes clockwise. |
| `arc(start, end, direction)` | Iterates from `start` to `end`, including both. On a compass, `arc(0, 360)` is just position 0. |
| `sweep(start, length, direction)` | Iterates over `length` positions, so it leaves out `start + length`. It goes round at most once. |
| `iter(start = 0, direction)` | Iterates over every entry. |
| `gaps()` | Lists the gap from each key to the next. A lone key's gap is a whole period. |
| `widest_gap(ties_from = 0)` | Returns the longest gap. Of equal ones, it's the first that starts at `ties_from` or clockwise of it. |
| `covering_arc(ties_from = 0)` | Returns the shortest arc that holds every key, which is the rest of the circle from that gap. |
| `rotate(amount)` | Moves each entry from `key` to `key + amount`. |
| `mirror(axis = 0)` | Moves each entry from `axis + n` to `axis - n`. |
| `wrap(key)` | Returns the same key as a number from 0 to period - 1. |
| `distance(start, end, direction)`, `separation(a, b)` | Measures in one direction, or by the shorter way. |

An entry is an `Entry { key, value }`, whose value is borrowed from the map. A gap or a covering arc is an `Arc { start, end, length }`, which runs clockwise from one key to another, so a gap has `length - 1` empty positions. On an empty map, the searches, `widest_gap` and `covering_arc` return none.

A period below 1 or a negative length is the caller's mistake, and panics. Check a number from outside with `Period.of(n)` or `Distance.of(n)`.

## Speed
Memory depends on the number of entries, and not on the period. A search, the start of an arc, `widest_gap` and `covering_arc` take logarithmic time, and `gaps` takes linear time. `put` and `remove` edit the entries and an index of the gaps, each of which is a `sorted.SortedMap`.

With a million random keys, bench/main.stet took about 5 µs for a `put` or a `remove`, 1 µs for a search, 0.1 µs for `widest_gap`, 10 ns to rotate and mirror, and 65 MB in all.

## What's proved
- Two keys are the same exactly when they differ by whole periods. `put`, `remove` and `update` change the given key and no other. `of_pairs` has just the keys that it's given, each with its last value.
- `at_or_next` and `next` skip no key, and `nearest` returns the closest entry, with a tie going clockwise.
- `arc`, `sweep` and `iter` give every entry in their range once, in order, and no other.
- `gaps` gives the gap after each key, in order, and in a nonempty map they add up to exactly one period.
- `widest_gap` is a gap with no key inside it, none is wider, and a tie goes as described above.
- `covering_arc` is the rest of the circle from that gap, and its ends are keys from 0 to period - 1. It holds every key, and no shorter arc does. Of equal ones, it's the first that ends at `ties_from` or clockwise of it.
- `rotate` and `mirror` move every entry as described. Rotating the map and a query together rotates the answer of each search, each iterator, `widest_gap` and `covering_arc`, whose query is `ties_from`. `gaps` lists the same gaps, rotated, though another may now come first (proved.stet).
- The package's own arithmetic never overflows, for any key, period, rotation or axis, and every call ends.
- No call with valid arguments panics, short of running out of memory. For `put` and `remove`, that's proved up to 2^47 entries. It isn't proved for `of_pairs`, which only calls `new` and `put`.

The one call of `panic` that `stet add` reports is a SortedMap's limit of 2^48 entries, which would take petabytes of memory to reach.

**Where the proofs stop.** They're checked for maps of Int, with an `update` that overwrites the value. The claims on the calls that the demo makes are also checked for Text. They rely on the claims of Stet's `sorted` library.

`stet prove` prints "Not proved, since this program doesn't build their code" for the invariant in `of_pairs`. It does that if any one program here, such as the demo, doesn't call the function. The invariant is proved with the package, and a false one fails the run.

## What's only tested
- The defaults in the table above, and an `update` that edits a value some other way.
- That `rotate`, `mirror`, `widest_gap`, `covering_arc`, `put`, `remove`, the searches and the start of an iterator don't visit every entry. test/large_map.stet calls each half a million times on a map of as many keys, and fails if that takes over a minute. It normally takes about 8 seconds.
- That `of_pairs` doesn't panic or slow down on a long list. The same script gives it a million pairs, within that minute.

The tests also compare each query with a slow model: after random changes on circles up to the largest period, and for every set of keys on circles of up to 6 positions. The other figures under Speed are only measured.
