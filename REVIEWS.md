# Reviews

## 2027-01-07, at a44502b
One bug was found: a program that uses the package can't be released. No wrong answer, lost entry or panic was seen.

### Bugs
**1. `stet release` fails for a program that uses the map, even README.md's own examples.**

Input:
1. Run `stet new app tool`, and in app/, `stet add PATH/TO/THIS/FOLDER local/circle_map`.
2. Delete the starter's src/rules.stet, src/main.tests and test/, and put README.md's weekly rota in src/main.stet.
3. Run `stet release`.

The right answer is a release in out/main. SPEC.md asks for "a package that other programs import", these are README.md's instructions, and a release is how a Stet program ships.

What it did: it exited with 1 and built nothing. It gave 15 errors, all inside the package, such as:

```
deps/local.circle_map/ring.stet:58:3: error: unproved: This call may not satisfy a `require` clause, and `must only panic explicitly` covers it. This is in package `local/circle_map`. Its author needs to fix it.
FAILED: 15 errors. Nothing was built.
```

- The errors were at circle_map.stet 294, 295, 326, 500, 502, 503 and 521, ring.stet 58, 59, 60, 78, 81 and 82, and slots.stet 50 and 123.
- README.md's compass example fails with 12 errors, and a program that only calls `new`, `put` and `size` on a map of Int fails with 5. One that books and rebooks failed with each of nine types of value, including Int and Text.
- It used to work. The compass example is released with the package at d2a0622 or f41aed1, which are before entries had widths. It's refused at 55b03ba, which is before `rebook`.
- Nothing warns of it sooner. In the user's project, `stet check`, `run`, `build`, `prove` and `prove deps` all pass, and so does the package's own `stet release`.
- Neither running `stet prove deps` first nor marking the package `trusted` gets round it.

README.md now warns of this, under "Where the proofs stop". Remove that warning with the fix.

### For the owner to decide
- **A refused `book` drops the value that it was given.** The map is unchanged, but a value that can't be copied is gone, and its cleanup runs. Booking a badge at 10 with width 3, over an entry at 9 to 11, ran the badge's cleanup and then failed with `:clash(9)`. So the caller can't try it at another key, and has to ask `find_room` first. Should the value be handed back?
- **Filling a map by `find_room(0, width)` and `book` takes quadratic time.** It took 2.6 s for 10,000 entries and 43 s for 40,000. The ticket on widths lets a search step over the entries that it passes, and README.md says that it does. Is that enough for large maps?
- **A `rebook` onto another entry is refused,** which is NOTES.md's open question. It named the right entry and left the map alone in every trial. That looks like the only safe answer.

### What was tried
All of it was run from separate projects that had added the package.
- About 600,000 random calls on maps of Text, compared with a new model in Python, and none differed. They had periods from 1 to the largest Int, the largest and smallest keys and widths, ties, the edges of entries, and rebookings among rotations and mirrors. Some maps grew past 3,000 entries and then shrank.
- Rebooking values of other types: optionals that hold none, `()`, NaN, records, maps inside maps, and one that can't be copied, whose cleanup ran just once. A copy of a map stayed separate from the original.
- Times on 1,000 to 2 million entries, with widths of 2 and of 2 trillion, and with every gap tied. A `rebook` took under 2 µs whatever the width or the distance, and didn't copy an 80 MB value. `of_pairs` took 1.2 s for 3 million pairs.
- Both of README.md's examples print what they say.

## 2027-01-07, at d7a9d82
This looked where the review above didn't. No new bug was found, and no wrong answer, lost entry or unexpected panic was seen.

**Bug 1 above is still open, and it stops libraries too.** README.md's rota still fails with 15 errors. A package with one `export fn` that calls `new`, `put` and `widest_gap` passes its own `stet release`, but `stet release FILE --lib python -o DIR` fails with 9 errors inside this package, and so does `--lib js`. Try those with the fix.

### For the owner to decide
- **A user can't prove that offered room can be booked on a map of Text, though they can on a map of Int.** In a project that's set up as in bug 1, with a `main` that calls this function, `stet prove` fails:

  ```stet
  fn add_shift(edit rota: CircleMap<Text>, width: Int) {
    claim succeeds

    if rota.find_room(0, width) is some(key) { rota.book(key, width, "Ana") }
  }
  ```

  It says "the proof obligation on gap_index.stet:100 isn't proved", which is a line in this package. It fails in the same way for Bool and for a record. It doesn't help to add `--thorough`, to run `stet prove deps` first or to copy in proofs/found/. Simple claims on `put`, `book`, `rebook`, `remove`, `nearest` and `widest_gap` were proved for all four types. README.md says that the proofs are checked for Ints and don't carry over, so this isn't counted as a bug. But the claim is rule 4 in NOTES.md, and README.md's own rota holds Text. Should it be provable?
- **A map can't be saved as JSON, compared with `==` or printed,** and `trace` shows only `CircleMap { .. }`. To save a rota, a user has to write out the period and the entries, and `book` each one again, since `of_pairs` takes no widths. The spec doesn't ask for these. Are they wanted?

### What was tried
All of it was run from separate projects that had added the package.
- **Other targets.** The same 300,000 random calls were run in a JavaScript build, a WebAssembly build and a native library called from Python, and all matched a new model. They had periods up to the largest Int, including ones on both sides of 2^53, copies of half-used iterators, and `next` on finished ones.
- **The order of changes.** Maps of 10 million entries were filled upward, downward, from both ends, with shrinking gaps and while mirrored, and then emptied in order. A `book` or a `remove` averaged about 1 µs or less in each order. In JavaScript and in unoptimized builds, costs grew little from 1,000 to 500,000 entries.
- **Memory.** Forty maps that each shrank from 500,000 entries to 1,000, followed by 20 million rounds of removing, booking, being refused and rebooking, peaked at 33 MB. A million maps of five entries took 508 MB.
- **Ways to hold a map.** These all worked: as a constant, inside its own value type, with 64 KB arrays as values, and shared by 2,000 tasks that competed for 1,000 places.
- **Misuse.** Using a borrowed value or an iterator after a change doesn't compile, nor does reading the map or failing inside `update`, or storing a `must finish` value. A period below 1 and a negative length panic, as README.md says.

A web page and a server that use the map weren't tried.
