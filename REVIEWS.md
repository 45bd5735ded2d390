# Reviews

## 2027-01-07, at a44502b
One bug was found: a program that uses the package can't be released. No wrong answer, lost entry or panic was seen.

### Bugs
**1. `stet release` fails for a program that uses the map, even README.md's own examples.**

Input:
1. Run `stet new app tool`, and in app/, `stet add PATH/TO/THIS/FOLDER local/circle_map`.
2. Delete the starter's src/rules.stet, src/main.tests and test/, and put README.md's weekly rota in src/main.stet.
3. Run `stet release`.

The right answer is a release in out/main. SPEC.md asks for "a package that other programs import", these are README.md's instructions, and a release is how a Stet program ships.

What it did: it exited with 1 and built nothing. It gave 15 errors, all inside the package, such as:

```
deps/local.circle_map/ring.stet:58:3: error: unproved: This call may not satisfy a `require` clause, and `must only panic explicitly` covers it. This is in package `local/circle_map`. Its author needs to fix it.
FAILED: 15 errors. Nothing was built.
```

- The errors were at circle_map.stet 294, 295, 326, 500, 502, 503 and 521, ring.stet 58, 59, 60, 78, 81 and 82, and slots.stet 50 and 123.
- README.md's compass example fails with 12 errors, and a program that only calls `new`, `put` and `size` on a map of Int fails with 5. One that books and rebooks failed with each of nine types of value, including Int and Text.
- It used to work. The compass example is released with the package at d2a0622 or f41aed1, which are before entries had widths. It's refused at 55b03ba, which is before `rebook`.
- Nothing warns of it sooner. In the user's project, `stet check`, `run`, `build`, `prove` and `prove deps` all pass, and so does the package's own `stet release`.
- Neither running `stet prove deps` first nor marking the package `trusted` gets round it.

README.md now warns of this, under "Where the proofs stop". Remove that warning with the fix.

### For the owner to decide
- **A refused `book` drops the value that it was given.** The map is unchanged, but a value that can't be copied is gone, and its cleanup runs. Booking a badge at 10 with width 3, over an entry at 9 to 11, ran the badge's cleanup and then failed with `:clash(9)`. So the caller can't try it at another key, and has to ask `find_room` first. Should the value be handed back?
- **Filling a map by `find_room(0, width)` and `book` takes quadratic time.** It took 2.6 s for 10,000 entries and 43 s for 40,000. The ticket on widths lets a search step over the entries that it passes, and README.md says that it does. Is that enough for large maps?
- **A `rebook` onto another entry is refused,** which is NOTES.md's open question. It named the right entry and left the map alone in every trial. That looks like the only safe answer.

### What was tried
All of it was run from separate projects that had added the package.
- About 600,000 random calls on maps of Text, compared with a new model in Python, and none differed. They had periods from 1 to the largest Int, the largest and smallest keys and widths, ties, the edges of entries, and rebookings among rotations and mirrors. Some maps grew past 3,000 entries and then shrank.
- Rebooking values of other types: optionals that hold none, `()`, NaN, records, maps inside maps, and one that can't be copied, whose cleanup ran just once. A copy of a map stayed separate from the original.
- Times on 1,000 to 2 million entries, with widths of 2 and of 2 trillion, and with every gap tied. A `rebook` took under 2 µs whatever the width or the distance, and didn't copy an 80 MB value. `of_pairs` took 1.2 s for 3 million pairs.
- Both of README.md's examples print what they say.
