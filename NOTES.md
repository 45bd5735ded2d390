# Notes

## Open questions about the spec
- **Which of several equally wide gaps is the widest?** SPEC.md doesn't say, and on evenly spaced keys no answer can both depend on the keys alone and turn with the map. So `widest_gap` takes a position, 0 by default, and picks the first that starts at it or clockwise of it. That position is the query that has to be rotated with the map. `covering_arc` leaves out that same gap. So a caller who leaves the position out may see another gap after a rotation: with keys 0, 4 and 8 of 12, the widest starts at 0, and after `rotate(5)` it starts at 1 and not at 5. The alternative is a default that turns with the map, but then two maps with the same keys could give different answers.
- **Does an arc include its ends?** Here it includes both, so an arc from a key to the same key is one position and not the whole circle. An arc can also be given by its number of positions, which may be none or all. So on a compass, `arc(-179, 179)` covers 359 positions but `arc(-180, 180)` covers one, and a caller who wants all within `r` of a key needs `sweep(key - r, 2 * r + 1)`. The alternative is for ends that are a period or more apart to mean the whole circle, but then keys that differ by whole periods wouldn't always be the same key.

## Rules that must always hold
1. Keys that differ by whole periods are the same key, and changing one key leaves the others alone.
2. The next entry in a direction skips no key, and the nearest entry is the closest one, with a tie going clockwise.
3. An arc gives every entry on it exactly once, in order, and no other, even across zero.
4. The gaps between neighbors in a nonempty map add up to exactly one period.
5. The widest gap is empty, no gap is wider, and no arc that holds every key is shorter than the covering arc, whatever was put or removed before.
6. Rotating or mirroring moves every entry and loses none, and rotating the map and a query together rotates the answer.
7. No key, period or rotation is too large or too negative to give the right answer.
8. Rotating and mirroring take constant time, and no search, put or removal visits every entry, so the widest gap is always at hand.
9. No call hangs, and none with valid arguments panics on a map that fits in memory.
