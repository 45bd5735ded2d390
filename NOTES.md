# Notes

## Rules that must always hold
1. Keys that differ by whole periods are the same key, and no key, width, period or rotation is too large or too negative to give the right answer.
2. An entry covers from 1 position to a whole period, clockwise from its key. No position is ever covered by two entries, and changing one entry leaves the others alone.
3. A booking or a rebooking succeeds exactly when its width is in that range, no other entry covers any of its positions and, for a rebooking, an entry covers the given position. The entry then has exactly the key and width that were asked for. A rebooked one keeps its value, and the positions that it gave up are free. A refusal leaves the map exactly as it was, and a clash names the first other entry in the way.
4. No room is passed over, and room that's offered can be booked. A user can prove the latter with no help, whatever values the map stores.
5. The next entry in a direction skips no other, and the nearest entry is the one with the closest covered position, with a tie going clockwise.
6. An arc gives every entry that covers any of its positions exactly once, in the order first met, and no other, even across zero.
7. In a nonempty map, the gaps from key to key add up to exactly one period, and so do the widths and the free positions.
8. No gap has more free positions than the widest, and no arc that holds every covered position is shorter than the covering arc, whatever was changed before.
9. Rotating or mirroring moves every covered position, keeps every width and loses no entry, and rotating the map and a query together rotates the answer.
10. Rotating and mirroring take constant time, and the widest gap is always at hand. No search, booking, rebooking, put or removal visits every entry, except a search for room that succeeds. No cost grows with a width, the period or the distance that an entry is moved.
11. No call hangs, and none with valid arguments panics on a map that fits in memory. Any width is a valid argument.
12. Using the map never stops a program or a library from being released, whichever calls it makes and whatever values it stores. That takes no extra step, setting or permission. The one exception is that code that says `must not panic` can't add, move or remove an entry, and README.md gives the way round that.
