# Notes

## Open questions about the spec
- **Does rule 16 cover a program that says `must not panic`?** Today one that adds, moves or removes an entry is refused, as is any that adds to a `sorted.SortedMap`, since that panics at 2^48 entries. To pass, the map would need a tree of its own, or a limit on its size at which `put` could fail, which would change its calls. README.md tells such a user to write `must only panic explicitly`.

## Rules that must always hold
1. Keys that differ by whole periods are the same key, and changing one entry leaves the others alone.
2. An entry covers from 1 position to a whole period, clockwise from its key, and no position is ever covered by two entries.
3. A booking succeeds exactly when its width is in that range and all of its positions are free. One that's refused changes nothing.
4. Room that's offered can be booked, and no room is passed over.
5. The next entry in a direction skips no other, and the nearest entry is the one with the closest covered position, with a tie going clockwise.
6. An arc gives every entry that covers any of its positions exactly once, in the order first met, and no other, even across zero.
7. In a nonempty map, the gaps from key to key add up to exactly one period, and so do the widths and the free positions.
8. No gap has more free positions than the widest, and no arc that holds every covered position is shorter than the covering arc, whatever was booked, rebooked, put or removed before.
9. Rotating or mirroring moves every covered position, keeps every width and loses no entry, and rotating the map and a query together rotates the answer.
10. While every width is 1, each call that the map had before entries had widths answers as it did then.
11. No key, width, period or rotation is too large or too negative to give the right answer.
12. Rotating and mirroring take constant time, and the widest gap is always at hand. No search, booking, rebooking, put or removal visits every entry, except a search for room that succeeds. No cost grows with a width, the period or the distance that an entry is moved.
13. No call hangs, and none with valid arguments panics on a map that fits in memory. Any width is a valid argument.
14. A rebooking moves or resizes one entry. It succeeds exactly when an entry covers the given position, the width is from 1 to the period, and no other entry covers any of the new stretch. The entry then has exactly the key and width that were asked for, and the value that it had, and the positions that it gave up are free.
15. A rebooking that's refused leaves the map exactly as it was. If it's refused for a clash, it names the first other entry in the way.
16. Using the map never stops a program or a library from being released, whichever calls it makes and whatever values it stores. That takes no extra step, setting or permission. The open question above is the one known exception.
17. A user can prove that offered room can be booked, with no help, whatever values the map stores.
