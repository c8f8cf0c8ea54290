# Notes

## Open questions
- **Is sampling good enough for "never"?** Two switches that move in the middle of a scan can hide a
  loop, and README.md says what can get through then. It's an exception to rules 1 and 6. The pins
  read just as they do for a real key, so it can only be made rarer. Asking for more than two scans,
  or restarting the timers after a stall, would do that, but a slow caller would lose short strokes.
- **May the scanner sleep while a key is held?** The spec says that a key held as it goes to sleep
  wakes it, so here it doesn't: "idle" means that no key reads closed. A key that's stuck down
  therefore keeps the scanner awake.
- **Which keys repeat?** The spec doesn't say. Only the latest key to be pressed does, as on a PC.

## Rules that must always hold
1. I never get a key that I didn't press: a key that other closed switches could explain is never
   newly reported as pressed, however long the loop is.
2. A key that I hold, and that nothing else could explain, is reported.
3. No key sticks or lets go twice: every press gets exactly one release. Apart from `release_all`,
   a key isn't released while it reads closed.
4. One stroke is one press, however the contact bounces within the debounce time.
5. The keyboard never sleeps through my key, even one that I press just as it goes to sleep, and it
   never sleeps with a key still down.
6. A key repeats only while it's certain that I'm still holding it.

## Other rules
- A key has to read the same in at least two scans, even with a debounce time of 0. The time runs
  from the end of the first to the start of the last, so the defaults report a clean press after 6
  to 7 ms.
- A held-back key waits out the debounce time from when it becomes certain.
- While contacts are moving, a key is also held back if a row that could explain it was seen to
  share any column with its own, even though that row's switches weren't seen closed.
- Within one scan, releases come first, then presses, then a repeat. Each kind is in order of row
  and then column.
- The grid isn't scanned again until the last scan's presses and releases have been taken.
- When the repeating key is released, an earlier key that's still held doesn't take over.
- If the repeating key is in doubt for even one scan, its repeat delay starts again.
- Repeats that a slow caller misses are dropped, and don't come in a burst.
- After `release_all`, presses that weren't taken are dropped. If scanning goes on, a key that's
  still held is debounced and pressed anew.
- `sleep_after` runs from the first scan that finds every switch open, so a new scanner always scans
  before it sleeps.
- After a wake that finds no key, the scanner goes straight back to sleep.
- Rows with no keys are never driven, and columns with no keys are ignored.
- A map is refused if it has no keys, or if its rows differ in length.
