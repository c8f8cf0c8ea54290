# Notes

## Open questions
None.

## Rules that must always hold
1. I never get a key that I didn't press, with stuck keys or without: a key that other closed
   switches could explain is never newly reported as pressed, however long the loop is. A key
   repeats only while it's certain that I'm still holding it. This rule needs a map with every real
   switch, and sound wiring, and the owner has accepted README.md's limit for switches that move
   within a scan.
2. A key that I hold, and that nothing else could explain, is reported, unless it's stuck or off. A
   stuck key never makes the keyboard deaf: a stroke as long as README.md promises arrives, even in
   the stuck key's row or column, even in a doze, and however slow my pins or my timer are.
3. Every press gets exactly one release. Apart from `release_all`, and from becoming stuck, a key
   isn't released while it reads closed.
4. One stroke is one press, however the contact bounces within the debounce time.
5. The keyboard never sleeps through my key, even one that I press just as it goes to sleep. It only
   sleeps until an interrupt when every switch is open, and no key is down or stuck.
6. A stuck key types nothing more until I've let it go, and then it works again.
7. A key that I've turned off is never pressed, and never repeats. Once I turn it on again, it
   works as it did before.
8. While the keyboard dozes, no row is driven between looks.

## Other rules
Presses and releases:
- A key has to read the same in at least two scans, even with a debounce time of 0. The time runs
  from the end of the first to the start of the last, so the defaults report a clean press after 6
  to 7 ms.
- While contacts are moving, a key is also held back if a row that could explain it was seen to
  share any column with its own, even though that row's switches weren't seen closed.
- Within one scan, releases come first, then presses, then a repeat. Each kind is in order of row
  and then column.

Repeats:
- Only the latest key to be pressed repeats. When it's released, an earlier key that's still held
  doesn't take over.
- If the repeating key is in doubt for even one scan, its repeat delay starts again. So a worn
  contact that keeps opening may never repeat.
- If the latest key is turned on while it's still down, its delay starts again from the last scan.
- Repeats that a slow caller misses are dropped, and don't come in a burst.

Stuck keys:
- A key's time runs from the end of the first scan that reads it closed. An opening too short to
  count as a release doesn't restart it, but a key only becomes stuck in a scan that reads it
  closed.
- A press counts from the start of the scan that finds it, so a press in the very scan where Shift
  would become stuck keeps Shift down. It still counts if `release_all` drops it.

Sleeping and dozing:
- `sleep_after` runs from the first scan that finds every switch open, so a new scanner always scans
  before it sleeps. For a doze, every stuck key has to read closed, and any change starts it again.
- After a wake that finds no key, the scanner goes straight back to sleep.
- With a stuck time, it doesn't sleep or doze until each key that it has seen closed is stuck or has
  read open for the debounce time. That only shows if `sleep_after` is no longer than `debounce`.

Maps and the simulation:
- A map is refused if it has no keys, or if its rows differ in length.
- A simulated contact follows its most recent change, chatter included, even if strokes overlap.
  Changes that have the same time happen in the order that they were scripted.
