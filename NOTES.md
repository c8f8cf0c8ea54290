# Notes

## Open questions
None.

## Rules that must always hold
1. I never get a key that I didn't press, with stuck keys or without: a key that other closed
   switches could explain is never newly reported as pressed, however long the loop is. The owner
   has accepted README.md's limit for switches that move within a scan, here and in rule 6. Both
   rules also need a map with every real switch, and sound wiring.
2. A key that I hold, and that nothing else could explain, is reported, unless it's stuck or off.
3. Every press gets exactly one release. Apart from `release_all`, and from becoming stuck, a key
   isn't released while it reads closed.
4. One stroke is one press, however the contact bounces within the debounce time.
5. The keyboard never sleeps through my key, even one that I press just as it goes to sleep. It only
   sleeps until an interrupt when every switch is open, and no key is down or stuck.
6. A key repeats only while it's certain that I'm still holding it.
7. A stuck key types nothing more until I've let it go, and then it works again.
8. A stuck key never makes the keyboard deaf: a long enough stroke of any key that's on, and that
   nothing else could explain, arrives, even in the stuck key's row or column, and even while the
   scanner dozes.
9. A key that I've turned off types nothing: it's never pressed, and never repeats.
10. Once I turn it on again, it works as it did before.
11. While the keyboard dozes, no row is driven between looks.
12. A stroke as long as README.md promises arrives in a doze, however slow my pins or my timer are.

## Other rules
- A key has to read the same in at least two scans, even with a debounce time of 0. The time runs
  from the end of the first to the start of the last, so the defaults report a clean press after 6
  to 7 ms.
- A held-back key waits out the debounce time from when it becomes certain.
- While contacts are moving, a key is also held back if a row that could explain it was seen to
  share any column with its own, even though that row's switches weren't seen closed.
- Within one scan, releases come first, then presses, then a repeat. Each kind is in order of row
  and then column.
- The grid isn't scanned again until the last scan's presses and releases have been taken.
- Only the latest key to be pressed repeats. When it's released, an earlier key that's still held
  doesn't take over.
- If the repeating key is in doubt for even one scan, its repeat delay starts again.
- Repeats that a slow caller misses are dropped, and don't come in a burst.
- After `release_all`, presses that weren't taken are dropped. If scanning goes on, a key that's
  still held is debounced and pressed anew, unless it's stuck or off.
- `sleep_after` runs from the first scan that finds every switch open, so a new scanner always scans
  before it sleeps.
- After a wake that finds no key, the scanner goes straight back to sleep.
- A key that's down, held back or off becomes stuck in the first scan that reads it closed, once it
  has read closed for `stuck_after` and no key has been pressed for that long. An opening too short
  to count as a release doesn't restart its time, and one that's long enough frees it, with no
  event.
- A key's time runs from the end of the first scan that reads it closed. A press counts from the
  start of the scan that finds it, so a press in the very scan where Shift would become stuck keeps
  Shift down.
- A key that was down is released by the scan that gives up on it. `is_down` turns false and
  `is_stuck` turns true as that release is taken, so they're never both true.
- The scanner dozes once no key is down, and the stuck keys have all read closed with no others for
  `sleep_after`. It then looks once each `doze_every`, or each `scan_every` if that's longer. Any
  change that a look finds brings back the full rate, and starts `sleep_after` again.
- With a stuck time, it doesn't sleep or doze until each key that it has seen closed is stuck or has
  read open for the debounce time. That only shows if `sleep_after` is no longer than `debounce`.
- `release_all` doesn't end a doze, and leaves the times toward being stuck or freed as they are.
- A key that's off still conducts. If it completes a loop, the other keys on the loop are held back
  and don't repeat, by rules 1 and 6. It also wakes the scanner, and keeps it awake, by rule 5.
- A press that's dropped by turning its key off doesn't count for the stuck time.
- Turning a key off or on doesn't free it if it's stuck, or restart its time toward being stuck,
  freed or released.
- A key that's still down when it's turned on isn't pressed again. If it's still the latest key to
  be pressed, its repeat delay starts again, from the last scan.
- Rows with no keys are never driven, and columns with no keys are ignored.
- A map is refused if it has no keys, or if its rows differ in length.
- A simulated contact follows its most recent change, chatter included, even if strokes overlap.
  Changes that have the same time happen in the order that they were scripted.
