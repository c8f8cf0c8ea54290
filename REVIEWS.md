# Reviews

## 2027-01-06, at 5b683b1
One small bug. I found no lost release, no panic, and no phantom outside README.md's stated limit.

### What I tried
All but the maps went through a separate program that adds the package as a user would.
- README.md's example, the demo and the benchmark.
- 3,000 random runs against a model written for this review, with repeats, stuck keys, stalls and a
  clock 30 years on. Keys were turned off and on, and all released, between any two events. Every
  event, and each key's state, agreed.
- 5,900 runs of bouncing fingers on random maps up to 12 by 12, with scans 1 to 16 ms apart and pin
  calls of 5 to 400 µs. There was no phantom, double press or early release.
- An hour's jam (304,699 reads), a book on all of a 64 by 64 grid, a loop of 128 switches, and zero
  and huge times.
- Strokes at 500 moments between two dozing looks, with various grids, scan rates and pin speeds.
- Maps that are empty, uneven, too large, or have odd spaces, marks and line ends.

### Bugs
**1. A stroke that's "sure to arrive" is lost in a doze, if a scan takes longer than `scan_every`.**
- Input: a full 8 by 16 grid, `Timing { stuck_after: 2s }`, and
  `SimulatedGrid.new(layout, call_time: 200us)`, as for pins behind an I2C expander. (0,0) closes at
  10 ms and stays closed. (7,3) is held cleanly from 3000 to 3033 ms. Poll until 3400 ms.
- Right answer: a press and a release of (7,3). README.md says that a clean stroke of `doze_every`,
  `debounce` and three times `scan_every`, 33 ms by default, is sure to arrive. It sets no condition
  on the pins or the scan rate. With no stuck time, this stroke does arrive, at 3012 ms.
- What it did: no event for (7,3). Of 250 starts, 100 µs apart, 48 were lost. None was at 38 ms.
- It also happens with the simulation's default pins. A 64 by 64 grid with `scan_every: 250us` lost
  7 of 250 strokes of 30.75 ms on (63,3), such as one from 3016.3 ms. The 8 by 16 grid with
  `scan_every: 0s` lost 2 of 250 of 30 ms on (7,3), such as one from 3015.2 ms.

### Known gaps, for the owner to decide
I tried each of these, and it does as README.md or NOTES.md says. Times are in ms, on the 8 by 16
grid.
- **A key that's turned off while it's down stays down.** With no stuck time, it was still down a
  minute later, so turning off a jammed modifier doesn't clear it. This is NOTES.md's open question.
- **Striking a key that's off can pause another key's repeats,** though the ticket says that it
  doesn't. With (0,3) and (0,0) held, a stroke of (3,3) from 560 to 610 completes a loop, and (0,0)
  doesn't repeat from 549 to 1109.
- **A held key that's off can block others.** With (3,3) off and closed, and (0,3) held, a 700 ms
  stroke of (0,0) gave nothing.
- **With no stuck time, a jammed key that's off keeps the scanner awake,** at 28.8 million reads an
  hour, and no event shows it.

The owner has already accepted these two:
- While it dozes, it lost 84% of 10 ms strokes, 44% of 20 ms ones and 4% of 30 ms ones.
- With scans 16 ms apart, two switches that close in the middle of two scans in a row pressed a key
  that was never touched. That took a script timed to the microsecond.

### What's called proved
The claims don't say that `poll` ever gets round to a scan. In a scratch copy, I kept a repeat from
putting off the next one. Every claim was still proved, but `poll` then repeated a key for ever, and
never read the grid again or released it. The committed code doesn't do that. README.md now says
that this is only tested.
