# Reviews

## 2027-01-06, at 5b683b1
One small bug. I found no lost release, no panic, and no phantom outside README.md's stated limit.

### What I tried
All but the maps went through a separate program that adds the package as a user would.
- README.md's example, the demo and the benchmark.
- 3,000 random runs against a model written for this review, with repeats, stuck keys, stalls and a
  clock 30 years on. Keys were turned off and on, and all released, between any two events. Every
  event, and each key's state, agreed.
- 5,900 runs of bouncing fingers on random maps up to 12 by 12, with scans 1 to 16 ms apart and pin
  calls of 5 to 400 µs. There was no phantom, double press or early release.
- An hour's jam (304,699 reads), a book on all of a 64 by 64 grid, a loop of 128 switches, and zero
  and huge times.
- Strokes at 500 moments between two dozing looks, with various grids, scan rates and pin speeds.
- Maps that are empty, uneven, too large, or have odd spaces, marks and line ends.

### Bugs
**1. A stroke that's "sure to arrive" is lost in a doze, if a scan takes longer than `scan_every`.**
- Input: a full 8 by 16 grid, `Timing { stuck_after: 2s }`, and
  `SimulatedGrid.new(layout, call_time: 200us)`, as for pins behind an I2C expander. (0,0) closes at
  10 ms and stays closed. (7,3) is held cleanly from 3000 to 3033 ms. Poll until 3400 ms.
- Right answer: a press and a release of (7,3). README.md says that a clean stroke of `doze_every`,
  `debounce` and three times `scan_every`, 33 ms by default, is sure to arrive. It sets no condition
  on the pins or the scan rate. With no stuck time, this stroke does arrive, at 3012 ms.
- What it did: no event for (7,3). Of 250 starts, 100 µs apart, 48 were lost. None was at 38 ms.
- It also happens with the simulation's default pins. A 64 by 64 grid with `scan_every: 250us` lost
  7 of 250 strokes of 30.75 ms on (63,3), such as one from 3016.3 ms. The 8 by 16 grid with
  `scan_every: 0s` lost 2 of 250 of 30 ms on (7,3), such as one from 3015.2 ms.

### Known gaps, for the owner to decide
I tried each of these, and it does as README.md or NOTES.md says. Times are in ms, on the 8 by 16
grid.
- **A key that's turned off while it's down stays down.** With no stuck time, it was still down a
  minute later, so turning off a jammed modifier doesn't clear it. This is NOTES.md's open question.
- **Striking a key that's off can pause another key's repeats,** though the ticket says that it
  doesn't. With (0,3) and (0,0) held, a stroke of (3,3) from 560 to 610 completes a loop, and (0,0)
  doesn't repeat from 549 to 1109.
- **A held key that's off can block others.** With (3,3) off and closed, and (0,3) held, a 700 ms
  stroke of (0,0) gave nothing.
- **With no stuck time, a jammed key that's off keeps the scanner awake,** at 28.8 million reads an
  hour, and no event shows it.

The owner has already accepted these two:
- While it dozes, it lost 84% of 10 ms strokes, 44% of 20 ms ones and 4% of 30 ms ones.
- With scans 16 ms apart, two switches that close in the middle of two scans in a row pressed a key
  that was never touched. That took a script timed to the microsecond.

### What's called proved
The claims don't say that `poll` ever gets round to a scan. In a scratch copy, I kept a repeat from
putting off the next one. Every claim was still proved, but `poll` then repeated a key for ever, and
never read the grid again or released it. The committed code doesn't do that. README.md now says
that this is only tested.

## 2027-01-06, again, at 8a7552d
Nothing serious: another way to the bug above, and a small slip in the simulated grid. With a right
map and sound wiring, I found no phantom, lost release, missed wake or panic.

### What I tried
The review above used the simulated grid, so I mostly wrote pin providers of my own.
- 20,000 runs, with 497,000 bouncing strokes, on random maps in the lowest and highest columns. The
  providers had clocks that tick as slowly as 1 ms, late timers, noise on unused columns, edge or
  level interrupts, false wakes, and 3.5 million canceled waits. Each was judged by the fingers.
- The same runs on 41bbc96, from before keys could be turned off. Every event and every call of
  `Grid` was the same, as the ticket asks. The benchmark's times differed only within its noise.
- A provider that wraps another by calling `Grid`, and runs on the real clock. With `poll` cut short
  by a deadline every 7, 16 or 50 ms, no event was lost, and the interrupt was never left armed. In
  a doze, all of 250 strokes of 33 ms arrived.
- Worn contacts, flaky jams, faulty wiring, and a caller that polls once a frame (see the gaps).
- `stet release` in a scratch copy, which passed.

### Bugs
Times are in ms, on a full 8 by 16 grid.

**1. A stroke that's "sure to arrive" is also lost in a doze if the timer is coarse.** A cure for
the earlier bug that only allows for slow scans would leave this one.
- Input: `Timing { stuck_after: 2s }`, and the default simulated grid behind a provider whose
  `pause_until` rounds up to the next 4 ms, as a 250 Hz system tick does. (0,0) closes at 10 and
  stays closed. (7,3) is held cleanly from 3017 to 3050. Poll until 3400.
- Right answer: a press and a release of (7,3). README.md promises that for 33 ms, unless a scan
  takes longer than `scan_every`, and these take under 0.1 ms. With no stuck time, it does arrive.
- What it did: no event. Of 1,000 starts, 100 µs apart, it lost 90, and 210 with a 10 ms tick. It
  lost none with a tick of 1 or 2 ms, or with strokes of 41 ms.

**2. Overlapping strokes on the simulated grid don't always end as `hold` says.** This only matters
to someone's tests.
- Input: `hold(key, 10ms, 50ms)`, and then `hold(key, 48ms, 200ms, bounce: 3ms)`, for (0,0).
- Right answer: a release at about 56. The comment on `hold` says that if two strokes "overlap,
  chatter included, the key is open once the first has ended".
- What it did: the key stayed down, and was released at 206.

### More gaps, for the owner to decide
I saw each of these. README.md and NOTES.md don't warn of the first four.
- **A doze leaves the jammed key's row driven between looks,** for 59.95 s of a minute with (0,0)
  jammed. On a board with pull-up resistors, I'd expect that to draw current all through the doze.
- **A flaky jam is never given up on, and keeps a solid one down too.** With a stuck time of 2 s,
  (3,3) was closed but for 10 ms in each 1.5 s, and (0,0) throughout. In a minute, (3,3) was pressed
  40 times and repeated 1,200 times, and (0,0) was never released.
- **A real switch that the map leaves out makes phantoms,** so `.` is no way to disable a key. With
  the rows `x x` and `x .`, holding (0,0), (1,0) and a real (1,1) pressed (0,1).
- **A column that's shorted active presses all 8 of its keys,** though none was touched.
- **A caller that polls once a frame can lose a whole stroke.** With one `poll` each 16 ms, (0,0) to
  (0,5) closing at 10 took until 112 to hand over, and (5,9), held from 40 to 120, gave nothing.
- **A modifier that's let go as a loop closes stays down for other keys.** (0,0) was let go at 100,
  with (0,1) and (1,0) held, and (1,1) closed at 104. It was still down when (5,5) was pressed at
  306, and until the loop opened at 600.
- **A held-back key can come out of order.** With (0,0) held until 150 and (0,1) until 200, (1,0)
  closed at 70 and (5,5) at 100. They were pressed at 156 and 106.
- **Shift, held alone for the stuck time, doesn't come back when typing starts.** With 2 s, it was
  released at 2016, and stayed up for a letter at 2500.
- **Two jammed keys in a row silence both their columns.** (0,0) and (0,1) cost 14 other keys.
- **A stuck key that's let go for 20 ms in a doze may not be freed.** Its next stroke was lost in 11
  of 25 tries.
- **A worn contact may never repeat.** One that opened for 2 ms in each 400 gave no repeat in 4 s.
