# keymatrix
A scanner for a keyboard whose switches are wired in rows and columns, with no diodes. On such a
grid, three held keys can make a fourth look pressed. Given a map of where the switches are, this
package works out which presses are certain, and holds back the rest until they are. It also waits
out contact bounce, repeats a held key, and sleeps until an interrupt when the keys are idle. If you
ask, it gives up on stuck keys, and dozes while they're there. You can also turn single keys off.

Add it with `stet add PATH/TO/THIS/FOLDER local/keymatrix`. It needs no grants.

```stet
import local/keymatrix { Grid, Key, Layout, Scanner }
import local/keymatrix/simulated { SimulatedGrid }

fn main() {
  layout = Layout.parse("""
    x x x
    x x .
    """)

  var grid = SimulatedGrid.new(layout)
  grid.hold(Key { row: 1, column: 0 }, from: 10ms, until: 80ms, bounce: 3ms)
  grid.set_alarm(1s)  // This wakes the scanner, so that the loop can end.

  var scanner = Scanner.new(layout)
  with Grid = edit grid {
    while Grid.now() < 1s {
      match scanner.poll() {
        some(:press(key)) => Console.print("down {key.row},{key.column}")
        some(:repeat(key)) => Console.print("again {key.row},{key.column}")
        some(:release(key)) => Console.print("up {key.row},{key.column}")
        none => {}
      }
    }
  }
}
```

That prints `down 1,0` and `up 1,0`. For real pins, provide the `Grid` port in keymatrix.stet in
place of the simulation. `stet run demo/main.stet` shows a ghost being held back, a sleep and a
repeat.

## Calls
| Call | What it does |
|-|-|
| `Layout.parse(drawing)` | Reads a map, with `x` for a switch and `.` for none. It can be up to 64 by 64, since a row is one word. |
| `Layout.from_masks(rows)` | Makes one from a bitmask for each row. |
| `Scanner.new(layout, timing)` | Makes a scanner. The timing is optional. |
| `poll()` | Returns the next event. If none is ready, it waits or sleeps, and scans once. It fails with `NoAnswer` if the wait is canceled. |
| `wait()`, `scan()`, `next_event()` | The parts of `poll`, for a program that keeps its own schedule. |
| `release_all()` | Queues a release for each key that's down. Call it before you stop, and drain `next_event()`. |
| `is_down(key)`, `is_held_back(key)`, `is_stuck(key)` | Say what the scanner knows of a key. At most one is true. |
| `turn_off(key)`, `turn_on(key)` | Turn one key off, or on again, at any moment. Every key starts on. |
| `is_off(key)` | Says whether a key is off. A place with no key never is. |
| `is_idle()`, `is_dozing()` | Say whether the next wait will sleep until an interrupt, or the scans have slowed down. |

| `Timing` field | Default | |
|-|-|-|
| `scan_every` | 1 ms | |
| `debounce` | 5 ms | Make it longer than your switches bounce. |
| `repeat` | `Repeat { delay: 500ms, interval: 33ms }` | `none` turns it off. |
| `sleep_after` | 100 ms | `none` turns off both sleeping and dozing. |
| `stuck_after` | `none` | More than zero. With `none`, no key is ever stuck. |
| `doze_every` | 25 ms | More than zero. If `scan_every` is longer, that's used. |

## Stuck keys
A jammed key, or a book on the keyboard, would type for ever and keep the scanner awake. With
`Timing { stuck_after: 2s }`, a key that's down, held back or off becomes *stuck* once it has read
closed for 2 s, and no key has been pressed for 2 s. So Shift stays down while you type, but a key
that you really do hold alone for that long is given up on too.

If the key was down, you get its release, and `is_stuck` is true by then. It gives no other event
until it has read open for the debounce time, and its next stroke is an ordinary one. It still
conducts, so it can still make ghosts of other keys, which are held back as usual.

Once no key is down, and just the stuck keys have read closed for `sleep_after`, the scanner *dozes*.
It looks at the grid once each `doze_every`, and any change that it finds brings back the full rate.
On an 8 by 16 grid, one jammed key then costs about 305,000 reads an hour, in place of 28.8 million.
If you keep your own schedule, `wait` pauses until the next look, and `scan` takes it.

**A short stroke can be missed while it dozes.** A clean one that nothing else could explain is sure
to arrive if it lasts `doze_every`, `debounce` and three times `scan_every`, which is 33 ms by
default. In the same way, a stuck key is only sure to be freed if it's let go for that long.

## Turning a key off
After `turn_off(key)`, as for a game mode, the key is never pressed, repeated or held back, even if
its press was waiting to be taken. Striking it doesn't take the repeats from another key, or count
as a press for the stuck time.

- **A key that's down stays down.** It stops repeating, and you get its release when it's let go or
  becomes stuck, so keep handling releases for keys that are off.
- It still conducts. So it can complete a loop, which holds back the other keys on it and pauses
  their repeats. It also wakes the scanner, and while it's held, the scanner can't sleep. With a
  stuck time it becomes stuck, and the scanner dozes.

After `turn_on(key)`, the usual rules apply from the next scan. A key that's held is debounced from
then and pressed, unless it's still down or is stuck. Strokes that ended while it was off are never
reported. Neither call changes anything if the key is that way already, or the place has no key.

## What a grid with no diodes can't tell
- Every switch on a loop reads closed, whichever of them is open. So the real key that completes a
  loop is held back along with its ghost, and is lost if it's let go first.
- For the same reason, a key that's let go inside a loop is only released when the loop opens. It
  doesn't repeat meanwhile.
- Rows are read one at a time. So a scan takes a ghost for a real key if two switches of another row
  are open when their row is read, and closed when the ghost's is. One such scan can press a key
  that you've just let go, or repeat it once more. To press a key that you never touched, it has to
  happen in every scan for the debounce time. That's only two scans if they're far apart, so keep
  `scan_every` well below `debounce`, and don't stall between calls.

## What's proved
These hold whatever the pins and the clock return:
- Each row's reading is what `Grid.read` gave while just that row was driven, or is empty because it
  gave nothing while that row was driven along with others. That goes for a dozing look too. Columns
  with no keys are left out, and rows with none are never driven.
- A key is *certain* just when it read closed in the latest scan, and that scan's readings show no
  detour around it through other switches, of any length (src/detours.stet defines one).
- A key is only pressed or repeated while it's certain. Apart from `release_all`, it's only released
  when it read open in the latest scan, or has become stuck.
- For a key that isn't stuck, a scan queues its press just when it has been on and certain in every
  scan for the debounce time that you chose, and its release just when it has read open for that
  long. Other keys' being stuck or off makes no difference to that. Only `release_all` drops a
  queued press or release, apart from `turn_off`, which drops just its own key's press. `poll`
  doesn't return none while one is waiting.
- A key is off just from `turn_off` until `turn_on`, and a place with no key never is. While it's
  off, it isn't pressed, repeated or held back, and no time counts toward its press. Neither call
  changes which keys are down or stuck, or another key's debounce time, and neither changes anything
  if the key is that way already.
- A key becomes stuck in just the scan that "Stuck keys" describes, and never without a stuck time.
  If it was down, its release is queued. Once `is_stuck` is true of it, it gives no event, and it
  stays stuck just until it has read open for the debounce time.
- Each key's presses and releases alternate, starting with a press, and only a key that's down
  repeats. `release_all` queues a release for just the keys that are down, and stops every debounce
  timer toward a press or a release. It leaves stuck keys, and a doze, as they are.
- The scanner only sleeps when no key is down or stuck and no press or release is waiting, and after
  it has driven every row that has a key, then armed every such column, and then read that none of
  them is active.
- It only dozes with both a stuck time and a sleep time, while no key is down, and the keys that
  read closed are just the stuck ones. It isn't dozing after a scan that changes any row's reading.
- `wait` doesn't pause or sleep if a press or a release is waiting. Otherwise, unless the scanner is
  idle, it asks to pause until `scan_every` after the last scan began, or while it dozes,
  `doze_every` if that's longer. `poll` always waits before it scans, and `scan` never pauses or
  sleeps.
- No index, shift or sum in the scanner goes out of range. Finding ghosts, debouncing, timing stuck
  keys and taking an event don't allocate.

These hold if no switch moves during the call, and the pins behave as a grid with no diodes does
(src/wiring.stet defines that, and the simulated grid's reads are proved to match it):
- After a `scan` that reads the grid, a switch that's really open isn't certain. One that's really
  closed is, unless the other switches that read closed could make it read so.
- A `poll` that scans only presses or repeats a key that's really held, and only releases one that
  really isn't, or that has become stuck.

Each proof is about one call, and the state that it leaves for the next. So a key only arrives if
you keep calling, the clock moves on, and the grid's waits return. The proofs about the order of
calls to `Grid` assume that your provider doesn't call the port itself.

## What's only tested
- That ghosts are held back while contacts move or bounce in the middle of a scan, apart from the
  case above, and that a whole stroke is one press and one release. Random typing on random grids,
  at the default scan rate and debounce time, is compared with what the fingers did.
- That repeats do come, for which key, and when, including after a key is turned off and on.
- That a press which `turn_off` drops doesn't count for the stuck time.
- That the scanner does become idle, and when.
- That it does doze, and when, how many reads a look takes, and that a bounce which only one read
  sees ends a doze. Stuck keys, dozing and keys that are off are compared with a plain model.
- That a stroke of the length given above arrives while it dozes.
- That a key wakes the scanner, at whichever microsecond of going to sleep it's pressed.
- What `is_held_back` says of a key that's on.
- The map's parser, and the simulated grid's script, bounce, clock and interrupt. The simulation
  checks its arguments at run time.

None of it has been run on real hardware.

## Speed
While every key is up, a scan is one read of the pins. Otherwise it's one for each row, and loops
are only looked for when a reading changes. Apart from the pins, a scan of an 8 by 16 grid takes
about 20 ns on a desktop processor, and one that finds a loop through all of a 64 by 64 grid takes
about 10 µs. A stuck time about doubles the work while keys are held, and a look that finds no
change is one read for each row with a stuck key, and one for the rest. To time it, run
`stet build bench/main.stet -o tmp/bench && tmp/bench`.
