# keymatrix
This package scans a keyboard whose switches are wired in rows and columns, with no diodes, and
gives you its presses, repeats and releases. On such a grid, three held keys can make a fourth look
pressed, which is called a *ghost*. Given a map of where the switches are, the scanner holds back
any key that could be one. It also waits out contact bounce, and sleeps until an interrupt when the
keys are idle.

A key is *certain* if it read closed in the latest scan, and that scan shows no way for current to
get around it through other switches, however long the way is. If there is a way, those switches and
the key make a *loop*. It's proved that a key is only pressed or repeated while it's certain. What
happens while contacts move in the middle of a scan is only tested, and nothing has been run on real
hardware. [What's proved](#whats-proved) and [What's only tested](#whats-only-tested) say more.

## A first program
Add the package to your project with `stet add PATH/TO/THIS/FOLDER local/keymatrix`. It needs no
grants. This program holds three corners of a simulated 2 by 2 grid, so that the fourth is a ghost.
Keys are written (row, column). Save it as src/main.stet, and run `stet run src/main.stet`.

```stet
import local/keymatrix { Grid, Key, Layout, Scanner }
import local/keymatrix/simulated { SimulatedGrid }

fn print(what: Str, key: Key) {
  Console.print("{Grid.now().ms()} ms: {what} ({key.row},{key.column})")
}

fn main() {
  layout = Layout.parse("""
    x x
    x x
    """)

  (third, ghost) = (Key { row: 1, column: 0 }, Key { row: 1, column: 1 })
  var grid = SimulatedGrid.new(layout)
  grid.hold(Key { row: 0, column: 0 }, from: 10ms, until: 300ms, bounce: 3ms)
  grid.hold(Key { row: 0, column: 1 }, from: 50ms, until: 200ms)
  grid.hold(third, from: 100ms, until: 250ms)
  grid.set_alarm(1s)  // This wakes the scanner, so that the program can end.

  var scanner = Scanner.new(layout), shown = Set<Key>()
  with Grid = edit grid {
    while Grid.now() < 1s {
      match scanner.poll() {
        some(:press(key)) => print("press", key)
        some(:repeat(key)) => print("repeat", key)
        some(:release(key)) => print("release", key)
        none => {}
      }

      for key in [third, ghost] {
        if scanner.is_held_back(key) and not shown.has(key) {
          print("holding back", key)
          shown.add(key)
        }
      }
    }
  }
}
```

It prints:

```text
16 ms: press (0,0)
56 ms: press (0,1)
100 ms: holding back (1,0)
100 ms: holding back (1,1)
206 ms: release (0,1)
206 ms: press (1,0)
256 ms: release (1,0)
306 ms: release (0,0)
```

From 100 ms, all four keys read closed, and there's no telling whether (1,0) or (1,1) is the real
one, so both are held back. Once (0,1) is let go, (1,0) is certain and is pressed. The ghost, (1,1),
never is.

For real pins, provide the `Grid` port in keymatrix.stet in place of the simulation. In this folder,
`stet run demo/main.stet` also shows a sleep and a repeat.

## What a grid with no diodes can't tell
- Every switch on a loop reads closed, whichever of them is open. So the real key that completes a
  loop is held back along with its ghost, and is lost if it's let go first. Otherwise it may arrive
  after keys that you struck later.
- For the same reason, a key that's let go inside a loop is only released when the loop opens. It
  doesn't repeat meanwhile.
- Rows are read one at a time. So a scan takes a ghost for a real key if two switches of another row
  are open when their row is read, and closed when the ghost's is. One such scan can press a key
  that you've just let go, or repeat it once more. To press a key that you never touched, it has to
  happen in every scan for the debounce time. That's only two scans if they're far apart, so keep
  `scan_every` well below `debounce`, and don't stall between calls.

## Maps
A map has a line for each row, with `x` for a switch and `.` for none. It can be up to 64 by 64,
since a row is one word.

**The promise of no phantom presses needs a map with every real switch, and sound wiring.** A switch
that's marked `.` still conducts, and the scanner can't allow for it. Say that the map's rows are
`x x` and `x .`, and the board really has all four switches. Then holding (0,0), (1,0) and (1,1)
presses (0,1), since the pins read just as they would for a real (0,1). Faulty wiring makes phantoms
too. A shorted column, for one, presses all its keys.

So to disable a key, keep it in the map, and [turn it off](#turning-a-key-off).

## Calls
| Call | What it does |
|-|-|
| `Layout.parse(drawing)` | Reads a map. |
| `Layout.from_masks(rows)` | Makes a map from a bitmask for each row. |
| `Scanner.new(layout, timing)` | Makes a scanner. The timing is optional. |
| `poll()` | Returns the next event. If none is ready, it waits or sleeps, and scans once. It fails with `NoAnswer` if the wait is canceled. |
| `wait()`, `scan()`, `next_event()` | Do the parts of `poll`, for a program that keeps its own schedule. |
| `release_all()` | Queues a release for each key that's down. Call it before you stop, and drain `next_event()`. If you scan again, a key that's still held is pressed anew, unless it's stuck or off. |
| `is_down(key)`, `is_held_back(key)`, `is_stuck(key)` | Say what the scanner knows of a key. At most one is true. |
| `turn_off(key)`, `turn_on(key)` | Turn one key off, or on again, at any moment. Every key starts on. |
| `is_off(key)` | Says whether a key is off. A place with no key never is. |
| `is_idle()`, `is_dozing()` | Say whether the next wait will sleep until an interrupt, or the scans have slowed down for [stuck keys](#stuck-keys). |

| `Timing` field | Default | What it sets |
|-|-|-|
| `scan_every` | 1 ms | It's the time from the start of one scan to the start of the next. |
| `debounce` | 5 ms | A key has to read the same for this long to be pressed or released. Make it longer than your switches bounce. |
| `repeat` | `Repeat { delay: 500ms, interval: 33ms }` | A held key repeats after the delay, and then once each interval. With `none`, no key repeats. |
| `sleep_after` | 100 ms | The scanner sleeps once every switch has read open for this long. With `none`, it neither sleeps nor dozes. |
| `stuck_after` | `none` | It's the *stuck time*, and has to be more than zero. With `none`, no key is ever stuck. |
| `doze_every` | 25 ms | It's the time between looks in a doze, and has to be more than zero. If `scan_every` is longer, that's used. |

## Polling once a frame
**The grid isn't read while presses or releases are waiting,** and `poll` returns just one. If you
take one event a frame, a chord of six keys takes six frames to hand over, and a whole stroke can
come and go unseen meanwhile. So take them all in each frame:

```stet
fn events_of_frame(edit scanner: Scanner) -> List<Event> {
  var events = List<Event>()
  if scanner.poll() is some(event) { events.push(event) }
  while scanner.next_event() is some(event) { events.push(event) }
  events
}
```

`poll` still waits for the next scan or look, and sleeps when the keys are idle. If a frame mustn't
wait, write `scanner.scan()` in place of the line with `poll`. Either way, the grid is only read
once a frame. So a stroke has to span at least two frames' scans, and the warning above about
[scans that are far apart](#what-a-grid-with-no-diodes-cant-tell) applies.

## Stuck keys
A jammed key, or a book on the keyboard, would type for ever and keep the scanner awake. With
`Timing { stuck_after: 2s }`, a key that's down, held back or off becomes *stuck* once it has read
closed for 2 s, and no key has been pressed for 2 s. So Shift stays down while you type, but a key
that you really do hold alone for that long is given up on too. A flaky jam, which now and then
opens for the debounce time, is pressed anew each time. That can keep it and other keys from being
stuck.

If the key was down, you get its release, and `is_stuck` turns true as you take that. It gives no
other event until it has read open for the debounce time, and its next stroke is an ordinary one. It
still conducts, so it can still make ghosts of other keys, which are held back as usual. On a full
grid, two stuck keys in one row hold back every other key in their columns.

Once no key is down, and just the stuck keys have read closed for `sleep_after`, the scanner
*dozes*. It looks at the grid once each `doze_every`, and any change that it finds brings back the
full rate. On an 8 by 16 grid, one jammed key then costs about 305,000 reads an hour, in place of
28.8 million. No row is driven between looks, so the jam draws no current then: each scan that
leaves the scanner dozing ends with `Grid.drive(0)`. If you keep your own schedule, `wait` pauses
until the next look, and `scan` takes it.

**A short stroke can be missed while it dozes.** How short depends on your pins and your timer. A
*step* is `scan_every` or the longest time that a scan takes, whichever is longer, plus the most
that a pause runs late. A clean stroke that nothing else could explain is sure to arrive if it lasts
`doze_every` (or one step, if that's longer), plus `debounce`, plus three steps. Letting a stuck key
go for that long is sure to free it, unless a loop of other switches keeps it reading closed.

| Default timing, on a full 8 by 16 grid | Step | Sure to arrive |
|-|-|-|
| Fast pins and an exact timer | 1 ms | 33 ms |
| Pins that take 200 µs for each drive and each read | 3.6 ms | 40.8 ms |
| A timer that ends each pause on a 4 ms tick | 5 ms | 45 ms |
| The same, with a 10 ms tick | 11 ms | 63 ms |

The longest scan is a drive and a read for each row with keys, and one more of each. If your own
work between calls delays a scan, count that as a pause running late.

## Turning a key off
After `turn_off(key)`, as for a game mode, the key is never pressed, repeated or held back, even if
its press was waiting to be taken. Striking it doesn't take the repeats from another key, or count
as a press for the stuck time.

- **A key that's down stays down.** It stops repeating, and you get its release when it's let go or
  becomes stuck, so keep handling releases for keys that are off.
- It still conducts. So it can complete a loop, which holds back the other keys on it and pauses
  their repeats. It also wakes the scanner, and while it's held, the scanner can't sleep. With a
  stuck time it becomes stuck, and the scanner dozes.

After `turn_on(key)`, the usual rules apply from the next scan. A key that's held is debounced from
then and pressed, unless it's still down or is stuck. Strokes that ended while it was off are never
reported. Neither call changes anything if the key is that way already, or the place has no key.

## What's proved
It's proved that the scanner finds all the certain keys, and no others. src/detours.stet has the
exact definition of *certain*.

These hold whatever the pins and the clock return:
- **Ghosts.** A key is only pressed or repeated while it's certain.
- **Presses.** A scan queues a key's press when the key has been on and certain in every scan for
  the debounce time, and no sooner. A stuck key gets none.
- **Releases.** If a key is down, a scan queues its release when it has read open in every scan for
  the debounce time, or becomes stuck. The only other way to a release is `release_all`.
- **Order.** Each key's presses and releases alternate, starting with a press. Only a key that's
  down repeats.
- **Waiting events.** `poll` returns a waiting press or release at once, and none is lost, except
  that `release_all` drops the waiting presses, and `turn_off` drops its own key's.
- **`release_all`** queues a release for each key that's down, and for no other. Debouncing starts
  again. Stuck keys stay stuck, each key's time toward being stuck or freed runs on, and so does a
  doze.
- **Keys that are off.** A key is off from `turn_off` until `turn_on`, and at no other time. While
  it's off, it isn't pressed, repeated or held back, and no time counts toward its press. Neither
  call changes which keys are down or stuck. Nor does it restart another key's debounce time, or any
  key's time toward being stuck, freed or released. Making a call twice, or for a place with no key,
  changes nothing.
- **Stuck keys.** A key becomes stuck exactly when "Stuck keys" says, and never without a stuck
  time. Once `is_stuck` is true of it, it gives no event. It's freed when it has read open for the
  debounce time, and no sooner.
- **Sleeping.** The scanner only sleeps when no key is down or stuck, and no press or release is
  waiting. First it drives the rows, then arms the columns, and then checks that none is active.
- **Dozing.** It only dozes if you've set both a stuck time and a sleep time, no key is down, and
  the stuck keys read closed with no others. A scan that changes any row's reading ends the doze.
  Each scan that leaves it dozing, including the first, ends with no row driven. In a doze, `wait`
  drives none, and no call that changes the scanner leaves one driven.
- **Pace.** `poll` always waits before it scans, and `scan` never pauses or sleeps. `wait` returns
  at once if a press or a release is waiting. Otherwise, unless the scanner is idle, it pauses until
  `scan_every` after the last scan began. In a doze, it uses `doze_every` if that's longer.
- **Readings.** A row's reading is what the pins gave while that row alone was driven. It can also
  be empty because several rows were driven together and gave nothing. Rows with no keys are never
  driven, and columns with none are ignored.
- **Safety.** No index, shift or sum in the scanner goes out of range. Finding ghosts, debouncing,
  timing stuck keys and taking an event don't allocate.

These hold if the map has every real switch, no switch moves during the call, and the pins behave as
a grid with no diodes does (src/wiring.stet defines that, and the simulated grid's reads are proved
to match it):
- After a scan, a switch that's really open isn't certain. One that's really closed is, unless the
  other switches that read closed could explain it. Those include keys that are stuck or off.
- A `poll` that scans only presses or repeats a key that's really held. It only releases one that
  really isn't held, or that has become stuck.

**These rules say what a scan does, and not that the next scan comes.** You have to keep calling,
the clock has to move on, and the grid's waits have to return. Even then, it's only tested that
`poll` goes on scanning while a key repeats. So it's proved that no press gets two releases, but
not that each gets one. The rules about the pins also assume that your provider doesn't call `Grid`
itself.

## What's only tested
The tests check these things, which no proof covers:
- Ghosts are held back while contacts move or bounce in the middle of a scan, apart from
  [the case above](#what-a-grid-with-no-diodes-cant-tell), and a whole stroke is one press and one
  release. Random typing on random grids, at the default scan rate and debounce time, is compared
  with what the fingers did.
- Repeats come for the right key at the right times, including after a key is turned off and on.
- A press that `turn_off` drops doesn't count for the stuck time.
- The scanner becomes idle when it should.
- It dozes when it should, a look takes the reads that "Speed" gives, and a bounce that only one
  read sees ends a doze. Stuck keys, dozing and keys that are off are compared with a plain model.
- A stroke of the length in "Stuck keys" arrives while it dozes, and letting go for that long frees
  a stuck key. Both are tried with random timings, slow pins and late timers.
- A key wakes the scanner, at whichever microsecond of going to sleep it's pressed.
- A caller who takes all the waiting events in each frame gets a stroke that follows a chord.
- `is_held_back` gives the right answer for a key that's on.
- The map's parser works, and so do the simulated grid's script, bounce, clock and interrupt. The
  simulation checks its arguments at run time.

None of it has been run on real hardware. To check it all, run `stet prove` and `stet test` in this
folder.

## Speed
While every key is up, a scan is one read of the pins. Otherwise it's one for each row, and loops
are only looked for when a reading changes. Apart from the pins, a scan of an 8 by 16 grid takes
about 20 ns on a desktop processor, and one that finds a loop through all of a 64 by 64 grid takes
about 10 µs. A stuck time about doubles the work while keys are held, and a look that finds no
change is one read for each row with a stuck key, and one for the rest. To time it, run
`stet build bench/main.stet -o tmp/bench && tmp/bench`.
