import ./keymatrix { Timing }
import ./tests/runs { Keyboard, key }

fn grid_holding(drawing: Str, keys: [(Int, Int)]) -> SimulatedGrid {
  var grid = SimulatedGrid.new(Layout.parse(drawing))
  for (row, column) in keys { grid.hold(Key { row, column }, 0s, 1s) }
  grid
}

fn read_rows(rows: u64) -> u64 {
  Grid.drive(rows)
  Grid.read()
}

test "three corners of a rectangle make the fourth read closed" {
  with Grid = grid_holding("xxx \n xxx \n xxx", [(0, 0), (0, 1), (1, 0), (2, 2)]) {
    expect read_rows(0b001) == 0b011 and read_rows(0b010) == 0b011 and read_rows(0b100) == 0b100
    expect read_rows(0) == 0 and read_rows(0b111) == 0b111
    _ = Grid.pause_until(1s)
    expect read_rows(0b111) == 0
  }
}

test "current follows a chain of any length" {
  with Grid = grid_holding("..xx \n .xx. \n xx.. \n x...", [
    (3, 0),
    (2, 0),
    (2, 1),
    (1, 1),
    (1, 2),
    (0, 2),
    (0, 3),
  ]) {
    expect read_rows(0b1000) == 0b1111
  }
}

test "a contact chatters for its bounce time, and no longer" {
  var grid = SimulatedGrid.new(Layout.parse("x"), seed: each(u64(0), 1, 2))
  grid.hold(Key { row: 0, column: 0 }, 1ms, 10ms, bounce: 3ms)
  var changes = List<Duration>(), level: u64 = 0
  with Grid = edit grid {
    Grid.drive(1)
    while Grid.now() < 20ms {
      now = Grid.now()
      if replace(edit level, Grid.read()) != level { changes.push(now) }
      if 4ms <= now < 10ms { expect level == 1 }
    }
  }

  expect level == 0 and changes.size > 10
  expect changes.all(at => 1ms <= at <= 4ms or 10ms <= at <= 13ms)
}

test "a change that's scripted for the past happens at once, and time doesn't go back" {
  var grid = grid_holding("xx", [(0, 0)])
  with Grid = edit grid { _ = Grid.pause_until(2s) }
  grid.set_contact(Key { row: 0, column: 1 }, true, 1ms)
  with Grid = edit grid {
    _ = Grid.pause_until(0s)
    expect Grid.now() == 2s and read_rows(1) == 0b10
  }
}

test "only an edge on an armed column, from a driven row, ends a sleep" {
  var grid = grid_holding("xxx \n xxx", [(0, 0)])
  grid.hold(Key { row: 1, column: 1 }, 10ms, 11ms)
  grid.hold(Key { row: 0, column: 2 }, 20ms, 21ms)
  grid.hold(Key { row: 0, column: 1 }, 30ms, 31ms)
  with Grid = edit grid {
    Grid.drive(0b01)
    Grid.arm(0b011)
    expect Grid.wait_for_interrupt() == :woken and Grid.now() == 30ms
    Grid.arm(0b011)
    expect Grid.wait_for_interrupt() != :woken
  }
}

test "an edge that comes before the sleep is latched, and an alarm ends one sleep" {
  var grid = grid_holding("x", [])
  grid.hold(Key { row: 0, column: 0 }, 1ms, 2ms)
  grid.set_alarm(1s)
  with Grid = edit grid {
    Grid.drive(1)
    Grid.arm(1)
    _ = Grid.pause_until(5ms)
    expect Grid.wait_for_interrupt() == :woken and Grid.now() == 5ms
    Grid.arm(1)
    expect Grid.wait_for_interrupt() == :woken and Grid.now() == 1s
    expect Grid.wait_for_interrupt() != :woken
  }

  expect grid.time_asleep == 995ms - 5us
}

test "a key that's closed now shows in the very next read, and makes no edge after that" {
  var grid = grid_holding("x", [])
  with Grid = edit grid { Grid.drive(1) }
  grid.set_contact(Key { row: 0, column: 0 }, true, grid.time)
  with Grid = copy grid { expect Grid.read() == 1 }
  with Grid = edit grid {
    Grid.arm(1)
    expect Grid.wait_for_interrupt() == :timed_out  // Nothing would ever end this sleep.
  }
}

// Times are in microseconds, so that many of them tie or have passed.
type Step = set(u8, Bool) | pause_until(u8) | read

test "a read shows the latest change that's due, in whatever order they were scripted" (
  steps: List<Step>,
) {
  var grid = SimulatedGrid.new(Layout.parse("x"), call_time: 1us)
  var changes = List<(Duration, Bool)>()
  with Grid = edit grid { Grid.drive(1) }
  for step in steps {
    match step {
      :set(micros, is_closed) => {
        at = Int(micros) % 16 * 1us
        changes.push((max(at, grid.time), is_closed))
        grid.set_contact(Key { row: 0, column: 0 }, is_closed, at)
      }
      :pause_until(micros) => with Grid = edit grid { _ = Grid.pause_until(Int(micros) % 16 * 1us) }
      :read => {
        due = changes.filter(((at, _)) => at <= grid.time).sorted_by(((at, _)) => at)
        with Grid = edit grid { expect (Grid.read() == 1) == (due.last() is some((_, true))) }
      }
    }
  }
}

test "of two strokes that overlap, the first one's end opens the key, unless chatter follows it" {
  (bounce, earliest, latest) = each((0ms, 56, 56), (3ms, 205, 210))
  var board = Keyboard.full(Timing {})
  board.grid.hold(key(0, 0), 10ms, 50ms)
  board.grid.hold(key(0, 0), 48ms, 200ms, bounce)
  heard = board.timeline_until(1s)
  expect heard.map(((_, event)) => event) == [:press(key(0, 0)), :release(key(0, 0))]
  expect heard[0].0 == 16 and earliest <= heard[1].0 <= latest
}

// These are few enough that strokes often overlap, and changes often tie.
type Milliseconds = Int where 0 <= it <= 8
type Stroke { from: Milliseconds, bounce: Milliseconds, steady: Milliseconds }

test "however strokes overlap, a contact follows its most recent change, chatter included" (
  strokes: [Stroke; 3],
  seed: u64,
) {
  var grid = SimulatedGrid.new(Layout.parse("x"), seed)

  // When each spell of chatter begins and ends, and whether its last change closes the contact.
  var spells = List<(Duration, Duration, Bool)>()
  for stroke in strokes {
    (from, bounce) = (stroke.from * 1ms, stroke.bounce * 1ms)
    until = from + bounce + stroke.steady * 1ms
    grid.hold(Key { row: 0, column: 0 }, from, until, bounce)
    spells += [(from, from + bounce, true), (until, until + bounce, false)]
  }

  spells.sort_by(((_, end, _)) => end)
  with Grid = edit grid {
    for tick in 0..=32 {
      now = tick * 1ms + 500us
      if spells.any(((start, end, _)) => start < now < end) { continue }
      _ = Grid.pause_until(now)
      latest = spells.last_where(((_, end, _)) => end < now)
      expect (read_rows(1) == 1) == (latest is some((_, _, true)))
    }
  }
}

test "an hour's typing can be scripted one key at a time" {
  var grid = SimulatedGrid.new(Layout.from_masks(List.filled(8, u64(0xff))))
  for number in 0..64 {
    for turn in 0..400 {
      from = (turn * 64 + number) * 150ms
      grid.hold(Key { row: number / 8, column: number % 8 }, from, from + 80ms, bounce: 3ms)
    }
  }

  // The last key of the last turn.
  with Grid = edit grid {
    _ = Grid.pause_until(25_599 * 150ms + 40ms)
    expect read_rows(0x80) == 0x80 and read_rows(0x7f) == 0
  }
}

test "a long script takes little work, in whatever order it's written" {
  // Each stride visits every place once: forward, backward and scattered.
  size = 400_000
  stride = each(1, size - 1, 247_213)
  var grid = SimulatedGrid.new(Layout.parse("x"))
  for number in 0..size {
    place = number * stride % size
    grid.set_contact(Key { row: 0, column: 0 }, place % 2 == 0, (1 + place) * 1ms)
  }

  with Grid = edit grid {
    for place in 0..size by 9999 {
      _ = Grid.pause_until((1 + place) * 1ms)
      expect (read_rows(1) == 1) == (place % 2 == 0)
    }
  }
}
