// The stroke that README.md promises in a doze, on boards with slow pins or a late timer.
import ../keymatrix { Event, Grid, Layout, Scanner, Timing }
import ../simulated { SimulatedGrid }
import ./runs { Keyboard, key }

const jam = key(0, 0)
const letter = key(7, 3)
const with_stuck_time = Timing { stuck_after: 2s }

// How long README.md says that a stroke has to last.
fn promised(timing: Timing) -> Duration {
  timing.doze_every + timing.debounce + timing.scan_every * 3
}

// Ends each pause of the grid around it at the next multiple of `tick`.
type Lag { tick: Duration = 1us }

Lag is Grid {
  fn pause_until(self, time: Duration) -> Grid.pause_until {
    Grid.pause_until(time.micros().round_up(@tick.micros()) * 1us)
  }

  forward drive, read, now, arm, wait_for_interrupt, disarm
}

type SlowBoard { grid: SimulatedGrid, lag: Lag, scanner: Scanner }

fn SlowBoard.events_until(edit self, end: Duration) -> List<Event> {
  var events = List<Event>()
  @grid.set_alarm(end)
  with Grid = edit @grid {
    with Grid = edit @lag {
      while Grid.now() < end {
        if @scanner.poll() is some(event) { events.push(event) }
      }
    }
  }

  events
}

// A full 8 by 16 grid that's dozing on the jam, a little before 3s.
fn SlowBoard.jammed(call_time: Duration, tick: Duration) -> SlowBoard {
  layout = Layout.from_masks(List.filled(8, u64(0xffff)))
  var board = SlowBoard {
    grid: SimulatedGrid.new(layout, call_time: call_time),
    lag: Lag { tick },
    scanner: Scanner.new(layout, with_stuck_time),
  }

  board.grid.set_contact(jam, true, 10ms)
  _ = board.events_until(2950ms)
  expect board.scanner.is_dozing()
  board
}

// The time of each drive and read, and the timer's tick.
const boards: List<(Duration, Duration)> = [(5us, 1us), (200us, 1us), (5us, 4ms), (5us, 10ms)]

test "a stroke of the promised length arrives with slow pins or a coarse timer" {
  (call_time, tick) = boards[each(0..boards.size)]
  length = promised(with_stuck_time)
  dozing = SlowBoard.jammed(call_time, tick)
  for start in 0..1000 {
    var board = copy dozing
    from = 3s + start * 100us
    board.grid.hold(letter, from, from + length)
    expect board.events_until(from + length + 40ms) == [:press(letter), :release(letter)]
  }
}

test "letting go for the promised time frees a stuck key with slow pins or a coarse timer" {
  (call_time, tick) = boards[each(0..boards.size)]
  length = promised(with_stuck_time)
  dozing = SlowBoard.jammed(call_time, tick)
  for start in 0..1000 {
    var board = copy dozing
    from = 3s + start * 100us
    board.grid.set_contact(jam, false, from)
    board.grid.set_contact(jam, true, from + length)
    expect board.events_until(from + length + 40ms) == [:press(jam)]
  }
}
