// Helpers that run a scanner on a simulated grid.
import ../keymatrix { Event, Grid, Key, Layout, Line, Scanner, Timing }
import ../simulated { SimulatedGrid }

pub fn key(row: Line, column: Line) -> Key { Key { row, column } }

// The key that `Keyboard.jammed` holds closed.
pub const jam = key(0, 0)
pub const with_stuck_time = Timing { stuck_after: 2s }

pub data Heard { at: Duration, event: Event }

// Takes all the events that are waiting, without touching the grid.
pub fn take_events(edit scanner: Scanner) -> List<Event> {
  var events = List<Event>()
  while scanner.next_event() is some(event) { events.push(event) }
  events
}

// Polls whichever grid the caller provides until `end`, and leaves no event waiting.
pub fn poll_until(edit scanner: Scanner, end: Duration) -> List<Heard> {
  var heard = List<Heard>()
  while Grid.now() < end {
    if scanner.poll() is some(event) { heard.push(Heard { at: Grid.now(), event }) }
  }

  heard + take_events(edit scanner).map(event => Heard { at: Grid.now(), event })
}

// The events, each with the millisecond in which it came.
fn timeline(heard: [Heard]) -> List<(Int, Event)> { heard.map(one => (one.at.ms(), one.event)) }

// The same, without the repeats.
pub fn strokes(heard: [Heard]) -> List<(Int, Event)> {
  timeline(heard.filter(one => one.event is not :repeat(_)))
}

// A timeline of repeats at the default rate.
pub fn repeats(held: Key, from: Int, count: Size) -> List<(Int, Event)> {
  List.filled_by(count, done => (from + 33 * done, Event.repeat(held)))
}

pub data Keyboard { grid: SimulatedGrid, scanner: Scanner }

// How long each use of the pins takes, unless a test slows them down.
const fast_pins = 5us

pub fn Keyboard.new(
  drawing: Str,
  timing: Timing = Timing {},
  seed: u64 = 0,
  call_time: Duration = fast_pins,
) -> Keyboard {
  layout = Layout.parse(drawing)
  Keyboard {
    grid: SimulatedGrid.new(layout, seed, call_time),
    scanner: Scanner.new(layout, timing),
  }
}

// A full 8 by 16 grid.
pub fn Keyboard.full(timing: Timing, call_time: Duration = fast_pins) -> Keyboard {
  Keyboard.new("xxxxxxxxxxxxxxxx\n".repeat(8), timing, call_time: call_time)
}

// A full grid on which the jam closes at 10ms, and stays closed.
pub fn Keyboard.jammed(
  timing: Timing = with_stuck_time,
  call_time: Duration = fast_pins,
) -> Keyboard {
  var board = Keyboard.full(timing, call_time)
  board.grid.set_contact(jam, true, 10ms)
  board
}

pub fn Keyboard.listen_until(edit self, end: Duration) -> List<Heard> {
  @grid.set_alarm(end)
  with Grid = edit @grid { poll_until(edit @scanner, end) }
}

pub fn Keyboard.events_until(edit self, end: Duration) -> List<Event> {
  @listen_until(end).map(heard => heard.event)
}

pub fn Keyboard.timeline_until(edit self, end: Duration) -> List<(Int, Event)> {
  timeline(@listen_until(end))
}

pub fn Keyboard.strokes_until(edit self, end: Duration) -> List<(Int, Event)> {
  strokes(@listen_until(end))
}

// Waits and scans once, and leaves that scan's events waiting.
pub fn Keyboard.wait_and_scan(edit self) {
  with Grid = edit @grid {
    @scanner.wait()
    @scanner.scan()
  }
}

// Scans until just before `at`, and then once more, and leaves that last scan's events waiting.
pub fn Keyboard.leave_waiting(edit self, at: Duration) {
  _ = @listen_until(at - 1ms)
  @wait_and_scan()
}
