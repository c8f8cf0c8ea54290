// Helpers that run a scanner on a simulated grid.
import ../keymatrix { Event, Grid, Key, Layout, Line, Scanner, Timing }
import ../simulated { SimulatedGrid }

pub fn key(row: Line, column: Line) -> Key { Key { row, column } }

pub data Heard { at: Duration, event: Event }

pub data Keyboard { grid: SimulatedGrid, scanner: Scanner }

pub fn Keyboard.new(drawing: Str, timing: Timing = Timing {}, seed: u64 = 0) -> Keyboard {
  layout = Layout.parse(drawing)
  Keyboard { grid: SimulatedGrid.new(layout, seed), scanner: Scanner.new(layout, timing) }
}

// A full 8 by 16 grid.
pub fn Keyboard.full(timing: Timing) -> Keyboard {
  Keyboard.new("xxxxxxxxxxxxxxxx\n".repeat(8), timing)
}

// A full grid on which (0, 0) closes at 10ms, and stays closed.
pub fn Keyboard.jammed(timing: Timing = Timing { stuck_after: 2s }) -> Keyboard {
  var board = Keyboard.full(timing)
  board.grid.set_contact(key(0, 0), true, 10ms)
  board
}

pub fn Keyboard.listen_until(edit self, end: Duration) -> List<Heard> {
  var heard = List<Heard>()
  @grid.set_alarm(end)
  with Grid = edit @grid {
    while Grid.now() < end {
      if @scanner.poll() is some(event) { heard.push(Heard { at: Grid.now(), event }) }
    }

    while @scanner.next_event() is some(event) { heard.push(Heard { at: Grid.now(), event }) }
  }

  heard
}

// The events, each with the millisecond in which it came.
pub fn Keyboard.timeline_until(edit self, end: Duration) -> List<(Int, Event)> {
  @listen_until(end).map(heard => (heard.at.ms(), heard.event))
}

// The presses and releases, each with the millisecond in which it came.
pub fn Keyboard.strokes_until(edit self, end: Duration) -> List<(Int, Event)> {
  strokes = @listen_until(end).filter(heard => heard.event is not :repeat(_))
  strokes.map(heard => (heard.at.ms(), heard.event))
}

// Scans until just before `at`, and then once more, and leaves that last scan's events waiting.
pub fn Keyboard.leave_waiting(edit self, at: Duration) {
  _ = @listen_until(at - 1ms)
  with Grid = edit @grid {
    @scanner.wait()
    @scanner.scan()
  }
}

pub fn Keyboard.events_until(edit self, end: Duration) -> List<Event> {
  @listen_until(end).map(heard => heard.event)
}
