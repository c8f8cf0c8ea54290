// Helpers that run a scanner on a simulated grid.
import ../keymatrix { Event, Grid, Key, Layout, Line, Scanner, Timing }
import ../simulated { SimulatedGrid }

pub fn key(row: Line, column: Line) -> Key { Key { row, column } }

pub data Heard { at: Duration, event: Event }

pub data Keyboard { grid: SimulatedGrid, scanner: Scanner }

pub fn Keyboard.new(drawing: Str, timing: Timing = Timing {}, seed: u64 = 0) -> Keyboard {
  layout = Layout.parse(drawing)
  Keyboard { grid: SimulatedGrid.new(layout, seed), scanner: Scanner.new(layout, timing) }
}

pub fn Keyboard.listen_until(edit self, end: Duration) -> List<Heard> {
  var heard = List<Heard>()
  @grid.set_alarm(end)
  with Grid = edit @grid {
    while Grid.now() < end {
      if @scanner.poll() is some(event) { heard.push(Heard { at: Grid.now(), event }) }
    }

    while @scanner.next_event() is some(event) { heard.push(Heard { at: Grid.now(), event }) }
  }

  heard
}

pub fn Keyboard.events_until(edit self, end: Duration) -> List<Event> {
  @listen_until(end).map(heard => heard.event)
}
