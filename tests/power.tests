// A row that's driven draws current through its jammed switch, so a doze has to let it float.
import ../keymatrix { Grid, Key }
import ./runs { Keyboard, key, take_events, with_stuck_time }

// Watches how the grid around it is driven, and for how long the jammed key's row is.
type Meter { jam: Key, driven: u64 = 0, since: Duration = 0s, total: Duration = 0s }

fn Meter.time_driven(self, now: Duration) -> Duration {
  if ((@driven >> @jam.row) & 1) == 1 { @total + (now - @since) } else { @total }
}

Meter is Grid {
  fn drive(edit self, rows: u64) {
    now = Grid.now()
    (@driven, @since, @total) = (rows, now, @time_driven(now))
    Grid.drive(rows)
  }

  forward read, now, pause_until, arm, wait_for_interrupt, disarm
}

test "in a doze, no row is driven when a poll returns, and the jam's row hardly ever is" {
  jam = each(key(0, 0), key(7, 3))
  var board = Keyboard.full(with_stuck_time), meter = Meter { jam }
  board.grid.set_contact(jam, true, 10ms)
  expect board.strokes_until(2115ms) == [(16, :press(jam)), (2016, :release(jam))]
  with Grid = edit board.grid {
    while Grid.now() < 3s + 1m {
      with Grid = edit meter { expect board.scanner.poll() is none }
      expect board.scanner.is_dozing()
      expect meter.driven == 0
    }
  }

  expect 0s < meter.time_driven(board.grid.time) < 100ms
}

test "in a doze, no row is left driven for a caller that only scans and takes events" {
  jam = each(key(0, 0), key(7, 3))
  var board = Keyboard.full(with_stuck_time), meter = Meter { jam }
  board.grid.set_contact(jam, true, 10ms)
  with Grid = edit board.grid {
    for tick in 0..2200 {
      _ = Grid.pause_until(tick * 1ms)
      with Grid = edit meter { board.scanner.scan() }
      _ = take_events(edit board.scanner)
      expect board.scanner.is_dozing() == (tick >= 2116)
      if tick >= 2116 { expect meter.driven == 0 }
    }
  }
}
