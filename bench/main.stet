// Times the scanner's own work, on pins that cost next to nothing.
import keymatrix { Grid, Interval, Layout, Scanner, Timing }

// Shows each of its frames in turn, for `scans_per_frame` scans. A frame is each row's reading.
type Playback {
  frames: List<List<u64>>,
  scans_per_frame: Int,
  frame: Size = 0,
  scans_left: Int = 0,
  driven: u64 = 0,
  time: Duration = 0s,
}

Playback is Grid {
  fn drive(edit self, rows: u64) { @driven = rows }

  fn read(self) -> u64 {
    readings = @frames[@frame]
    if @driven.is_power_of_two() { return readings[@driven.trailing_zeros()] }
    var columns: u64 = 0
    for reading in readings { columns |= reading }
    columns
  }

  fn now(self) -> Duration { @time }

  fn pause_until(edit self, time: Duration) -> Grid.pause_until {
    @time = max(@time, time)
    if @scans_left == 0 {
      (@frame, @scans_left) = ((@frame + 1) % @frames.size, @scans_per_frame)
    }

    @scans_left -= 1
    :done
  }

  fn arm(self, _columns: u64) {}
  fn wait_for_interrupt(self) -> Grid.wait_for_interrupt { :woken }
  fn disarm(self) {}
}

fn measure(
  name: Str,
  switches: [u64],
  frames: List<List<u64>>,
  scans_per_frame: Int,
  scans: Int,
  stuck_after: Interval? = none,
) {
  timing = Timing { sleep_after: none, stuck_after }
  var scanner = Scanner.new(Layout.from_masks(switches), timing), events = 0
  start = Clock.monotonic()
  with Grid = Playback { frames, scans_per_frame } {
    while Grid.now() < scans * 1ms {
      if scanner.poll() is not none { events += 1 }
    }
  }

  nanoseconds = (Clock.monotonic() - start).micros() * 1000 / scans
  Console.print(
    "{name.pad_end(46)}{nanoseconds.with_commas().pad_start(8)} ns a scan, {events} events"
  )
}

fn main() {
  keyboard = List.filled(8, u64(0xffff))
  open = List.filled(8, u64(0))
  two_keys: List<u64> = [0, 0b100, 0, 0, 0b1000, 0, 0, 0]
  rectangle: List<u64> = [0, 0b1100, 0, 0, 0b1100, 0, 0, 0]
  measure("8 x 16, no keys", keyboard, [open], 1, 10_000_000)
  measure("8 x 16, two keys held", keyboard, [two_keys], 1, 10_000_000)
  measure("8 x 16, typing", keyboard, [open, two_keys, rectangle], 30, 10_000_000)
  measure(
    "8 x 16, a loop that changes on every scan",
    keyboard,
    [two_keys, rectangle],
    1,
    1_000_000,
  )
  measure(
    "8 x 16, typing, with a stuck time",
    keyboard,
    [open, two_keys, rectangle],
    30,
    10_000_000,
    2s,
  )

  // The longest loop zigzags through every row and column.
  none_closed = List.filled(64, u64(0))
  all_closed = List.filled(64, u64.max_value())
  zigzag = List.filled_by(64, row => u64(0b11).rotate_left(row))
  measure("64 x 64, no keys", all_closed, [none_closed], 1, 1_000_000)
  measure(
    "64 x 64, every key changes on every scan",
    all_closed,
    [none_closed, all_closed],
    1,
    20_000,
  )
  measure(
    "64 x 64, the longest loop, on every other scan",
    zigzag,
    [none_closed, all_closed],
    1,
    20_000,
  )
  measure(
    "64 x 64, every key is timed, half of the time",
    all_closed,
    [none_closed, all_closed],
    100,
    20_000,
    99ms,
  )
}
