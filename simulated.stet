// A grid with no diodes, whose switches follow a script. It has its own clock, so a run is quick
// and always goes the same way.

pub module

import random
import ./keymatrix { Grid, Key, Layout }
import ./src/masks

// The shortest and longest times for which a bouncing contact stays open or closed.
const shortest_bounce = 20us
const longest_bounce = 400us

type Change { at: Duration, key: Key, is_closed: Bool }

pub type SimulatedGrid {
  layout: Layout,

  // How long each use of the pins takes, so that a switch can move between any two of them.
  call_time: Duration,
  rng: random.Rng,

  // The changes are in order of time, and the first `played` of them have happened.
  script: List<Change> = [],
  played: Size = 0,
  closed: List<u64>,
  driven: u64 = 0,
  pub readonly time: Duration = 0s,

  // How many times the columns have been read.
  pub readonly reads: Int = 0,
}

// Makes a grid whose switches are all open. The seed decides how they bounce.
pub fn SimulatedGrid.new(
  layout: Layout,
  seed: u64 = 0,
  call_time: Duration = 5us,
) -> SimulatedGrid {
  require call_time > 0s

  closed = List.filled(layout.switches.size, u64(0))
  SimulatedGrid { layout, call_time, rng: random.new(seed), closed }
}

// Scripts one stroke. The contact chatters for `bounce` after it closes, and again after it opens.
pub fn SimulatedGrid.hold(
  edit self,
  key: Key,
  from: Duration,
  until: Duration,
  bounce: Duration = 0s,
) {
  require @layout.has(key), bounce >= 0s, from + bounce <= until

  @chatter(key, true, from, bounce)
  @chatter(key, false, until, bounce)
}

// Scripts one clean change of a contact. A time that has passed means at once.
pub fn SimulatedGrid.set_contact(edit self, key: Key, is_closed: Bool, at: Duration) {
  require @layout.has(key)

  place = @played + @script[@played..].partition_point(change => change.at <= at)
  @script.insert(place, Change { at, key, is_closed })
}

fn SimulatedGrid.chatter(edit self, key: Key, ends_closed: Bool, from: Duration, bounce: Duration) {
  var at = from, is_closed = ends_closed
  while at < from + bounce {
    @set_contact(key, is_closed, at)
    is_closed = not is_closed
    at += shortest_bounce + @rng.below((longest_bounce - shortest_bounce).micros()) * 1us
  }

  @set_contact(key, ends_closed, from + bounce)
}

pub SimulatedGrid is Grid {
  fn drive(edit self, rows: u64) {
    @driven = rows
    @run_until(@time + @call_time)
  }

  fn read(edit self) -> u64 {
    columns = @active_columns()
    @reads += 1
    @run_until(@time + @call_time)
    columns
  }

  fn now(self) -> Duration { @time }

  fn pause_until(edit self, time: Duration) -> Grid.pause_until {
    @run_until(time)
    :done
  }
}

fn SimulatedGrid.run_until(edit self, time: Duration) {
  while @played < @script.size and @script[@played].at <= time { @play_next() }
  @time = max(@time, time)
}

fn SimulatedGrid.play_next(edit self) {
  change = @script[@played]
  @played += 1
  @time = max(@time, change.at)
  column = masks.only(change.key.column)
  edit row = @closed[change.key.row]
  row = if change.is_closed { row | column } else { row & ~column }
}

// With no diodes, current also runs backward through a switch, from a column into a floating row,
// and on to that row's other columns. That's where ghosts come from.
fn SimulatedGrid.active_columns(self) -> u64 {
  var active: u64 = 0
  loop {
    before = active
    for row, columns in @closed {
      if masks.has(@driven, row) or (columns & active) != 0 { active |= columns }
    }

    if active == before { return active }
  }
}
