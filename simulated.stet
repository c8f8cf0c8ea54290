// A grid with no diodes, whose switches follow a script. It has its own clock, so a run is quick
// and always goes the same way.

pub module

import random
import ./keymatrix { Grid, Key, Layout }
import ./src/masks
import ./src/wiring

// The shortest and longest times for which a bouncing contact stays open or closed.
const shortest_bounce = 20us
const longest_bounce = 400us

// Changes that have the same time happen in order of `number`, which is how they were scripted.
type Change { at: Duration, number: Int, key: Key, is_closed: Bool }

fn is_earlier(a: Change, b: Change) -> Bool { (a.at, a.number) < (b.at, b.number) }

pub type SimulatedGrid {
  layout: Layout,

  // How long each use of the pins takes, so that a switch can move between any two of them.
  call_time: Duration,
  rng: random.Rng,

  // The changes that are still to come, and how many there have been in all.
  script: Heap<Change> = Heap(),
  scripted: Int = 0,
  closed: List<u64>,
  driven: u64 = 0,

  // The interrupt is triggered by edges, so a column that's active when it's armed doesn't set it.
  armed: u64 = 0,
  is_latched: Bool = false,
  alarm: Duration? = none,
  pub readonly time: Duration = 0s,
  pub readonly time_asleep: Duration = 0s,

  // How many times the columns have been read.
  pub readonly reads: Int = 0,
}
  claim @closed.size == @layout.switches.size

// Makes a grid whose switches are all open. The seed decides how they bounce.
pub fn SimulatedGrid.new(
  layout: Layout,
  seed: u64 = 0,
  call_time: Duration = 5us,
) -> SimulatedGrid {
  require call_time > 0s

  closed = List.filled(layout.switches.size, u64(0))
  SimulatedGrid { layout, call_time, rng: random.new(seed), closed }
}

// Scripts one stroke. The contact chatters from `from`, and closes a last time at `from + bounce`.
// It chatters again from `until`, and opens a last time at `until + bounce`. A contact follows its
// most recent change, chatter included, even if two strokes of its key overlap.
pub fn SimulatedGrid.hold(
  edit self,
  key: Key,
  from: Duration,
  until: Duration,
  bounce: Duration = 0s,
) {
  require @layout.has(key), bounce >= 0s, from + bounce <= until

  @chatter(key, true, from, bounce)
  @chatter(key, false, until, bounce)
}

// Scripts one clean change of a contact. A time that has passed means at once.
pub fn SimulatedGrid.set_contact(edit self, key: Key, is_closed: Bool, at: Duration) {
  require @layout.has(key)

  @script.push(Change { at, number: @scripted, key, is_closed }, is_earlier)
  @scripted += 1
  @run_until(@time)
}

// Sets the time of an interrupt from elsewhere, which ends one sleep. A sleep that neither this nor
// the script would ever end is canceled.
pub fn SimulatedGrid.set_alarm(edit self, at: Duration) { @alarm = at }

fn SimulatedGrid.chatter(edit self, key: Key, ends_closed: Bool, from: Duration, bounce: Duration) {
  var at = from, is_closed = ends_closed
  while at < from + bounce {
    @set_contact(key, is_closed, at)
    is_closed = not is_closed
    at += shortest_bounce + @rng.below((longest_bounce - shortest_bounce).micros()) * 1us
  }

  @set_contact(key, ends_closed, from + bounce)
}

pub SimulatedGrid is Grid {
  fn drive(edit self, rows: u64) {
    before = @active_interrupts()
    @driven = rows
    @latch_edges(before)
    @run_until(@time + @call_time)
  }

  fn read(edit self) -> u64 {
    // The tests run on the same wiring that the scanner's proofs assume.
    claim wiring.are_active(old @closed, old @driven, result)

    columns = @active_columns()
    @reads += 1
    @run_until(@time + @call_time)
    columns
  }

  fn now(self) -> Duration { @time }

  fn pause_until(edit self, time: Duration) -> Grid.pause_until {
    @run_until(time)
    :done
  }

  fn arm(edit self, columns: u64) {
    (@armed, @is_latched) = (columns, false)
    @run_until(@time + @call_time)
  }

  fn wait_for_interrupt(edit self) -> Grid.wait_for_interrupt {
    if @armed == 0 {
      panic("no column's interrupt is armed, so no key could end this sleep")
    }

    start = @time
    is_woken = @run_until_interrupt()
    @time_asleep += @time - start
    if is_woken { :woken } else { :canceled }
  }

  fn disarm(edit self) {
    (@armed, @is_latched) = (0, false)
    @run_until(@time + @call_time)
  }
}

// Returns false if there will never be one.
fn SimulatedGrid.run_until_interrupt(edit self) -> Bool {
  while not @is_latched and @script.peek() is some(next) {
    if @alarm is some(alarm) and alarm < next.at { break }
    @play_next()
  }

  if not @is_latched { @run_until(@alarm.take() else return false) }
  true
}

fn SimulatedGrid.run_until(edit self, time: Duration) {
  while @script.peek() is some(next) and next.at <= time { @play_next() }
  @time = max(@time, time)
}

fn SimulatedGrid.play_next(edit self) {
  change = @script.pop(is_earlier) else panic("the caller has seen a change in the script")
  @time = max(@time, change.at)
  before = @active_interrupts()
  column = masks.only(change.key.column)
  edit row = @closed[change.key.row]
  row = if change.is_closed { row | column } else { row & ~column }
  @latch_edges(before)
}

fn SimulatedGrid.active_interrupts(self) -> u64 {
  if @armed == 0 { 0 } else { @active_columns() & @armed }
}

fn SimulatedGrid.latch_edges(edit self, before: u64) {
  if (@active_interrupts() & ~before) != 0 { @is_latched = true }
}

// With no diodes, current also runs backward through a switch, from a column into a floating row,
// and on to that row's other columns. That's where ghosts come from.
fn SimulatedGrid.active_columns(self) -> u64 {
  claim wiring.are_active(@closed, @driven, result)

  var active: u64 = 0
  loop {
    before = active
    for row, columns in @closed {
      invariant wiring.are_reached(@closed, @driven, active) and (before & ~active) == 0
      invariant active != before
        or every done in 0..row { wiring.adds_nothing(@closed, @driven, active, done) }

      proof wiring.live_row_is_reached(@closed, @driven, active, row)
      if masks.has(@driven, row) or (columns & active) != 0 { active |= columns }
    }

    proof wiring.spreading_ends_with_every_column(@closed, @driven, active)
    if active == before { return active }
  }
}
