// A scanner for a keyboard whose switches are wired in rows and columns, with no diodes.
//
// Provide the Grid port, make a Scanner, and call `poll` in a loop. The terms that the claims share
// are defined in src/terms.stet.

pub module

must only panic explicitly

part src/terms

import ./src/debounce { Debouncer }
import ./src/detours
import ./src/doze { Doze }
import ./src/layout
import ./src/masks
import ./src/repeater { Repeater }
import ./src/reporter { Reporter }
import ./src/settling { Settling, has_changed, settle, timer }
import ./src/snapshot { Snapshot, pins_show }
import ./src/stuck { StuckKeys }
import ./src/times { Span, has_lasted }

pub type Delay = times.Delay
pub type Event = reporter.Event
pub type Interval = times.Interval
pub type Key = layout.Key
pub type Layout = layout.Layout
pub type LayoutError = layout.LayoutError
pub type Line = masks.Line
pub type Repeat = repeater.Repeat

// The pins and the timer of a keyboard. In a mask, bit 0 is the first row or column, and a set bit
// means "active", whichever voltage that is on the board.
pub port Grid {
  // Drives these rows, if any, and lets the others float. It returns once the columns have settled.
  drive(rows: u64)

  // Returns the columns that are connected to a driven row. Columns that have no key are ignored.
  read() -> u64

  // The time since power-on, or some other fixed moment in the past. It never goes back.
  now() -> Duration

  // Returns when `now` has reached this time, which it may have already.
  pause_until(time: Duration) within forever -> done

  // Clears the interrupt and enables it. From then on, it's latched when any of these columns
  // becomes active. It needn't notice a column that's active already.
  arm(columns: u64)

  // Sleeps until the interrupt is latched, which it may be already. It may return sooner, as for
  // another device's interrupt.
  wait_for_interrupt() within forever -> woken

  disarm()
}

pub data Timing {
  scan_every: Delay = 1ms,

  // How long a key has to read the same before it's pressed or released.
  debounce: Delay = 5ms,

  // With none, keys don't repeat.
  repeat: Repeat? = Repeat {},

  // How long the scans have to find every switch open before the scanner sleeps, or find just
  // the stuck keys closed before it dozes. With none, it does neither.
  sleep_after: Delay? = 100ms,

  // How long a key has to read closed, with no key being pressed, before it counts as stuck. With
  // none, no key ever does.
  stuck_after: Interval? = none,

  // How often the scanner looks at the grid while it dozes, unless `scan_every` is longer.
  doze_every: Interval = 25ms,
}

pub type Scanner {
  timing: Timing,
  seen: Snapshot,
  debouncers: List<Debouncer>,
  stuck: StuckKeys,
  reporter: Reporter,
  repeater: Repeater,
  doze: Doze,

  // For each row, the columns whose keys are turned off.
  off: List<u64>,

  // Whether the next scan has to go through the keys, even if it reads just what the last one did.
  must_revisit: Bool = false,

  // When the last scan began, and when the next is due.
  scanned_at: Duration = 0s,
  next_scan: Duration = 0s,

  // If the last scan found every switch open, when the first in that run of scans began.
  quiet_since: Duration? = none,

  // Whether `release_all` has been called since the last scan.
  is_releasing_all: ProofOnly<Bool> = proof_only(false),
}
  // Sizes and settings. Each list has an entry for each row.
  claim @debouncers.size == @seen.readings.size and @reporter.down.size == @seen.readings.size
  claim @stuck.keys.size == @seen.readings.size and @stuck.limit == @timing.stuck_after
  claim @off.size == @seen.readings.size
  claim every pub method { @timing == old @timing and @seen.layout == old @seen.layout }

  // Presses and releases. Only a real key is ever down, and only a certain one is waiting to be
  // pressed. Apart from `release_all`, only one that reads open or is stuck is waiting to be
  // released.
  claim every key: Key {
    if layout.includes(@reporter.down, key) { @seen.layout.has(key) }
  }

  claim every key: Key {
    if @reporter.will_press(key) { @seen.is_certain(key) }
  }

  claim every key: Key {
    if @reporter.will_release(key) {
      not @seen.reads_closed(key) or @is_releasing_all or @stuck.has(key)
    }
  }

  // Debouncing. A key whose event is queued isn't being timed. No change is overlooked: unless the
  // next scan will go through the keys, every change has been queued.
  claim every key: Key {
    if @reporter.is_due(key) { timer(@debouncers, key) is none }
  }

  claim if @is_releasing_all { @must_revisit }
  claim @must_revisit or every key: Key {
    timer(@debouncers, key) is none
      and if has_changed(@seen, @reporter.down, @stuck.keys, @off, key) { @reporter.is_due(key) }
  }

  // Repeats. The key that repeats is down and on, and isn't due to repeat while it's in doubt. Only
  // a key that's down and off has its repeats suspended.
  claim if @repeater.key is some(key) { layout.includes(@reporter.down, key) }
  claim if @repeater.key is some(key) { not layout.includes(@off, key) }
  claim if @repeater.key is some(key) { @seen.is_certain(key) or @repeater.starts_at(@scanned_at) }
  claim if @repeater.suspended is some(key) { layout.includes(@reporter.down, key) }
  claim if @repeater.suspended is some(key) { layout.includes(@off, key) }

  // Keys that are off. Such a key has no press coming, and is only timed toward a release.
  claim every pub method except [turn_off, turn_on] { @off == old @off }
  claim every key: Key {
    if layout.includes(@off, key) {
      @seen.layout.has(key)
        and (layout.includes(@reporter.down, key)
          or (not @reporter.is_due(key) and timer(@debouncers, key) is none))
    }
  }

  // Stuck keys. Such a key is owed its release if it's still down, and otherwise nothing. With a
  // stuck time, each key that reads closed is followed in every scan.
  claim every key: Key {
    if @stuck.has(key) {
      @reporter.is_due(key) == layout.includes(@reporter.down, key)
    }
  }

  claim if @stuck.is_any_held { @must_revisit }
  claim @stuck.limit is none
    or @stuck.is_any_held
    or every key: Key { not @seen.is_closed_key(key) }

  // Sleeping and dozing. No time counts toward a sleep while anything reads closed. It only dozes
  // while no key is down, and the keys that read closed are just the stuck ones.
  claim if @seen.is_any_closed { @quiet_since is none }
  claim if @doze.is_on {
    @timing.stuck_after is not none
      and @timing.sleep_after is not none
      and @must_revisit
      and @stuck.keys.any(keys => keys != 0)
      and not @reporter.has_due
      and every key: Key {
        not layout.includes(@reporter.down, key) and @stuck.has(key) == @seen.is_closed_key(key)
      }
  }

  // No row is driven between looks. A call that leaves the scanner dozing ends with every row
  // floating, unless it was dozing already and the call drove none.
  claim every pub method {
    if @doze.is_on {
      (last Grid.drive(rows) returned _ and rows == 0)
        or (old @doze.is_on and Grid.drive never called)
    }
  }

pub fn Scanner.new(layout: Layout, timing: Timing = Timing {}) -> Scanner {
  claim every key: Key {
    not (result.is_down(key) or result.is_stuck(key)) and timer(result.debouncers, key) is none
  }

  claim every key: Key { not result.is_off(key) }
  claim result.timing == timing and result.seen.layout == layout

  rows = layout.switches.size
  Scanner {
    timing,
    seen: Snapshot.new(layout),
    debouncers: List.filled(rows, Debouncer.new()),
    stuck: StuckKeys.new(rows, timing.stuck_after),
    off: List.filled(rows, u64(0)),
    reporter: Reporter.new(rows),
    repeater: Repeater.new(timing.repeat),
    doze: Doze.new(),
  }
}

// Returns the next event. If there isn't one ready, it waits and scans once, and returns none if
// that finds nothing new. It fails if the wait is canceled or breaks, and can be called again.
pub fn Scanner.poll(edit self) -> Event? fails NoAnswer uses Grid {
  claim @may_give(old self, if succeeds { result } else { none })

  // It only reaches the grid by a wait and then one scan, so their claims cover all that it does.
  claim never uses Grid except [Scanner.wait, Scanner.scan]
  claim before Scanner.scan(_) { Scanner.wait returned _ and Scanner.scan never called }

  // If it scans a grid on which nothing moves, it only presses or repeats a key that's really
  // held, and only releases one that really isn't, or that has become stuck.
  claim before Grid.read() { Grid.drive.calls.size == Grid.read.calls.size + 1 }
  claim every closed: List<u64> {
    if succeeds
        and Grid.read called
        and pins_show(@seen.layout, closed, Grid.drive.calls, Grid.read.calls) {
      match result {
        some(:press(key) | :repeat(key)) => layout.includes(closed, key)
        some(:release(key)) => not layout.includes(closed, key) or @is_stuck(key)
        none => true
      }
    }
  }

  // It doesn't keep quiet. It only returns none after a scan in which every change was still inside
  // its debounce time, and only fails if its wait does.
  claim fails == (Scanner.wait failed _)
  claim if old @reporter.has_due { succeeds and result is some(:press(_) | :release(_)) }
  claim if succeeds and result is none { Grid.read called and @is_still_debouncing(old self) }

  // Without a scan, no waiting event is lost, and no key becomes stuck or is freed.
  claim if succeeds and Grid.read never called { @keeps_events(old self, result) }
  claim if Grid.read never called { @keeps_stuck_keys(old self) }

  // With one, the keys are debounced, become stuck and are freed as in `scan`.
  claim if succeeds {
    Grid.read never called or (last Grid.now returned end and @has_debounced(old self, end, result))
  }

  claim if succeeds {
    Grid.read never called or (last Grid.now returned end and @has_timed_holds(old self, end))
  }

  if @next_event() is some(event) { return event }
  @wait()
  @scan()
  @next_event()
}

// Waits until the next scan is due, or if the scanner is idle, sleeps until an interrupt. It
// returns at once if there's a press or a release to take.
pub fn Scanner.wait(self) fails NoAnswer uses Grid {
  // It only sleeps once it has driven every row, then armed every column, and then read no key.
  claim before Grid.drive(rows) { rows == @seen.layout.used_rows }
  claim before Grid.arm(columns) { columns == @seen.layout.used_columns and Grid.drive called }
  claim before Grid.read() { Grid.arm called }
  claim before Grid.wait_for_interrupt() {
    Grid.arm.calls.size == 1
      and Grid.disarm never called
      and last Grid.read returned columns
      and (columns & @seen.layout.used_columns) == 0
  }

  claim Grid.disarm.calls.size == Grid.arm.calls.size

  // No key is left down or stuck during a sleep.
  claim before Grid.wait_for_interrupt() {
    every key: Key { not (@is_down(key) or @is_stuck(key)) }
  }

  // It parks the grid just when it's idle, and then sleeps unless it reads a key. Otherwise it
  // pauses until the next scan, unless there's an event to take.
  claim (Grid.arm called) == @is_idle()
  claim if succeeds and @is_idle() {
    last Grid.read returned columns
      and (Grid.wait_for_interrupt called) == ((columns & @seen.layout.used_columns) == 0)
  }

  claim (Grid.pause_until called) == not (@is_idle() or @reporter.has_due)
  claim before Grid.pause_until(time) { time == @next_scan }

  // In a doze, the rows stay floating.
  claim if @is_dozing() { Grid.drive never called }

  // It only fails if a wait does.
  claim succeeds
    == ((Grid.pause_until never called or Grid.pause_until returned :done)
      and (Grid.wait_for_interrupt never called or Grid.wait_for_interrupt returned :woken))

  if @reporter.has_due { return }
  if @is_idle() { return sleep(@seen.layout) }
  :done = Grid.pause_until(@next_scan) else fail NoAnswer {}
}

// Reads the grid once, for a caller that keeps its own schedule. It does nothing until the last
// scan's presses and releases have been taken, so that none of them can be overwritten.
//
// This and `next_event` are inlined because the calls would add a tenth to a quiet poll.
pub inline fn Scanner.scan(edit self) uses Grid {
  claim @reporter.down == old @reporter.down
  claim if old @reporter.has_due { identical(self, old self) and Grid.read never called }

  // It never pauses or sleeps, and leaves the interrupt alone.
  claim never uses Grid except [Grid.drive, Grid.read, Grid.now]

  // The readings are the grid's, and a row that has no key is never driven.
  claim before Grid.drive(rows) { (rows & ~(old @seen).layout.used_rows) == 0 }
  claim before Grid.read() { Grid.drive.calls.size == Grid.read.calls.size + 1 }
  claim if not old @reporter.has_due {
    Grid.read called and @seen.is_from(Grid.drive.calls, Grid.read.calls)
  }

  // If nothing moves during the scan, a switch that's really open isn't certain, and one that's
  // really closed is, unless the other switches that read closed could explain it.
  claim every closed: List<u64> {
    if not old @reporter.has_due
        and pins_show(@seen.layout, closed, Grid.drive.calls, Grid.read.calls) {
      @seen.is_right_about(closed)
    }
  } by {
    snapshot.still_pins_are_read_right(@seen, closed, Grid.drive.calls, Grid.read.calls)
  }

  // The keys are debounced, so if it queues nothing, every change is still inside its time.
  claim if not old @reporter.has_due {
    last Grid.now returned end and @has_debounced(old self, end, taken: none)
  }

  claim @reporter.has_due or @is_still_debouncing(old self)

  // Keys become stuck and are freed by the rule, and each press starts the stuck time again.
  claim if not old @reporter.has_due {
    last Grid.now returned end and @has_timed_holds(old self, end)
  }

  claim @reporter.pressed_at == old @reporter.pressed_at

  // A scan that changes any reading is followed at the full rate.
  claim if @doze.is_on { @seen.readings == old @seen.readings }
  claim if not old @reporter.has_due {
    Grid.now.calls[0].result == @scanned_at and @is_paced() and not @is_releasing_all
  }

  // The scan's start is from before its first read, and a timer starts from after its last.
  claim before Grid.read() { Grid.now.calls.size == 1 }
  claim if not old @reporter.has_due and @must_revisit { Grid.now.calls.size == 2 }

  if @reporter.has_due { return }
  @is_releasing_all = proof_only(false)
  start = Grid.now()
  @scanned_at = start
  is_different = @seen.refresh(is_look: @doze.is_on)
  @quiet_since = if @seen.is_any_closed { none } else { some(@quiet_since else start) }

  // A key that's in a loop reads closed even after it's let go, so doubt starts its delay again.
  if @repeater.key is some(key) and not @seen.is_certain(key) { @repeater.start(key, start) }

  // Most scans find what the last one did, and have no key to attend to.
  if not (is_different or @must_revisit) {
    @next_scan = start + @timing.scan_every
    return
  }

  span = Span { start, end: Grid.now() }
  is_debouncing =
    settle(@seen, @stuck.keys, @off, edit @debouncers, edit @reporter, span, @timing.debounce)
  if @stuck.limit is not none {
    is_timing_holds = @stuck.update(@seen, @off, edit @reporter, span, @timing.debounce)
    is_busy = is_debouncing or is_timing_holds or @reporter.has_due
    @doze.update(@stuck.are_alone(@seen), is_different, is_busy, @timing.sleep_after, start)

    // A row that was left driven would draw current through its stuck keys.
    if @doze.is_on { Grid.drive(0) }
  }

  @must_revisit = is_debouncing or @stuck.is_any_held
  @next_scan = start + scan_interval(@timing, @doze.is_on)
}

// Takes one of the events that the last scan found. It doesn't touch the grid.
pub inline fn Scanner.next_event(edit self) -> Event? {
  claim @may_give(old self, result)
  claim if old @reporter.has_due { result is some(:press(_) | :release(_)) }
  claim @reporter.pressed_at
    == if result is some(:press(_)) { @scanned_at } else { old @reporter.pressed_at }

  // Nothing that's queued is lost, and no timer is disturbed.
  claim @keeps_events(old self, result)
  claim @keeps_stuck_keys(old self) and @doze.is_on == old @doze.is_on
  claim @debouncers == old @debouncers and identical(@seen, old @seen)
  claim @scanned_at == old @scanned_at and @next_scan == old @next_scan
  claim @is_releasing_all == old @is_releasing_all
  claim if not old @reporter.has_due { @reporter == old @reporter }
  claim never allocates

  event = @reporter.next(@scanned_at) else return :repeat(try @repeater.next(@scanned_at))
  if event is :press(key) { @repeater.start(key, @scanned_at) }
  if event is :release(key) { @repeater.stop(key) }
  event
}

// Queues a release for every key that's down. Call it before you stop, and take the events. If you
// scan again, a key that's still held is pressed anew, unless it's stuck or off.
pub fn Scanner.release_all(edit self) {
  claim @reporter.down == old @reporter.down and @reporter.due == @reporter.down
  claim every key: Key { timer(@debouncers, key) is none }
  claim identical(@seen, old @seen) and @next_scan == old @next_scan
  claim @keeps_stuck_keys(old self) and @doze.is_on == old @doze.is_on

  @reporter.release_all(@scanned_at)
  @debouncers.fill(Debouncer.new())
  @must_revisit = true
  @is_releasing_all = proof_only(true)
}

// Keeps a key from being pressed or repeated, and drops its press if that hasn't been taken. A key
// that's down stays down, and is released as usual. It does nothing for a place that has no key.
pub fn Scanner.turn_off(edit self, key: Key) {
  claim every other: Key {
    @is_off(other) == ((old self).is_off(other) or (other == key and @seen.layout.has(key)))
  }

  claim if (old self).is_off(key) or not @seen.layout.has(key) { identical(self, old self) }

  // All that's lost is this key's way to a press: no release, and nothing of another key's.
  claim every other: Key {
    if other != key or @is_down(key) {
      @reporter.is_due(other) == (old @reporter).is_due(other)
        and timer(@debouncers, other) == timer(old @debouncers, other)
    }
  }

  claim if old @repeater.key != key { @repeater == old @repeater }
  claim @reporter.down == old @reporter.down and identical(@seen, old @seen)
  claim identical(@stuck, old @stuck)
  claim @next_scan == old @next_scan and @doze.is_on == old @doze.is_on
  claim @reporter.pressed_at == old @reporter.pressed_at

  if @is_off(key) or not @seen.layout.has(key) { return }
  is_down = @is_down(key)
  @off[key.row] |= masks.only(key.column)
  @repeater.suspend(key)
  if is_down { return }
  @debouncers[key.row].stop(key.column)
  @reporter.drop(key)
}

// Lets a key that's off type again. If it's held, it's debounced from the next scan and pressed,
// unless it's down or stuck.
pub fn Scanner.turn_on(edit self, key: Key) {
  claim every other: Key {
    @is_off(other) == ((old self).is_off(other) and other != key)
  }

  claim if not (old self).is_off(key) { identical(self, old self) }

  // Nothing from while it was off counts toward a press.
  claim if (old self).is_off(key) and not @is_down(key) {
    not @reporter.is_due(key) and timer(@debouncers, key) is none
  }

  claim @reporter == old @reporter and @debouncers == old @debouncers
  claim identical(@seen, old @seen) and identical(@stuck, old @stuck)
  claim @next_scan == old @next_scan and @doze.is_on == old @doze.is_on
  claim if old @repeater.suspended == key {
    @repeater.key == key and @repeater.starts_at(@scanned_at)
  } else {
    @repeater == old @repeater
  }

  if not @is_off(key) { return }
  @off[key.row] &= ~masks.only(key.column)

  // The next scan has to look at a held key, even if no reading changes.
  if @seen.is_certain(key) { @must_revisit = true }
  @repeater.resume(key, @scanned_at)
}

// Whether this key has been turned off, and not on again.
pub fn Scanner.is_off(self, key: Key) -> Bool { layout.includes(@off, key) }

// Whether you've been given this key's press, and not yet its release.
pub fn Scanner.is_down(self, key: Key) -> Bool { layout.includes(@reporter.down, key) }

// Whether this key read closed in the last scan, but isn't being pressed because it could be a
// ghost. A key that's stuck or off isn't held back.
pub fn Scanner.is_held_back(self, key: Key) -> Bool {
  claim if @is_off(key) { not result }

  @seen.layout.has(key)
    and @seen.reads_closed(key)
    and not @seen.is_certain(key)
    and not @is_down(key)
    and not @stuck.has(key)
    and not @is_off(key)
}

// Whether the scanner has given up on this key until it's let go. For a key that was down, that's
// so from when you're given its release.
pub fn Scanner.is_stuck(self, key: Key) -> Bool { @stuck.has(key) and not @is_down(key) }

// Whether the keys have all been up for long enough that the next wait will sleep.
pub fn Scanner.is_idle(self) -> Bool {
  claim if result {
    every key: Key {
      not (@is_down(key) or @is_stuck(key) or @seen.reads_closed(key) or @reporter.is_due(key))
    }
  }

  has_lasted(@quiet_since, @timing.sleep_after, @scanned_at)
    and not (@must_revisit or @reporter.has_due)
}

// Whether only stuck keys have been closed for long enough that the scans have slowed down. A
// scanner that's dozing isn't idle.
pub fn Scanner.is_dozing(self) -> Bool { @doze.is_on }

fn scan_interval(timing: Timing, is_dozing: Bool) -> Duration {
  if is_dozing { max(timing.doze_every, timing.scan_every) } else { timing.scan_every }
}

// The order matters. With the rows driven, a key that closes after `arm` makes an edge, and one
// that closed before it is seen by the read. If the read came first, a key could slip in between.
fn sleep(map: Layout) fails NoAnswer {
  Grid.drive(map.used_rows)
  Grid.arm(map.used_columns)
  is_key_held = (Grid.read() & map.used_columns) != 0
  is_woken = is_key_held or Grid.wait_for_interrupt() is :woken
  Grid.disarm()
  if not is_woken { fail NoAnswer {} }
}
