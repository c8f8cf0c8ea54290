// Gives up on keys that have been closed for too long, and frees them once they're let go.
import ./holds { Hold, HoldTimer, is_followed }
import ./layout { Key, includes }
import ./reporter { Reporter }
import ./snapshot { Snapshot }
import ./times { Interval, Span }

pub type StuckKeys {
  // The stuck time. With none, nothing is timed.
  pub readonly limit: Interval?,

  // For each row, the columns whose keys are stuck.
  pub readonly keys: List<u64>,
  timers: List<HoldTimer>,

  // Whether any key is stuck, or is being timed.
  pub readonly is_any_held: Bool = false,
}
  claim @timers.size == if @limit is none { 0 } else { @keys.size }
  claim every key: Key {
    if @has(key) { @hold(key).closed_at is not none }
  }

  claim if @limit is none { not @is_any_held }
  claim @is_any_held or every key: Key { @hold(key) == no_hold() }

pub fn StuckKeys.new(rows: Size, limit: Interval?) -> StuckKeys {
  timers = List.filled(if limit is none { 0 } else { rows }, HoldTimer.new())
  StuckKeys { limit, keys: List.filled(rows, u64(0)), timers }
}

pub fn StuckKeys.has(self, key: Key) -> Bool { includes(@keys, key) }

pub spec fn StuckKeys.hold(self, key: Key) -> Hold {
  if key.row < @timers.size { @timers[key.row].hold(key.column) } else { no_hold() }
}

spec fn no_hold() -> Hold { Hold { closed_at: none, opened_at: none } }

// What a scan does with one key. It becomes stuck just when it reads closed, is down, held back
// or off, and neither its hold nor the last press began within the stuck time. It stays stuck until
// its hold ends.
pub spec fn StuckKeys.follows(
  self,
  before: StuckKeys,
  seen: Snapshot,
  down: [u64],
  off: [u64],
  scan: Span,
  debounce: Duration,
  last_press: Duration,
  key: Key,
) -> Bool {
  limit = @limit else return not @has(key)
  is_closed = seen.is_closed_key(key)
  is_overdue = is_closed
    and (includes(down, key) or not seen.is_certain(key) or includes(off, key))
    and @hold(key).closed_at is some(since)
    and scan.start - since >= limit
    and scan.start - last_press >= limit
  is_followed(before.hold(key), is_closed, scan, debounce, @hold(key))
    and @has(key) == (is_overdue or (before.has(key) and @hold(key).closed_at is not none))
}

// Follows a scan whose presses and releases have been queued, and queues a release for each key
// that becomes stuck while it's down. Returns whether any key is on its way to being stuck or
// freed.
pub fn StuckKeys.update(
  edit self,
  seen: Snapshot,
  off: [u64],
  edit reporter: Reporter,
  scan: Span,
  debounce: Duration,
) -> Bool {
  require @keys.size == seen.readings.size, reporter.down.size == @keys.size, off.size == @keys.size
  claim @limit == old @limit and @keys.size == old @keys.size and reporter.down == old reporter.down
  claim every key: Key {
    @follows(
      old self,
      seen,
      reporter.down,
      off,
      scan,
      debounce,
      (old reporter).last_press(scan.start),
      key,
    )
  }

  claim every key: Key {
    reporter.is_due(key)
      == ((old reporter).is_due(key)
        or (includes(reporter.down, key) and @has(key) and not (old self).has(key)))
  }

  claim reporter.pressed_at == old reporter.pressed_at
  claim reporter.has_press() == (old reporter).has_press()
  claim never allocates

  limit = @limit else return false

  // A press in this very scan counts, or Shift could be released just ahead of its letter.
  is_typing = scan.start - reporter.last_press(scan.start) < limit

  var waiting: u64 = 0, any_held: u64 = 0
  for row in 0..@keys.size {
    invariant every later in row..@keys.size {
      @timers[later] == (old @timers)[later]
        and @keys[later] == (old @keys)[later]
        and reporter.due[later] == (old reporter.due)[later]
    }

    invariant any_held != 0 or every done in 0..row { @keys[done] == 0 }
    invariant every key: Key {
      if key.row < row {
        @follows(
          old self,
          seen,
          reporter.down,
          off,
          scan,
          debounce,
          (old reporter).last_press(scan.start),
          key,
        )
          and reporter.is_due(key)
            == ((old reporter).is_due(key)
              or (includes(reporter.down, key) and @has(key) and not (old self).has(key)))
          and (any_held != 0 or @hold(key) == no_hold())
      }
    }

    // Most rows have no key to time.
    closed = seen.readings[row] & seen.layout.switches[row]
    if (closed | @timers[row].held | @keys[row]) == 0 { continue }
    @timers[row].follow(closed, scan, debounce)
    held = @timers[row].held
    @keys[row] &= held
    if not is_typing and closed != 0 {
      // The other closed keys are on their way to being pressed.
      candidates = closed & (reporter.down[row] | ~seen.certain[row] | off[row]) & ~@keys[row]
      overdue = @timers[row].held_for(candidates, limit, scan.start)
      reporter.queue(row, overdue & reporter.down[row])
      @keys[row] |= overdue
    }

    prove held != 0 or @keys[row] == 0
    waiting |= held & ~(closed & @keys[row])
    any_held |= held
  }

  @is_any_held = any_held != 0
  waiting != 0
}

// Whether there are stuck keys, and the last scan read them all closed, and no others.
pub fn StuckKeys.are_alone(self, seen: Snapshot) -> Bool {
  require @keys.size == seen.readings.size
  claim if result {
    @is_any_held
      and @keys.any(keys => keys != 0)
      and every key: Key { @has(key) == seen.is_closed_key(key) }
  }

  if not (@is_any_held and seen.is_any_closed) { return false }
  for row, keys in @keys {
    // Stuck keys can make an empty crossing read closed, but only in their own rows.
    crossings = if keys == 0 { u64.max_value() } else { seen.layout.switches[row] }
    if (seen.readings[row] & crossings) != keys { return false }
  }

  true
}
