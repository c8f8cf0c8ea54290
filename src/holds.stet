// Times how long each key has read closed. An opening that's too short to count as a release
// doesn't restart the time.
import ./debounce { Debouncer, is_debounced }
import ./masks { Line, max_lines }
import ./times { Span }

// The timers of one row.
pub type HoldTimer {
  // The keys that have read closed, and haven't since read open for the debounce time. `since`
  // means nothing for the others.
  pub readonly held: u64 = 0,
  since: [Duration; max_lines] = [0s; max_lines],
  openings: Debouncer,
}
  claim (@openings.waiting & ~@held) == 0

// One key's timers: when it first read closed, and if it reads open now, when that began.
pub spec data Hold { closed_at: Duration?, opened_at: Duration? }

pub spec fn HoldTimer.hold(self, column: Line) -> Hold {
  Hold {
    closed_at: if masks.has(@held, column) { @since[column] } else { none },
    opened_at: @openings.timer(column),
  }
}

// What a scan does with one key. Its hold starts when it reads closed, and ends just when an
// opening has been debounced, as for a release.
pub spec fn is_followed(
  before: Hold,
  is_closed: Bool,
  scan: Span,
  debounce: Duration,
  after: Hold,
) -> Bool {
  is_opening = before.closed_at is not none and not is_closed
  is_let_go = before.closed_at is not none and after.closed_at is none
  is_debounced(before.opened_at, is_opening, scan, debounce, is_let_go, after.opened_at)
    and if is_closed {
      after.closed_at == some(before.closed_at else scan.end)
    } else {
      is_let_go or after.closed_at == before.closed_at
    }
}

pub fn HoldTimer.new() -> HoldTimer { HoldTimer { openings: Debouncer.new() } }

// Takes the keys that this scan read closed.
pub fn HoldTimer.follow(edit self, closed: u64, scan: Span, debounce: Duration) {
  claim every column: Line {
    is_followed((old self).hold(column), masks.has(closed, column), scan, debounce, @hold(column))
  }

  var left = closed & ~@held
  while left != 0 {
    invariant (left & ~(closed & ~@held)) == 0
    invariant every at: Line {
      is_done = masks.has(closed & ~@held, at) and not masks.has(left, at)
      @since[at] == if is_done { scan.end } else { (old @since)[at] }
    }

    @since[masks.first(left)] = scan.end
    left = masks.without_first(left)
  }

  let_go = @openings.settle(@held & ~closed, scan, debounce)
  @held = (@held | closed) & ~let_go
}

// Returns those of `keys` that have been held for at least `time`.
pub fn HoldTimer.held_for(self, keys: u64, time: Duration, now: Duration) -> u64 {
  claim (result & ~@held) == 0
  claim every column: Line {
    masks.has(result, column)
      == (masks.has(keys, column)
        and @hold(column).closed_at is some(since)
        and now - since >= time)
  }

  var found: u64 = 0, left = keys & @held
  while left != 0 {
    invariant (left & ~(keys & @held)) == 0 and (found & ~@held) == 0
    invariant every at: Line {
      is_done = masks.has(keys & @held, at) and not masks.has(left, at)
      masks.has(found, at) == (is_done and now - @since[at] >= time)
    }

    column = masks.first(left)
    if now - @since[column] >= time { found |= masks.only(column) }
    left = masks.without_first(left)
  }

  found
}
