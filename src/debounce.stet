// Waits out contact bounce. Each key has its own timer, so one that chatters doesn't delay the
// rest.
import ./masks { Line, max_lines }
import ./times { Span }

// The timers of one row.
pub type Debouncer {
  // The keys that are being timed. `since` means nothing for the others.
  pub readonly waiting: u64 = 0,
  since: [Duration; max_lines] = [0s; max_lines],
}

pub fn Debouncer.new() -> Debouncer { Debouncer {} }

// When this key's timer started, if it's running.
pub spec fn Debouncer.timer(self, column: Line) -> Duration? {
  if masks.has(@waiting, column) { @since[column] } else { none }
}

// What a scan does with one key. A change settles just when its timer has run for `delay`. Until
// then the timer runs on, or starts, and a scan without the change stops it.
pub spec fn is_debounced(
  timer_before: Duration?,
  has_changed: Bool,
  scan: Span,
  delay: Duration,
  is_settled: Bool,
  timer_after: Duration?,
) -> Bool {
  is_settled == (has_changed and timer_before is some(since) and scan.start - since >= delay)
    and timer_after
      == if has_changed and not is_settled { some(timer_before else scan.end) } else { none }
}

// Takes the keys that this scan shows to have changed, and returns those that have shown it in
// every scan for the whole of `delay`. That takes at least two scans.
pub fn Debouncer.settle(edit self, changed: u64, scan: Span, delay: Duration) -> u64 {
  claim (result & ~(changed & old @waiting)) == 0
  claim every column: Line {
    is_debounced(
      (old self).timer(column),
      masks.has(changed, column),
      scan,
      delay,
      masks.has(result, column),
      @timer(column),
    )
  }

  var settled: u64 = 0, left = changed
  while left != 0 {
    invariant (left & ~changed) == 0 and @waiting == old @waiting
    invariant every at: Line {
      is_done = masks.has(changed, at) and not masks.has(left, at)
      was_timed = masks.has(@waiting, at)
      masks.has(settled, at) == (is_done and was_timed and scan.start - (old @since)[at] >= delay)
        and @since[at] == if is_done and not was_timed { scan.end } else { (old @since)[at] }
    }

    column = masks.first(left)
    left = masks.without_first(left)

    // The time runs from the end of one scan to the start of another, so that a scan which was held
    // up can't make two readings seem further apart than they were.
    if not masks.has(@waiting, column) {
      @since[column] = scan.end
    } else if scan.start - @since[column] >= delay {
      settled |= masks.only(column)
    }
  }

  @waiting = changed & ~settled
  settled
}

pub fn Debouncer.stop(edit self, column: Line) {
  claim every other: Line {
    @timer(other) == if other == column { none } else { (old self).timer(other) }
  }

  @waiting &= ~masks.only(column)
}
