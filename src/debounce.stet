// Waits out contact bounce. Each key has its own timer, so one that chatters doesn't delay the
// rest.
import ./masks { max_lines }

// When a scan began and ended. Its readings were taken at some time in between.
pub data Span { start: Duration, end: Duration }

// The timers of one row.
pub type Debouncer {
  // The keys that are being timed. `since` means nothing for the others.
  pub readonly waiting: u64 = 0,
  since: [Duration; max_lines] = [0s; max_lines],
}

pub fn Debouncer.new() -> Debouncer { Debouncer {} }

// Takes the keys that this scan shows to have changed, and returns those that have shown it in
// every scan for the whole of `delay`. That takes at least two scans.
pub fn Debouncer.settle(edit self, changed: u64, scan: Span, delay: Duration) -> u64 {
  claim (result & ~(changed & old @waiting)) == 0

  var settled: u64 = 0, left = changed
  while left != 0 {
    column = masks.first(left)
    left = masks.without_first(left)

    // The time runs from the end of one scan to the start of another, so that a scan which was held
    // up can't make two readings seem further apart than they were.
    if not masks.has(@waiting, column) {
      @since[column] = scan.end
    } else if scan.start - @since[column] >= delay {
      settled |= masks.only(column)
    }
  }

  @waiting = changed & ~settled
  settled
}
