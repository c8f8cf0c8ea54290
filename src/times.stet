// The kinds of time that the scanner's parts share.

pub type Delay = Duration where it >= 0s
pub type Interval = Duration where it > 0s

// When a scan began and ended. Its readings were taken at some time in between.
pub data Span { start: Duration, end: Duration }

// Whether `time` has passed since `since`. It never has if either is none.
pub fn has_lasted(since: Duration?, time: Delay?, now: Duration) -> Bool {
  time is some(needed) and since is some(start) and now - start >= needed
}
