// Decides when the scanner dozes, which is once the stuck keys have been alone for long enough.
import ./times { Delay, has_lasted }

pub type Doze {
  // Whether the next scan is just a look at the stuck keys' rows, and at the rest together.
  pub readonly is_on: Bool = false,

  // If the last scan found just the stuck keys closed, when the first in that run of scans began.
  alone_since: Duration? = none,
}

pub fn Doze.new() -> Doze { Doze {} }

// Follows the scan that began at `now`. `are_alone` says that it found just the stuck keys closed,
// and `is_busy` that a key is still being timed, or has an event waiting.
pub fn Doze.update(
  edit self,
  are_alone: Bool,
  is_different: Bool,
  is_busy: Bool,
  delay: Delay?,
  now: Duration,
) {
  claim if @is_on {
    are_alone and delay is not none and not (is_different or is_busy)
  }

  claim if @alone_since is some(since) {
    are_alone and (since == now or (since == old @alone_since and not is_different))
  }

  since = if is_different { now } else { @alone_since else now }
  @alone_since = if are_alone { since } else { none }

  // Whatever the delay is, a change is always followed by a scan at the full rate.
  @is_on = not (is_different or is_busy) and has_lasted(@alone_since, delay, now)
}
