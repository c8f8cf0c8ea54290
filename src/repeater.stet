// Times the repeats of the latest key to be pressed.
import ./layout { Key }
import ./times { Interval }

pub data Repeat { delay: Interval = 500ms, interval: Interval = 33ms }

pub type Repeater {
  // This is none if keys don't repeat.
  rate: Repeat?,
  pub readonly key: Key? = none,

  // The latest key is kept here instead while it's off, so that a scan needn't ask whether it is.
  pub readonly suspended: Key? = none,

  // The next repeat comes `pause` after `since`. They aren't added up, because a sum of times is
  // clamped, and at the end of the clock's range a repeat that was put off would still be due.
  since: Duration = 0s,
  pause: Interval = 1us,
}
  claim if @key is not none or @suspended is not none { @rate is not none }
  claim @key is none or @suspended is none

// Whether the key's delay began at this time, so that it can't repeat yet.
pub spec fn Repeater.starts_at(self, now: Duration) -> Bool { @since == now }

pub fn Repeater.new(rate: Repeat?) -> Repeater { Repeater { rate } }

// Starts the delay before this key's first repeat.
pub fn Repeater.start(edit self, key: Key, now: Duration) {
  rate = @rate else return
  (@key, @suspended) = (key, none)
  (@since, @pause) = (now, rate.delay)
}

pub fn Repeater.stop(edit self, key: Key) {
  if @key == key { @key = none }
  if @suspended == key { @suspended = none }
}

// Stops this key's repeats until they're resumed.
pub fn Repeater.suspend(edit self, key: Key) {
  claim if old @key != key { self == old self }

  if @key == key { (@key, @suspended) = (none, key) }
}

// Starts a suspended key's delay again, unless it has been stopped or another key has started.
pub fn Repeater.resume(edit self, key: Key, now: Duration) {
  if @suspended == key { @start(key, now) }
}

// Returns the key if it's time for it to repeat.
pub fn Repeater.next(edit self, now: Duration) -> Key? {
  key = try @key
  if now - @since < @pause { return none }
  rate = try @rate

  // A repeat that's a little late keeps the rhythm. After a long gap, the missed ones are dropped.
  (@since, @pause) = (@since + @pause, rate.interval)
  if now - @since >= @pause { @since = now }
  key
}
