// Times the repeats of the latest key to be pressed.
import ./layout { Key }

pub type Interval = Duration where it > 0s

pub data Repeat { delay: Interval = 500ms, interval: Interval = 33ms }

pub type Repeater {
  // This is none if keys don't repeat.
  rate: Repeat?,
  pub readonly key: Key? = none,
  due_at: Duration = 0s,
}

pub fn Repeater.new(rate: Repeat?) -> Repeater { Repeater { rate } }

// Starts the delay before this key's first repeat.
pub fn Repeater.start(edit self, key: Key, now: Duration) {
  rate = @rate else return
  @key = key
  @due_at = now + rate.delay
}

pub fn Repeater.stop(edit self, key: Key) {
  if @key == key { @key = none }
}

// Returns the key if it's time for it to repeat.
pub fn Repeater.next(edit self, now: Duration) -> Key? {
  key = try @key
  rate = try @rate
  if now < @due_at { return none }

  // A repeat that's a little late keeps the rhythm. After a long gap, the missed ones are dropped.
  @due_at += rate.interval
  if @due_at <= now { @due_at = now + rate.interval }
  key
}
