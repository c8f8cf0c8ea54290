// Keeps track of what the caller has been told. A press or a release only comes from flipping a
// key's bit in `down`, so the two have to alternate.
import ./layout { Key }
import ./masks { Line, max_lines }

pub type Event = press(Key) | release(Key) | repeat(Key)

// Each list has a mask of columns for each row.
pub type Reporter {
  // The keys whose press has been reported, and whose release hasn't.
  pub readonly down: List<u64>,

  // The keys that have changed, and whose events haven't been taken yet.
  pub readonly due: List<u64>,
  pub readonly has_due: Bool = false,

  // What `last_press` returns while no press is waiting.
  pub readonly pressed_at: Duration = 0s,
}
  claim @due.size == @down.size <= max_lines
  claim @has_due == @due.any(keys => keys != 0)

// Whether an event is all that changed which keys are down. Only a key that's up can be pressed,
// and only one that's down can be released or repeated.
pub spec fn is_step(before: [u64], event: Event?, after: [u64]) -> Bool {
  match event {
    some(:press(key)) => not layout.includes(before, key) and flips(before, key, after)
    some(:release(key)) => layout.includes(before, key) and flips(before, key, after)
    some(:repeat(key)) => layout.includes(before, key) and after == before
    none => after == before
  }
}

spec fn flips(before: [u64], key: Key, after: [u64]) -> Bool {
  every other: Key {
    layout.includes(after, other) == (layout.includes(before, other) != (other == key))
  }
}

pub spec fn Reporter.is_due(self, key: Key) -> Bool { layout.includes(@due, key) }

pub spec fn Reporter.will_press(self, key: Key) -> Bool {
  @is_due(key) and not layout.includes(@down, key)
}

pub spec fn Reporter.will_release(self, key: Key) -> Bool {
  @is_due(key) and layout.includes(@down, key)
}

pub fn Reporter.new(rows: Size) -> Reporter {
  require rows <= max_lines

  Reporter { down: List.filled(rows, u64(0)), due: List.filled(rows, u64(0)) }
}

// Queues a release for each of these keys that's down, and a press for each that isn't.
pub fn Reporter.queue(edit self, row: Line, keys: u64) {
  require row < @due.size

  @due[row] |= keys
  if keys != 0 { @has_due = true }
}

// Takes this key's event out of the queue, if it has one there.
pub fn Reporter.drop(edit self, key: Key) {
  require key.row < @due.size
  claim every other: Key {
    @is_due(other) == ((old self).is_due(other) and other != key)
  }

  @due[key.row] &= ~masks.only(key.column)
  @has_due = @due.any(keys => keys != 0)
}

// Whether a press is waiting to be taken.
pub fn Reporter.has_press(self) -> Bool {
  claim result == any key: Key { @will_press(key) }

  @has_due and @first_due(is_down: false) is not none
}

// When the scan began that found the latest press, given when the last scan did. The stuck time
// runs from this. A press counts from when it's queued, and still counts once it has been taken, or
// dropped by `release_all`. One that `drop` takes out, as its key is turned off, doesn't count.
pub fn Reporter.last_press(self, scanned_at: Duration) -> Duration {
  claim result == if (any key: Key { @will_press(key) }) { scanned_at } else { @pressed_at }

  if @has_press() { scanned_at } else { @pressed_at }
}

// Queues a release for every key that's down, and drops the presses that haven't been taken.
pub fn Reporter.release_all(edit self, scanned_at: Duration) {
  claim if @has_due {
    any key: Key { layout.includes(@down, key) }
  }

  prove every row, keys in @down {
    keys == 0 or layout.includes(@down, Key { row, column: masks.first(keys) })
  }

  @pressed_at = @last_press(scanned_at)
  @due[..].copy_from(@down)
  @has_due = @due.any(keys => keys != 0)
}

// Releases come first, so that the caller never has more keys down than the user does.
pub fn Reporter.next(edit self, scanned_at: Duration) -> Event? {
  claim is_step(old @down, result, @down)
  claim (result is not none) == old @has_due
  claim if result is some(:press(key)) { (old self).will_press(key) }
  claim if result is some(:release(key)) { (old self).will_release(key) }
  claim every key: Key {
    if @will_press(key) { (old self).will_press(key) }
  }

  claim every key: Key {
    @is_due(key) == ((old self).is_due(key) and result != :press(key) and result != :release(key))
  }

  if not @has_due { return none }
  if @first_due(is_down: true) is some(key) {
    @flip(key)
    return :release(key)
  }

  key = try @first_due(is_down: false)
  @flip(key)
  @pressed_at = scanned_at
  :press(key)
}

fn Reporter.first_due(self, is_down: Bool) -> Key? {
  for row, due in @due {
    keys = due & if is_down { @down[row] } else { ~@down[row] }
    if keys != 0 { return Key { row, column: masks.first(keys) } }
  }

  none
}

fn Reporter.flip(edit self, key: Key) {
  require key.row < @down.size

  @down[key.row] ^= masks.only(key.column)
  @drop(key)
}
