// Turns what a scan saw into presses and releases, once each change has been debounced.
import ./debounce { Debouncer, is_debounced }
import ./layout { Key }
import ./reporter { Reporter }
import ./snapshot { Snapshot }
import ./times { Span }

// Whether the last scan disagrees with what the caller has been told: a key that's up is certain
// and isn't stuck or off, or one that's down reads open.
pub spec fn has_changed(
  seen: Snapshot,
  down: [u64],
  stuck_keys: [u64],
  off: [u64],
  key: Key,
) -> Bool {
  if layout.includes(down, key) { return not seen.reads_closed(key) }
  seen.is_certain(key) and not (layout.includes(stuck_keys, key) or layout.includes(off, key))
}

pub spec fn timer(debouncers: [Debouncer], key: Key) -> Duration? {
  if key.row < debouncers.size { debouncers[key.row].timer(key.column) } else { none }
}

// All that decides which keys a scan settles: what it saw, and how the keys stood before it.
pub spec data Settling {
  seen: Snapshot,
  down: List<u64>,
  stuck_keys: List<u64>,
  off: List<u64>,
  debouncers: List<Debouncer>,
  scan: Span,
  delay: Duration,
}

// Whether the scan debounced this key's change, given whether it queued the key's event, and the
// timers that it left.
pub spec fn Settling.debounces(self, key: Key, is_queued: Bool, after: [Debouncer]) -> Bool {
  is_changed = has_changed(@seen, @down, @stuck_keys, @off, key)
  is_debounced(timer(@debouncers, key), is_changed, @scan, @delay, is_queued, timer(after, key))
}

// Queues the changes that have lasted for `delay`, and returns whether any others are being timed.
pub fn settle(
  seen: Snapshot,
  stuck_keys: [u64],
  off: [u64],
  edit debouncers: [Debouncer],
  edit reporter: Reporter,
  scan: Span,
  delay: Duration,
) -> Bool {
  require debouncers.size == seen.readings.size, reporter.down.size == debouncers.size
  require stuck_keys.size == debouncers.size, off.size == debouncers.size
  proved require not reporter.has_due
  spec settling = Settling {
    seen,
    down: old reporter.down,
    stuck_keys,
    off,
    debouncers: old debouncers,
    scan,
    delay,
  }

  claim reporter.down == old reporter.down
  claim every key: Key { settling.debounces(key, reporter.is_due(key), debouncers) }
  claim result or every key: Key { timer(debouncers, key) is none }
  claim never allocates

  var waiting: u64 = 0
  for row in 0..debouncers.size {
    invariant every later in row..debouncers.size {
      debouncers[later] == (old debouncers)[later] and reporter.due[later] == 0
    }

    invariant every key: Key {
      if key.row < row { settling.debounces(key, reporter.is_due(key), debouncers) }
    }

    invariant waiting != 0 or every done in 0..row { debouncers[done].waiting == 0 }

    // Most rows read just as the caller has been told.
    down = reporter.down[row]
    if ((seen.readings[row] ^ down) | debouncers[row].waiting) == 0 { continue }

    // What's debounced is being certain, and not just reading closed. Otherwise a ghost would get
    // through in any one scan that missed its loop.
    closing = seen.certain[row] & ~down & ~stuck_keys[row] & ~off[row]
    changed = closing | (down & ~seen.readings[row])
    if (changed | debouncers[row].waiting) == 0 { continue }
    reporter.queue(row, debouncers[row].settle(changed, scan, delay))
    waiting |= debouncers[row].waiting
  }

  waiting != 0
}
