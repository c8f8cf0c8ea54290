// The terms that the Scanner's claims share. Each one that takes `before` compares the scanner
// after a call with the one before it, and `end` is when that call's scan ended.
part of keymatrix

// What an event may be. Presses and releases alternate, a ghost or a key that's off types nothing,
// and a release needs a reason. A stuck key gives no event, and one that was down is stuck by the
// time that its release arrives.
spec fn Scanner.may_give(self, before: Scanner, event: Event?) -> Bool {
  reporter.is_step(before.reporter.down, event, @reporter.down) and match event {
    some(:press(key) | :repeat(key)) => {
      is_certain = detours.is_beyond_doubt(@seen.layout.switches, @seen.readings, key)
      is_certain and not (@is_off(key) or before.is_stuck(key))
    }
    some(:release(key)) => {
      has_reason = not @seen.reads_closed(key) or before.is_releasing_all or @is_stuck(key)
      has_reason and not before.is_stuck(key)
    }
    none => true
  }
}

// Whether a key's press or release is still queued, or is the event that was just taken.
spec fn Scanner.is_kept(self, key: Key, taken: Event?) -> Bool {
  @reporter.is_due(key) or taken == :press(key) or taken == :release(key)
}

// Whether the presses and releases that were waiting are kept, and no others.
spec fn Scanner.keeps_events(self, before: Scanner, taken: Event?) -> Bool {
  every key: Key { before.reporter.is_due(key) == @is_kept(key, taken) }
}

// Whether, stuck keys apart, the scan queued an event for just those keys whose change has lasted
// for the debounce time, and is timing the other changes.
spec fn Scanner.has_debounced(self, before: Scanner, end: Duration, taken: Event?) -> Bool {
  settling = Settling {
    seen: @seen,
    down: before.reporter.down,
    stuck_keys: @stuck.keys,
    off: @off,
    debouncers: before.debouncers,
    scan: Span { start: @scanned_at, end },
    delay: @timing.debounce,
  }

  every key: Key {
    settling.debounces(key, @is_kept(key, taken) and not @stuck.has(key), @debouncers)
  }
}

// Whether every change is being timed, and is still inside its debounce time.
spec fn Scanner.is_still_debouncing(self, before: Scanner) -> Bool {
  every key: Key {
    if has_changed(@seen, @reporter.down, @stuck.keys, @off, key) {
      match timer(before.debouncers, key) {
        some(since) => timer(@debouncers, key) == since and @scanned_at - since < @timing.debounce
        none => timer(@debouncers, key) is not none
      }
    }
  }
}

spec fn Scanner.last_press(self) -> Duration { @reporter.last_press(@scanned_at) }

// Whether the scan timed each key's hold, and made it stuck or freed it, by the rule.
spec fn Scanner.has_timed_holds(self, before: Scanner, end: Duration) -> Bool {
  (down, scan) = (before.reporter.down, Span { start: @scanned_at, end })
  every key: Key {
    @stuck.follows(before.stuck, @seen, down, @off, scan, @timing.debounce, @last_press(), key)
  }
}

// Whether the same keys are stuck, and each one's time toward being stuck or freed runs on.
spec fn Scanner.keeps_stuck_keys(self, before: Scanner) -> Bool {
  identical(@stuck, before.stuck) and @last_press() == before.last_press()
}

// Whether the next scan is due one interval after the last began.
spec fn Scanner.is_paced(self) -> Bool {
  doze_every = max(@timing.scan_every, @timing.doze_every)
  @next_scan == @scanned_at + if @doze.is_on { doze_every } else { @timing.scan_every }
}
