// A slow, plain model of stuck keys, dozing and keys that are off, by the rules in README.md and
// NOTES.md. It keeps a record for each key, and no masks. The contacts only move between scans.
import random
import ../keymatrix { Event, Grid, Key, Timing }
import ./circuit
import ./runs { Keyboard, key, take_events }

type KeyState {
  key: Key,
  is_down: Bool = false,
  is_in_doubt: Bool = false,
  is_stuck: Bool = false,
  is_off: Bool = false,

  // When each of these was first seen, in the run of scans that shows it.
  closed_since: Duration? = none,
  open_since: Duration? = none,
  certain_since: Duration? = none,
}

fn KeyState.is_held_back(self) -> Bool { @is_in_doubt and not (@is_down or @is_stuck or @is_off) }

type Model {
  timing: Timing,
  keys: List<KeyState>,
  pressed_at: Duration? = none,
  read_closed: List<Key> = [],
  alone_since: Duration? = none,
  is_dozing: Bool = false,
}

fn has_run(since: Duration?, time: Duration?, now: Duration) -> Bool {
  since is some(start) and time is some(needed) and now - start >= needed
}

// Takes the switches that are really closed during a scan, and returns its events.
fn Model.scan(edit self, closed: [Key], start: Duration, end: Duration) -> List<Event> {
  switches = @keys.map(state => state.key)
  read_closed = switches.filter(switch => circuit.reads_closed(closed, switch))
  var released = Set<Key>(), presses = List<Event>()
  for edit state in @keys {
    if read_closed.has(state.key) {
      (state.closed_since, state.open_since) = (state.closed_since else end, none)
    } else if has_run(state.open_since, @timing.debounce, start) {
      if state.is_down { released.add(state.key) }
      (state.is_down, state.is_stuck, state.closed_since) = (false, false, none)
    } else {
      state.open_since = state.open_since else end
    }

    is_certain = circuit.is_certain(switches, closed, state.key)
    state.is_in_doubt = read_closed.has(state.key) and not is_certain
    if state.is_down or state.is_stuck or state.is_off or not is_certain {
      state.certain_since = none
    } else if has_run(state.certain_since, @timing.debounce, start) {
      presses.push(:press(state.key))
      (state.is_down, state.certain_since) = (true, none)
    } else {
      state.certain_since = state.certain_since else end
    }
  }

  if presses.size > 0 { @pressed_at = start }
  is_typing = @pressed_at is not none and not has_run(@pressed_at, @timing.stuck_after, start)
  for edit state in @keys {
    if (state.is_down or state.is_held_back() or state.is_off)
        and read_closed.has(state.key)
        and has_run(state.closed_since, @timing.stuck_after, start)
        and not is_typing {
      if state.is_down { released.add(state.key) }
      (state.is_down, state.is_stuck) = (false, true)
    }
  }

  stuck = @keys.filter(state => state.is_stuck).map(state => state.key)
  is_alone = stuck.size > 0 and stuck == read_closed
  if read_closed != @read_closed { @alone_since = none }
  @alone_since = if is_alone { @alone_since else start } else { none }
  @is_dozing = has_run(@alone_since, @timing.sleep_after, start)
    and read_closed == @read_closed
    and released.size == 0
    and @keys.all(state => state.is_stuck or state.closed_since is none)
  @read_closed = read_closed
  switches.filter(switch => released.has(switch)).map(switch => Event.release(switch)) + presses
}

fn Model.release_all(edit self) -> List<Event> {
  var releases = List<Event>()
  for edit state in @keys {
    if state.is_down { releases.push(:release(state.key)) }
    (state.is_down, state.certain_since) = (false, none)
  }

  releases
}

fn Model.set_off(edit self, place: Key, is_off: Bool) {
  edit state = @keys.first_where(one => one.key == place) else return
  if state.is_off != is_off { (state.is_off, state.certain_since) = (is_off, none) }
}

test "the scanner agrees with a plain model, with any timing, stalls and release_all" (seed: u64) {
  var rng = random.new(seed), closed = List<Key>()
  timing = Timing {
    debounce: rng.below(4) * 1ms,
    repeat: none,
    sleep_after: if rng.below(8) == 0 { none } else { rng.below(8) * 1ms },
    stuck_after: if rng.below(8) == 0 { none } else { (1 + rng.below(12)) * 1ms },
    doze_every: (1 + rng.below(8)) * 500us,
  }

  switches = [key(0, 0), key(0, 1), key(0, 2), key(1, 0), key(1, 1), key(3, 1), key(3, 2)]
  var board = Keyboard.new("xxx \n xx. \n ... \n .xx", timing)
  var model = Model { timing, keys: switches.map(switch => KeyState { key: switch }) }
  turns_keys_off = each(false, true)
  for _ in 0..60 {
    for _ in 0..rng.below(3) {
      moved = switches[rng.below(switches.size)]
      if closed.has(moved) { closed.retain(other => other != moved) } else { closed.push(moved) }
      board.grid.set_contact(moved, closed.has(moved), 0s)
    }

    for _ in 0..if rng.below(3) == 0 { 20 } else { 1 + rng.below(3) } {
      stall = if rng.below(20) == 0 { rng.below(15) * 1ms } else { 0s }
      start = (board.grid.time.ms() + 1) * 1ms + stall
      reads = board.grid.reads
      was_dozing = model.is_dozing
      with Grid = edit board.grid {
        _ = Grid.pause_until(start)
        board.scanner.scan()
      }

      expect take_events(edit board.scanner) == model.scan(closed, start, board.grid.time)
      if rng.below(50) == 0 {
        board.scanner.release_all()
        expect take_events(edit board.scanner) == model.release_all()
      }

      // Some of these places have no key.
      while turns_keys_off and rng.below(4) == 0 {
        (place, is_off) = (key(rng.below(5), rng.below(4)), rng.below(2) == 0)
        if is_off { board.scanner.turn_off(place) } else { board.scanner.turn_on(place) }
        model.set_off(place, is_off)
        expect board.scanner.is_off(place) == (is_off and switches.has(place))
      }

      expect board.scanner.is_dozing() == model.is_dozing
      if was_dozing and model.is_dozing {
        expect board.grid.reads - reads <= Set.of(model.read_closed.map(one => one.row)).size + 1
      }

      for state in model.keys {
        expect board.scanner.is_down(state.key) == state.is_down
        expect board.scanner.is_stuck(state.key) == state.is_stuck
        expect board.scanner.is_off(state.key) == state.is_off
        if state.is_stuck { expect not board.scanner.is_idle() }
        expect board.scanner.is_held_back(state.key) == state.is_held_back()
      }
    }
  }
}
