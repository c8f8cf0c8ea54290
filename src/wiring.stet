// How current flows through a grid with no diodes, and what that means for the keys that a scan
// finds. This is only for claims. `closed` is the switches that really are closed, which the
// scanner never sees.
part proofs/spreading, proofs/wiring

import ./detours { Hop, Route, is_beyond_doubt, leads_to }
import ./layout { Key, includes }
import ./masks { Line, has }

// Whether driving a crossing's row makes its column active.
pub spec fn conducts(closed: [u64], crossing: Key) -> Bool {
  opaque
  any route: Route { carries(closed, crossing, route.hops) }
}

// Current reaches a column through a closed switch in the driven row, or else from a column that it
// has reached already, through two closed switches in some other row.
spec fn carries(closed: [u64], crossing: Key, hops: [Hop]) -> Bool {
  if hops.size == 0 { return includes(closed, crossing) }
  hop = hops[hops.size - 1]
  bridges(closed, hop.row, hop.column, crossing.column)
    and carries(closed, Key { row: crossing.row, column: hop.column }, hops[..hops.size - 1])
}

spec fn bridges(closed: [u64], row: Line, a: Line, b: Line) -> Bool {
  includes(closed, Key { row, column: a }) and includes(closed, Key { row, column: b })
}

// Whether these are the columns that are active while these rows are driven.
pub spec fn are_active(closed: [u64], driven: u64, columns: u64) -> Bool {
  every column: Line {
    has(columns, column)
      == any row: Line { has(driven, row) and conducts(closed, Key { row, column }) }
  }
}

pub spec fn is_subset(keys: [u64], all: [u64]) -> Bool {
  every key: Key {
    if includes(keys, key) { includes(all, key) }
  }
}

// Whether these are the readings of a grid on which nothing moved during the scan.
pub spec fn is_still(switches: [u64], closed: [u64], readings: [u64]) -> Bool {
  is_subset(closed, switches)
    and every crossing: Key { includes(readings, crossing) == conducts(closed, crossing) }
}

// Whether these are all the switches that read closed, apart from `key`.
pub spec fn are_the_others(switches: [u64], readings: [u64], key: Key, others: [u64]) -> Bool {
  every other: Key {
    includes(others, other)
      == (other != key and includes(switches, other) and includes(readings, other))
  }
}

// A switch that's really open is never certain.
pub proof fn no_ghost_is_certain(switches: [u64], closed: [u64], readings: [u64], key: Key) {
  require is_still(switches, closed, readings)
  claim if is_beyond_doubt(switches, readings, key) { includes(closed, key) }

  closed_switches_conduct(closed)
  if not includes(closed, key) {
    explained_key_is_in_doubt(switches, closed, readings, key, closed)
  }
}

// A key is certain just when it's really closed, and the other switches that read closed couldn't
// make it read so.
pub proof fn only_explained_keys_are_held_back(
  switches: [u64],
  closed: [u64],
  readings: [u64],
  key: Key,
  others: [u64],
) {
  require is_still(switches, closed, readings), are_the_others(switches, readings, key, others)
  claim is_beyond_doubt(switches, readings, key)
    == (includes(closed, key) and not conducts(others, key))

  closed_switches_conduct(closed)

  // Current that could go around the key makes a detour, and a detour would let it.
  explained_key_is_in_doubt(switches, closed, readings, key, others)
  prove every route: Route {
    if includes(readings, key) and detours.is_detour(switches, readings, key, route.hops) {
      conducts(others, key)
    }
  } by {
    closed_switches_conduct(others)
    path_conducts(switches, closed, readings, key, others, route.hops)
  }
}
