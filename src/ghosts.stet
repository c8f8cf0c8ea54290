// Decides which of the keys that read closed really are.
//
// A key can be a ghost if current has a detour around it: out of its row by another switch, and on
// through other rows to its column. Most scanners only look for a rectangle, but where a grid has
// empty crossings, the shortest such loop may have six corners or more.
//
// The rows are read one after another, so a switch that moves during a scan can be in one row's
// reading and missing from the next. So the search doesn't ask whether each switch of a detour was
// seen closed. It's enough that the switch's row was seen to touch one of the same columns. In a
// scan during which nothing moved, those are the same thing.
part proofs/ghosts

import ./detours { Hop, Route }
import ./groups { Groups }
import ./layout { Key }
import ./masks { Line, has }

// Sets `certain` to the keys that read closed, and that no other switches could explain. Each list
// has a mask of columns for each row.
pub fn find_certain(switches: [u64], readings: [u64], edit certain: [u64]) {
  require switches.size <= masks.max_lines,
    readings.size == switches.size,
    certain.size == switches.size
  claim match_detours(switches, readings, certain)
  claim never allocates
  claim terminates

  for row in 0..certain.size { certain[row] = certain_keys(switches, readings, row) }
}

fn certain_keys(switches: [u64], readings: [u64], row: Line) -> u64 {
  require row < switches.size <= masks.max_lines, readings.size == switches.size
  claim every column: Line {
    has(result, column) == detours.is_beyond_doubt(switches, readings, Key { row, column })
  }

  keys = readings[row] & switches[row]
  if not masks.has_several(keys) { return keys }

  var linked = Groups.new()
  for other in 0..switches.size {
    // The groups join every two columns that an earlier row links, or a ghost could be missed.
    invariant linked.count <= other and has_links(linked, switches, readings, row, other)

    // The groups join no more than that, or a key would be held back for nothing.
    invariant has_only_paths(linked, switches, readings, row)

    columns = link(switches, readings, row, other)
    if not masks.has_several(columns) { continue }
    spec before = linked
    linked.join(columns)
    proof joining_adds_only_paths(switches, readings, row, other, columns, before, linked)
  }

  // Two keys whose columns are joined by other rows are on a loop.
  certain = keys & ~linked.paired(keys)
  prove every column: Line, route: Route {
    if has(certain, column) {
      not detours.is_detour(switches, readings, Key { row, column }, route.hops)
    }
  } by {
    path_stays_in_group(switches, readings, Key { row, column }, route.hops, linked)
  }

  prove every a: Line, b: Line {
    if a != b and has(keys, a) and has(keys, b) and linked.joins(a, b) {
      not detours.is_beyond_doubt(switches, readings, Key { row, column: a })
    }
  } by {
    detours.path_leads_to_its_end(switches, readings, Key { row, column: a }, Route { hops: [] })
    prove detours.leads_to(switches, readings, Key { row, column: a }, b)

    // The path from a to b is the detour. Without this, finding that takes a long search.
    unfold detours.leads_to(switches, readings, Key { row, column: a }, b)
  }

  certain
}

// Returns the columns that `other` may have joined together while `row` was read.
fn link(switches: [u64], readings: [u64], row: Line, other: Line) -> u64 {
  require row < switches.size, other < switches.size, readings.size == switches.size
  claim every a: Line, b: Line {
    links(switches, readings, row, other, a, b) == (has(result, a) and has(result, b))
  }

  spec shared = readings[other] & readings[row]
  prove if shared != 0 {
    has(readings[row], masks.first(shared)) and has(readings[other], masks.first(shared))
  }

  is_touching = other != row and (readings[other] & readings[row]) != 0
  if is_touching { switches[other] & readings[row] } else { 0 }
}

// Whether these are the keys that are beyond doubt, with none added and none left out.
pub spec fn match_detours(switches: [u64], readings: [u64], keys: [u64]) -> Bool {
  every key: Key {
    layout.includes(keys, key) == detours.is_beyond_doubt(switches, readings, key)
  }
}
