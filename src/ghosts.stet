// Decides which of the keys that read closed really are.
//
// A key can be a ghost if current has a detour around it: out of its row by another switch, and on
// through other rows to its column. Most scanners only look for a rectangle, but where a grid has
// empty crossings, the shortest such loop may have six corners or more.
//
// The rows are read one after another, so a switch that moves during a scan can be in one row's
// reading and missing from the next. So the search doesn't ask whether each switch of a detour was
// seen closed. It's enough that the switch's row was seen to touch one of the same columns. In a
// scan during which nothing moved, those are the same thing.
import ./detours { Hop }
import ./groups { Groups }
import ./layout { Key }
import ./masks { Line, has }

// Sets `certain` to the keys that read closed, and that no other switches could explain. Each list
// has a mask of columns for each row.
pub fn find_certain(switches: [u64], readings: [u64], edit certain: [u64]) {
  require switches.size <= masks.max_lines,
    readings.size == switches.size,
    certain.size == switches.size
  claim are_beyond_doubt(switches, readings, certain)
  claim never allocates
  claim terminates

  for row in 0..certain.size { certain[row] = certain_keys(switches, readings, row) }
}

fn certain_keys(switches: [u64], readings: [u64], row: Line) -> u64 {
  require row < switches.size <= masks.max_lines, readings.size == switches.size
  claim every column: Line {
    if has(result, column) {
      detours.is_beyond_doubt(switches, readings, Key { row, column })
    }
  }

  keys = readings[row] & switches[row]
  if not masks.has_several(keys) { return keys }

  var linked = Groups.new()
  for other in 0..switches.size {
    invariant linked.count <= other and has_links(linked, switches, readings, row, other)

    columns = link(switches, readings, row, other)
    if masks.has_several(columns) { linked.join(columns) }
  }

  // Two keys whose columns are joined by other rows are on a loop.
  certain = keys & ~linked.paired(keys)
  prove every column: Line, hops: [Hop] {
    if has(certain, column) {
      not detours.is_detour(switches, readings, Key { row, column }, hops)
    }
  } by {
    path_stays_in_group(switches, readings, Key { row, column }, hops, linked)
  }

  certain
}

// Returns the columns that `other` may have joined together while `row` was read.
fn link(switches: [u64], readings: [u64], row: Line, other: Line) -> u64 {
  require row < switches.size, other < switches.size, readings.size == switches.size
  claim every a: Line, b: Line {
    if links(switches, readings, row, other, a, b) { has(result, a) and has(result, b) }
  }

  is_touching = other != row and (readings[other] & readings[row]) != 0
  if is_touching { switches[other] & readings[row] } else { 0 }
}

pub spec fn are_beyond_doubt(switches: [u64], readings: [u64], keys: [u64]) -> Bool {
  every key: Key {
    if layout.includes(keys, key) { detours.is_beyond_doubt(switches, readings, key) }
  }
}

// Whether the groups join all that the rows before `end` link.
spec fn has_links(linked: Groups, switches: [u64], readings: [u64], row: Line, end: Int) -> Bool {
  every other: Line, a: Line, b: Line {
    if other < end and a != b and links(switches, readings, row, other, a, b) { linked.joins(a, b) }
  }
}

spec fn links(switches: [u64], readings: [u64], row: Line, other: Line, a: Line, b: Line) -> Bool {
  detours.is_hop(switches, readings, row, a, Hop { row: other, column: b })
    and layout.includes(readings, Key { row, column: a })
}

// A path never leaves the group that it starts in, so it can only end at a key that's paired.
proof fn path_stays_in_group(
  switches: [u64],
  readings: [u64],
  key: Key,
  hops: [Hop],
  linked: Groups,
) {
  require has_links(linked, switches, readings, key.row, switches.size)

  spec end = detours.end_column(key, hops)
  claim if layout.includes(readings, key) and detours.is_path(switches, readings, key, hops) {
    end == key.column or linked.joins(key.column, end)
  }

  if hops.size == 0 { return }
  earlier = hops[..hops.size - 1]
  from = detours.end_column(key, earlier)
  path_stays_in_group(switches, readings, key, earlier, linked)

  groups.joining_is_transitive(linked, key.column, from, end)
}
