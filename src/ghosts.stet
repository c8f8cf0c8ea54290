// Decides which of the keys that read closed really are.
//
// A key can be a ghost if current has a detour around it: out of its row by another switch, and on
// through other rows to its column. Most scanners only look for a rectangle, but where a grid has
// empty crossings, the shortest such loop may have six corners or more.
//
// The rows are read one after another, so a switch that moves during a scan can be in one row's
// reading and missing from the next. So the search doesn't ask whether each switch of a detour was
// seen closed. It's enough that the switch's row was seen to touch one of the same columns. In a
// scan during which nothing moved, those are the same thing.
import ./masks { Line }

// Returns the keys of a row that read closed, and that no other switches could explain. `switches`
// and `readings` have a mask of columns for each row.
pub fn certain_keys(switches: [u64], readings: [u64], row: Line) -> u64 {
  require row < switches.size <= masks.max_lines, readings.size == switches.size

  keys = readings[row] & switches[row]
  if not masks.has_several(keys) { return keys }

  // A key is certain unless some other row links its column to another.
  var linked: u64 = 0
  for other in 0..switches.size {
    columns = link(switches, readings, row, other)
    if masks.has_several(columns) { linked |= columns }
  }

  var certain = keys & ~linked, undecided = keys & linked
  while undecided != 0 {
    group = linked_group(switches, readings, row, masks.first(undecided))
    if not masks.has_several(group & keys) { certain |= group & keys }
    undecided &= ~group
  }

  certain
}

// Returns the columns that `other` may have joined together while `row` was read.
fn link(switches: [u64], readings: [u64], row: Line, other: Line) -> u64 {
  require row < switches.size, other < switches.size, readings.size == switches.size

  is_touching = other != row and (readings[other] & readings[row]) != 0
  if is_touching { switches[other] & readings[row] } else { 0 }
}

// Returns a column, and all those that it may be joined to without passing through `row`.
fn linked_group(switches: [u64], readings: [u64], row: Line, column: Line) -> u64 {
  require row < switches.size <= masks.max_lines, readings.size == switches.size

  var group = masks.only(column)
  loop {
    before = group
    for other in 0..switches.size {
      columns = link(switches, readings, row, other)
      if (columns & group) != 0 { group |= columns }
    }

    if group == before { return group }
  }
}
