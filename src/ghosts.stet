// Decides which of the keys that read closed really are.
//
// A key can be a ghost if current has a detour around it: out of its row by another switch, and on
// through other rows to its column. Most scanners only look for a rectangle, but where a grid has
// empty crossings, the shortest such loop may have six corners or more.
//
// The rows are read one after another, so a switch that moves during a scan can be in one row's
// reading and missing from the next. So the search doesn't ask whether each switch of a detour was
// seen closed. It's enough that the switch's row was seen to touch one of the same columns. In a
// scan during which nothing moved, those are the same thing.
import ./masks { Line }

// Returns the keys of a row that read closed, and that no other switches could explain. `switches`
// and `readings` have a mask of columns for each row.
pub fn certain_keys(switches: [u64], readings: [u64], row: Line) -> u64 {
  require row < switches.size <= masks.max_lines, readings.size == switches.size

  keys = readings[row] & switches[row]
  if not masks.has_several(keys) { return keys }

  var groups = Groups {}
  for other in 0..switches.size {
    columns = link(switches, readings, row, other)
    if masks.has_several(columns) { groups.join(columns) }
  }

  // Two keys whose columns are joined by other rows are on a loop.
  var certain = keys
  for group in groups.all[..groups.count] {
    if masks.has_several(group & keys) { certain &= ~group }
  }

  certain
}

// Returns the columns that `other` may have joined together while `row` was read.
fn link(switches: [u64], readings: [u64], row: Line, other: Line) -> u64 {
  require row < switches.size, other < switches.size, readings.size == switches.size

  is_touching = other != row and (readings[other] & readings[row]) != 0
  if is_touching { switches[other] & readings[row] } else { 0 }
}

// Sets of columns that are joined together. No column is in two of the first `count`.
type Groups { all: [u64; masks.max_lines] = [0; masks.max_lines], count: Size = 0 }

// Makes one group of these columns, and of every group that has any of them.
fn Groups.join(edit self, columns: u64) {
  require @count < masks.max_lines

  var joined = columns, kept = 0
  for at in 0..@count {
    group = @all[at]
    if (group & columns) != 0 {
      joined |= group
    } else {
      @all[kept] = group
      kept += 1
    }
  }

  @all[kept] = joined
  @count = kept + 1
}
