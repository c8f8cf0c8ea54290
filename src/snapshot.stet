// What the last scan saw.
part proofs/snapshot

import ../keymatrix { Grid }
import ./detours
import ./ghosts
import ./layout { Key, Layout }
import ./masks { Line }
import ./wiring

pub type Snapshot {
  pub readonly layout: Layout,

  // For each row, the columns that read closed, and the keys among them that can't be ghosts.
  pub readonly readings: List<u64>,
  pub readonly certain: List<u64>,
  pub readonly is_any_closed: Bool = false,
}
  claim @readings.size == @layout.switches.size and @certain.size == @readings.size
  claim ghosts.match_detours(@layout.switches, @readings, @certain)
  claim @is_any_closed == @readings.any(columns => columns != 0)
  claim every row, switches in @layout.switches {
    if switches == 0 { @readings[row] == 0 }
  }

// Makes a snapshot in which every switch is open.
pub fn Snapshot.new(layout: Layout) -> Snapshot {
  open = List.filled(layout.switches.size, u64(0))
  Snapshot { layout, readings: open, certain: open }
}

// Reads the grid, and returns whether any read differs from the last scan. A look is for when a
// change is unlikely: it reads the open rows together, and only goes through them if that finds
// one.
pub fn Snapshot.refresh(edit self, is_look: Bool) -> Bool uses Grid {
  claim @layout == old @layout
  claim result or (@readings == old @readings and @certain == old @certain)
  claim before Grid.drive(rows) { (rows & ~(old @layout).used_rows) == 0 }
  claim before Grid.read() { Grid.drive.calls.size == Grid.read.calls.size + 1 }
  claim Grid.read called and @is_from(Grid.drive.calls, Grid.read.calls)

  // If every switch was open, one read of all the rows together shows whether they still are.
  if not @is_any_closed and read_rows(@layout, @layout.used_rows) == 0 { return false }
  var changes: u64 = 0, closed: u64 = 0, left = @layout.used_rows
  open_rows = if is_look { @open_rows() } else { 0 }
  if open_rows != 0 {
    // This counts as a change even if it's a bounce, and is over by the time its own row is read.
    changes = read_rows(@layout, open_rows)
    if changes == 0 { left &= ~open_rows }
  }

  while left != 0 {
    invariant @readings.size == old @readings.size
    invariant changes != 0 or every at in 0..@readings.size { @readings[at] == (old @readings)[at] }
    invariant (left & ~@layout.used_rows) == 0
    invariant (closed != 0)
      == any done in 0..@readings.size { not masks.has(left, done) and @readings[done] != 0 }
    invariant every at, keys in @layout.switches {
      if keys == 0 { @readings[at] == 0 }
    }

    invariant Grid.drive.calls.size == Grid.read.calls.size
    invariant every done in 0..@readings.size {
      masks.has(left, done)
        or is_read(@layout, Grid.drive.calls, Grid.read.calls, done, @readings[done])
    }

    row = masks.first(left)
    left = masks.without_first(left)
    reading = read_rows(@layout, masks.only(row))
    changes |= reading ^ @readings[row]
    closed |= reading
    @readings[row] = reading
  }

  @is_any_closed = closed != 0
  if changes != 0 {
    ghosts.find_certain(@layout.switches, @readings, edit @certain)
  }

  changes != 0
}

// The rows that have keys, and in which nothing read closed.
fn Snapshot.open_rows(self) -> u64 {
  claim (result & ~@layout.used_rows) == 0
  claim every row, reading in @readings {
    masks.has(result, row) == (masks.has(@layout.used_rows, row) and reading == 0)
  }

  var rows = @layout.used_rows
  for row, reading in @readings {
    invariant every at in 0..@readings.size {
      masks.has(rows, at)
        == (masks.has(@layout.used_rows, at) and (at >= row or @readings[at] == 0))
    }

    if reading != 0 { rows &= ~masks.only(row) }
  }

  rows
}

fn read_rows(map: Layout, rows: u64) -> u64 {
  Grid.drive(rows)
  Grid.read() & map.used_columns
}

pub fn Snapshot.reads_closed(self, key: Key) -> Bool { layout.includes(@readings, key) }

// An empty crossing can read closed too, but it isn't a key.
pub spec fn Snapshot.is_closed_key(self, key: Key) -> Bool {
  @layout.has(key) and @reads_closed(key)
}

pub fn Snapshot.is_certain(self, key: Key) -> Bool {
  claim result == detours.is_beyond_doubt(@layout.switches, @readings, key)

  layout.includes(@certain, key)
}

// Whether each row's reading is what the pins gave while just that row was driven, or is empty
// because they gave nothing while it was driven along with others.
pub spec fn Snapshot.is_from(
  self,
  drives: [CallOf<Grid.drive>],
  reads: [CallOf<Grid.read>],
) -> Bool {
  every row, reading in @readings { is_read(@layout, drives, reads, row, reading) }
}

// Drives and reads take turns, so each read goes with the drive in the same position.
spec fn is_read(
  map: Layout,
  drives: [CallOf<Grid.drive>],
  reads: [CallOf<Grid.read>],
  row: Line,
  columns: u64,
) -> Bool {
  not masks.has(map.used_rows, row) or any at in 0..min(drives.size, reads.size) {
    rows = drives[at].args.rows
    (rows == masks.only(row) or (columns == 0 and masks.has(rows, row)))
      and reads[at].result is some(pins)
      and (pins & map.used_columns) == columns
  }
}

// Whether the pins answered as a grid with no diodes would, if just the switches in `closed` were
// closed throughout. A column that has no key may read as anything.
pub spec fn pins_show(
  map: Layout,
  closed: [u64],
  drives: [CallOf<Grid.drive>],
  reads: [CallOf<Grid.read>],
) -> Bool {
  wiring.is_subset(closed, map.switches) and every at in 0..min(drives.size, reads.size) {
    if reads[at].result is some(pins) {
      wiring.are_active(closed, drives[at].args.rows, pins & map.used_columns)
    }
  }
}

// Whether every closed switch reads closed, and the certain keys are the closed ones that the other
// switches that read closed couldn't explain.
pub spec fn Snapshot.is_right_about(self, closed: [u64]) -> Bool {
  wiring.is_still(@layout.switches, closed, @readings)
    and wiring.is_subset(closed, @readings)
    and wiring.is_subset(@certain, closed)
    and every key: Key, others: List<u64> {
      if wiring.are_the_others(@layout.switches, @readings, key, others) {
        @is_certain(key) == (layout.includes(closed, key) and not wiring.conducts(others, key))
      }
    }
}
