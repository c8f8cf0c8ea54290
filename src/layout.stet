// The map of a grid, which says where its switches are.
import ./masks { Line, max_lines }

// A crossing of a row and a column. Both count from 0.
pub data Key { row: Line, column: Line }

pub type Layout {
  // For each row, the columns where it has a switch.
  pub readonly switches: List<u64>,

  // The rows and the columns that have any switch. The others may not be wired at all.
  pub readonly used_rows: u64,
  pub readonly used_columns: u64,
} where switches.size <= max_lines
  claim every row, columns in @switches {
    (columns & ~@used_columns) == 0 and (columns == 0 or masks.has(@used_rows, row))
  }

  // A line that has no switch is never counted as used.
  claim every line: Line {
    (not masks.has(@used_rows, line) or (line < @switches.size and @switches[line] != 0))
      and (not masks.has(@used_columns, line)
        or any columns in @switches { masks.has(columns, line) })
  }

pub type LayoutError =
  | no_keys
  | too_many_rows
  | too_many_columns(Line)  // This holds the row.
  | uneven_row(Line)
  | unknown_mark(Key)

LayoutError is Shown {
  fn text(self) -> Text {
    match self {
      :no_keys => "the layout has no keys"
      :too_many_rows => "the layout has more than {max_lines} rows"
      :too_many_columns(row) => "row {row} has more than {max_lines} columns"
      :uneven_row(row) => "row {row} isn't as long as row 0"
      :unknown_mark(key) => "row {key.row}, column {key.column} is neither 'x' nor '.'"
    }
  }
}

// Makes a layout from a mask for each row, where bit c is set if column c has a switch.
pub fn Layout.from_masks(switches: [u64]) -> Layout fails LayoutError {
  claim succeeds == (switches.size <= max_lines and switches.any(columns => columns != 0))
  claim if succeeds { result.switches == switches }

  if switches.size > max_lines { fail :too_many_rows }
  var used_rows: u64 = 0, used_columns: u64 = 0
  for row, columns in switches {
    if columns != 0 { used_rows |= masks.only(row) }
    used_columns |= columns
  }

  if used_columns == 0 { fail :no_keys }
  Layout { switches, used_rows, used_columns }
}

// Reads a drawing that has a line for each row, with "x" for a switch and "." for an empty
// crossing. Spaces and blank lines are ignored, and a line can end in LF, CR or both.
pub fn Layout.parse(drawing: Str) -> Layout fails LayoutError {
  var switches = List<u64>(), width = 0
  for line in drawing.replace("\r", "\n").lines() {
    if line.is_blank() { continue }
    row = Line.of(switches.size) else fail :too_many_rows
    marks = line.bytes.filter(mark => not mark.is_space())
    switches.push(parse_row(marks, row))

    // A mark that was left out would move the rest of the row's keys to the wrong columns.
    if row == 0 { width = marks.size } else if marks.size != width { fail :uneven_row(row) }
  }

  Layout.from_masks(switches)
}

fn parse_row(marks: [u8], row: Line) -> u64 fails LayoutError {
  var columns: u64 = 0
  for place, mark in marks {
    column = Line.of(place) else fail :too_many_columns(row)
    match mark {
      'x' | 'X' => columns |= masks.only(column)
      '.' => {}
      else => fail :unknown_mark(Key { row, column })
    }
  }

  columns
}

// Whether there's a switch at this crossing.
pub fn Layout.has(self, key: Key) -> Bool { includes(@switches, key) }

// Whether a key is in a set that has a mask for each row.
pub fn includes(rows: [u64], key: Key) -> Bool {
  claim result == (rows.get(key.row) is some(columns) and has_bit(columns, key.column))

  key.row < rows.size and masks.has(rows[key.row], key.column)
}
