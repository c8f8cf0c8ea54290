// A scanner for a keyboard whose switches are wired in rows and columns, with no diodes.

pub module

must only panic explicitly

import ./src/layout
import ./src/masks

pub type Line = masks.Line

pub type Key = layout.Key
pub type Layout = layout.Layout
pub type LayoutError = layout.LayoutError

// The pins and the timer of a keyboard. In a mask, bit 0 is the first row or column, and a set bit
// means "active", whichever voltage that is on the board.
pub port Grid {
  // Drives these rows and lets the others float. It returns once the columns have settled.
  drive(rows: u64)

  // Returns the columns that are connected to a driven row. Columns that have no key are ignored.
  read() -> u64

  // The time since any fixed moment, such as power-on. It never goes back.
  now() -> Duration

  // Returns when `now` has reached this time, which it may have already.
  pause_until(time: Duration) within forever -> done
}
