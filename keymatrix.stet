// A scanner for a keyboard whose switches are wired in rows and columns, with no diodes.

pub module

must only panic explicitly

import ./src/layout
import ./src/masks

pub type Line = masks.Line

pub type Key = layout.Key
pub type Layout = layout.Layout
pub type LayoutError = layout.LayoutError
