// Sets of rows or columns, kept as the bits of one word. Bit 0 is the first row or column.

// The number of bits in a mask, and so the most rows or columns that a grid can have.
pub const max_lines = 64

// The number of a row or a column.
pub type Line = Int where 0 <= it < max_lines

pub fn only(line: Line) -> u64 {
  claim every other in 0..64 { has_bit(result, other) == (other == line) }

  u64(1) << line
}

pub fn has(mask: u64, line: Line) -> Bool {
  claim result == has_bit(mask, line)

  ((mask >> line) & 1) == 1
}

pub fn has_several(mask: u64) -> Bool {
  claim every a in 0..64, b in 0..64 {
    if a != b and has(mask, a) and has(mask, b) { result }
  } by bits

  claim if result {
    mask != 0
      and without_first(mask) != 0
      and first(mask) != first(without_first(mask))
      and has(mask, first(mask))
      and has(mask, first(without_first(mask)))
  }

  without_first(mask) != 0
}

pub fn first(mask: u64) -> Line {
  require mask != 0

  mask.trailing_zeros()
}

pub fn without_first(mask: u64) -> u64 {
  claim every line in 0..64 {
    has(result, line) == (has(mask, line) and line != mask.trailing_zeros())
  } by bits

  mask & (mask -% 1)
}
