import random
import ../tests/circuit
import ./layout { Key, Layout }

fn reading_of(closed: [Key], row: Int) -> u64 {
  var reading: u64 = 0
  for column in circuit.reached_columns(closed, row) { reading |= u64(1) << column }
  reading
}

// A grid is drawn with "#" for a closed switch, "x" for an open one and "." for none.
type Drawn { switches: List<Key> = [], closed: List<Key> = [], rows: List<u64> = [] }

fn read_drawing(lines: [Text]) -> Drawn {
  var drawn = Drawn {}
  for row, line in lines {
    drawn.rows.push(0)
    for column, mark in line.bytes {
      if mark == '.' { continue }
      drawn.switches.push(Key { row, column })
      drawn.rows[row] |= u64(1) << column
      if mark == '#' { drawn.closed.push(Key { row, column }) }
    }
  }

  drawn
}

fn found_certain(drawn: Drawn, readings: [u64]) -> List<Key> {
  certain = List.filled_by(readings.size, row => certain_keys(drawn.rows, readings, row))
  drawn.switches.filter(key => layout.includes(certain, key))
}

fn certain_in(drawn: Drawn) -> List<Key> {
  found_certain(drawn, List.filled_by(drawn.rows.size, row => reading_of(drawn.closed, row)))
}

test "every corner of a rectangle is in doubt, but a key that hangs from it isn't" {
  expect certain_in(read_drawing(["###", "#x."])) == [Key { row: 0, column: 2 }]
}

test "three corners are certain if the fourth has no switch" {
  drawn = read_drawing(["##", "#."])
  expect certain_in(drawn) == drawn.closed
}

test "a loop with six corners is found, though it has no rectangle" {
  expect certain_in(read_drawing(["##.", ".##", "x.#"])) == []
}

test "a key that joins two loops is certain" {
  expect certain_in(read_drawing(["##..", "#x#.", "..##", "..#x"])) == [Key { row: 1, column: 2 }]
}

test "a row may explain a key even if it was only seen to touch at an empty crossing" {
  // Row 1 reached column 2 through one of its two switches, though neither was seen closed.
  expect found_certain(read_drawing(["xxx", "xx."]), [0b111, 0b100]) == [Key { row: 0, column: 2 }]
}

test "the longest loop that a grid can have is found" {
  var lines = List.filled_by(63, row => "{".".repeat(row)}##")
  lines.push("x{".".repeat(62)}#")
  expect certain_in(read_drawing(lines)) == []

  lines[63] = "{".".repeat(63)}#"
  expect certain_in(read_drawing(lines)).size == 127
}

table Crossing | mark: Str {
  empty        | "."
  open         | "x"
  closed       | "#"
}

fn draw(crossings: [Crossing], width: Int) -> Drawn {
  read_drawing(crossings.chunks(width).map(row => row.map(crossing => crossing.mark).join("")))
}

fn expect_exact(drawn: Drawn) {
  found = certain_in(drawn)
  expect found.all(key => drawn.closed.has(key))
  expect found
    == drawn.switches.filter(key => circuit.is_certain(drawn.switches, drawn.closed, key))
}

fn small_grid(number: Int) -> Drawn {
  draw(List.filled_by(9, place => Crossing.all[number / 3.pow(place) % 3]), 3)
}

test "on every 3 by 3 grid, just the keys that nothing else explains are certain" {
  for number in 0..3.pow(9) { expect_exact(small_grid(number)) }
}

test "on larger grids, just the keys that nothing else explains are certain" (seed: u64) {
  // Sparse grids have the long loops.
  var rng = random.new(seed)
  empty_share = rng.below(80)
  crossings = List.filled_by(42, _ => {
    if rng.below(100) < empty_share { Crossing.empty } else { Crossing.all[1 + rng.below(2)] }
  })

  expect_exact(draw(crossings, 7))
}

test "a switch that moves during a scan never makes a ghost certain" (seed: u64) {
  var rng = random.new(seed)
  drawn = draw(List.filled_by(16, _ => Crossing.all[rng.below(3)]), 4)
  for moving in drawn.closed {
    others = drawn.closed.filter(key => key != moving)
    for closed_during in 0..16 {
      readings = List.filled_by(4, row => {
        reading_of(if masks.has(u64(closed_during), row) { drawn.closed } else { others }, row)
      })

      expect found_certain(drawn, readings).all(key => drawn.closed.has(key))
    }
  }
}
