test "a drawing says where the switches are" {
  layout = Layout.parse("x x . .\r\n\n  . . . .\n.X.x\n")
  expect layout.switches == [0b0011, 0, 0b1010]
  expect layout.used_rows == 0b101 and layout.used_columns == 0b1011
  expect layout.has(Key { row: 2, column: 3 })
  expect not layout.has(Key { row: 2, column: 0 }) and not layout.has(Key { row: 3, column: 0 })
}

test "a bad drawing is refused, with the place" {
  expect Layout.parse(each("", "..\n..")) fails :no_keys
  expect Layout.parse(each("xx\nx", "xx\nxxx")) fails :uneven_row(1)
  expect Layout.parse(each("xxx\nx.o", "xxx\nx.é")) fails :unknown_mark(Key { row: 1, column: 2 })
}

test "a refusal says what's wrong, and where" {
  expect LayoutError.no_keys.text() == "the layout has no keys"
  expect LayoutError.too_many_rows.text() == "the layout has more than 64 rows"
  expect LayoutError.too_many_columns(2).text() == "row 2 has more than 64 columns"
  expect LayoutError.uneven_row(1).text() == "row 1 isn't as long as row 0"
  expect LayoutError.unknown_mark(Key { row: 1, column: 2 }).text()
    == "row 1, column 2 is neither 'x' nor '.'"
}

test "a grid can be 64 by 64, and no larger" {
  layout = Layout.parse("{"x".repeat(64)}\n".repeat(64))
  expect layout.used_rows == u64.max_value() and layout.used_columns == u64.max_value()
  expect Layout.parse("x\n".repeat(65)) fails :too_many_rows
  expect Layout.parse("x".repeat(65)) fails :too_many_columns(0)
  expect Layout.from_masks(List.filled(65, u64(1))) fails :too_many_rows
}

test "a drawing of some masks reads back as those masks" (rows: [u64; 3]) {
  if rows.all(row => row == 0) { return }
  lines = rows.map(row => row.reverse_bits().to_radix(2, 64).replace("1", "x").replace("0", "."))
  expect Layout.parse(lines.join("\n")).switches == rows[..]
}

test "a carriage return by itself ends a row" {
  expect Layout.parse("xx\rx.\r").switches == [0b11, 0b01]
}

table LineEnd | characters: Str {
  lf          | "\n"
  cr_lf       | "\r\n"
  cr          | "\r"
  blank_line  | "\n \t\n"
}

table Gap | characters: Str {
  nothing | ""
  space   | " "
  tab     | "\t"
}

test "spacing and line endings don't move any key" (rows: [(u8, Gap, LineEnd); 4]) {
  if rows.all(row => row.0 == 0) { return }
  var drawing = ""
  for (columns, gap, end) in rows {
    for column in 0..8 {
      drawing.add(gap.characters)
      drawing.add(if masks.has(columns, column) { "x" } else { "." })
    }

    drawing.add(end.characters)
  }

  expect Layout.parse(drawing).switches == rows.map(row => u64(row.0))
}

test "a row that fits isn't called too long because its marks take several bytes" {
  expect Layout.parse("x·".repeat(22)) fails :unknown_mark(Key { row: 0, column: 1 })
}

test "a wrong mark is reported at its place, in a row of any width" (a: Line, b: Line, mark: Char) {
  // A row that's just a space of some kind is a blank line.
  if mark is 'x' | 'X' | '.' or "{mark}".is_blank() { return }
  (column, last) = (min(a, b), max(a, b))
  row = "{"x".repeat(column)}{mark}{"x".repeat(last - column)}"
  expect Layout.parse("{"x".repeat(last + 1)}\n{row}") fails :unknown_mark(Key { row: 1, column })
}
