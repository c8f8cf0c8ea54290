// A slow, plain model of the wiring, with a list of closed switches and no bit tricks.
import ../src/layout { Key }

// The columns that current reaches from a row.
pub fn reached_columns(closed: [Key], row: Int) -> Set<Int> {
  var rows = Set<Int>(), columns = Set<Int>()
  rows.add(row)
  loop {
    before = rows.size + columns.size
    for key in closed {
      if rows.has(key.row) { columns.add(key.column) }
      if columns.has(key.column) { rows.add(key.row) }
    }

    if rows.size + columns.size == before { return columns }
  }
}

pub fn reads_closed(closed: [Key], key: Key) -> Bool {
  reached_columns(closed, key.row).has(key.column)
}

// Whether a key reads closed, and wouldn't if it were open and all the other switches that read
// closed were closed.
pub fn is_certain(switches: [Key], closed: [Key], key: Key) -> Bool {
  reads_closed(closed, key)
    and not reads_closed(
      switches.filter(other => other != key and reads_closed(closed, other)),
      key,
    )
}
