// Why the groups that the search builds join just the columns that a path does.
part of ghosts

// Whether the groups join all that the rows before `end` link.
spec fn has_links(linked: Groups, switches: [u64], readings: [u64], row: Line, end: Int) -> Bool {
  every other: Line, a: Line, b: Line {
    if other < end and a != b and links(switches, readings, row, other, a, b) { linked.joins(a, b) }
  }
}

// Whether a path that leads to one column of a group also leads to the others.
spec fn has_only_paths(linked: Groups, switches: [u64], readings: [u64], row: Line) -> Bool {
  every start: Line, a: Line, b: Line {
    key = Key { row, column: start }
    if linked.joins(a, b) and detours.leads_to(switches, readings, key, a) {
      detours.leads_to(switches, readings, key, b)
    }
  }
}

spec fn links(switches: [u64], readings: [u64], row: Line, other: Line, a: Line, b: Line) -> Bool {
  detours.is_hop(switches, readings, row, a, Hop { row: other, column: b })
    and layout.includes(readings, Key { row, column: a })
}

// A path never leaves the group that it starts in, so it can only end at a key that's paired.
proof fn path_stays_in_group(
  switches: [u64],
  readings: [u64],
  key: Key,
  hops: [Hop],
  linked: Groups,
) {
  require has_links(linked, switches, readings, key.row, switches.size)

  spec end = detours.end_column(key, hops)
  claim if layout.includes(readings, key) and detours.is_path(switches, readings, key, hops) {
    end == key.column or linked.joins(key.column, end)
  }

  if hops.size == 0 { return }
  earlier = hops[..hops.size - 1]
  from = detours.end_column(key, earlier)
  path_stays_in_group(switches, readings, key, earlier, linked)

  groups.joining_is_transitive(linked, key.column, from, end)
}

// Between two columns of a new group, a path crosses an old group, the linking row, and another old
// group.
proof fn joining_adds_only_paths(
  switches: [u64],
  readings: [u64],
  row: Line,
  other: Line,
  columns: u64,
  before: Groups,
  after: Groups,
) {
  require has_only_paths(before, switches, readings, row),
    after.adds_only(before, columns),
    every a: Line, b: Line {
      if has(columns, a) and has(columns, b) { links(switches, readings, row, other, a, b) }
    }

  claim has_only_paths(after, switches, readings, row)

  prove every start: Line, a: Line, b: Line {
    if has(columns, a)
        and has(columns, b)
        and detours.leads_to(switches, readings, Key { row, column: start }, a) {
      detours.leads_to(switches, readings, Key { row, column: start }, b)
    }
  } by {
    detours.hop_leads_on(switches, readings, Key { row, column: start }, a, Hop {
      row: other,
      column: b,
    })
  }

  prove every start: Line, a: Line, b: Line {
    if before.touches(a, columns)
        and before.touches(b, columns)
        and detours.leads_to(switches, readings, Key { row, column: start }, a) {
      detours.leads_to(switches, readings, Key { row, column: start }, b)
    }
  }
}
