// Why, on a grid where nothing moves, a detour is the same as a way for current to get around a
// key.
part of wiring

proof fn carrying_conducts(closed: [u64], crossing: Key, route: Route) {
  claim if carries(closed, crossing, route.hops) { conducts(closed, crossing) }
}

pub proof fn closed_switches_conduct(closed: [u64]) {
  claim every key: Key {
    if includes(closed, key) { conducts(closed, key) }
  } by {
    carrying_conducts(closed, key, Route { hops: [] })
  }
}

proof fn bridge_conducts(closed: [u64], crossing: Key, hop: Hop) {
  spec earlier = Key { row: crossing.row, column: hop.column }
  claim if conducts(closed, earlier) and bridges(closed, hop.row, hop.column, crossing.column) {
    conducts(closed, crossing)
  }

  prove every route: Route {
    if carries(closed, earlier, route.hops)
        and bridges(closed, hop.row, hop.column, crossing.column) {
      conducts(closed, crossing)
    }
  } by {
    carrying_conducts(closed, crossing, Route { hops: route.hops + [hop] })
  }
}

// Current flows both ways, so a row that reaches the end of a route also reaches its first switch.
proof fn route_conducts_backward(
  closed: [u64],
  crossing: Key,
  hops: [Hop],
  row: Line,
  column: Line,
) {
  claim if carries(closed, crossing, hops)
      and conducts(closed, Key { row, column: crossing.column })
      and includes(closed, Key { row: crossing.row, column }) {
    conducts(closed, Key { row, column })
  }

  if hops.size == 0 {
    bridge_conducts(closed, Key { row, column }, Hop { row: crossing.row, column: crossing.column })
    return
  }

  hop = hops[hops.size - 1]
  bridge_conducts(
    closed,
    Key { row, column: hop.column },
    Hop { row: hop.row, column: crossing.column },
  )
  route_conducts_backward(
    closed,
    Key { row: crossing.row, column: hop.column },
    hops[..hops.size - 1],
    row,
    column,
  )
}

// A row that reaches all of another row's closed switches goes on to reach all that it does.
proof fn route_conducts_forward(closed: [u64], crossing: Key, hops: [Hop], row: Line) {
  require every column: Line {
    if includes(closed, Key { row: crossing.row, column }) { conducts(closed, Key { row, column }) }
  }

  claim if carries(closed, crossing, hops) {
    conducts(closed, Key { row, column: crossing.column })
  }

  if hops.size == 0 { return }
  hop = hops[hops.size - 1]
  route_conducts_forward(
    closed,
    Key { row: crossing.row, column: hop.column },
    hops[..hops.size - 1],
    row,
  )
  bridge_conducts(closed, Key { row, column: crossing.column }, hop)
}

// If two rows share one column, the second reaches every column that the first does.
proof fn touching_rows_read_alike(closed: [u64], a: Line, b: Line, shared: Line, column: Line) {
  claim if conducts(closed, Key { row: a, column: shared })
      and conducts(closed, Key { row: b, column: shared })
      and conducts(closed, Key { row: a, column }) {
    conducts(closed, Key { row: b, column })
  }

  if not (conducts(closed, Key { row: a, column: shared })
      and conducts(closed, Key { row: b, column: shared })) {
    return
  }

  prove every route: Route, first: Line {
    if carries(closed, Key { row: a, column: shared }, route.hops)
        and includes(closed, Key { row: a, column: first }) {
      conducts(closed, Key { row: b, column: first })
    }
  } by {
    route_conducts_backward(closed, Key { row: a, column: shared }, route.hops, b, first)
  }

  prove every route: Route {
    if carries(closed, Key { row: a, column }, route.hops) {
      conducts(closed, Key { row: b, column })
    }
  } by {
    route_conducts_forward(closed, Key { row: a, column }, route.hops, b)
  }
}

// Followed back from the key's column, current that goes around a key traces a path to its row.
proof fn route_is_a_detour(
  switches: [u64],
  closed: [u64],
  readings: [u64],
  key: Key,
  others: [u64],
  from: Line,
  hops: [Hop],
) {
  require is_still(switches, closed, readings),
    is_subset(others, switches),
    is_subset(others, readings),
    not includes(others, key)

  spec crossing = Key { row: key.row, column: from }
  claim if carries(others, crossing, hops)
      and includes(readings, crossing)
      and leads_to(switches, readings, key, from) {
    not is_beyond_doubt(switches, readings, key)
  }

  if hops.size == 0 or includes(others, crossing) { return }

  hop = hops[hops.size - 1]
  touching_rows_read_alike(closed, hop.row, key.row, from, hop.column)
  detours.hop_leads_on(switches, readings, key, from, hop)
  route_is_a_detour(switches, closed, readings, key, others, hop.column, hops[..hops.size - 1])
}

proof fn explained_key_is_in_doubt(
  switches: [u64],
  closed: [u64],
  readings: [u64],
  key: Key,
  others: [u64],
) {
  require is_still(switches, closed, readings),
    is_subset(others, switches),
    is_subset(others, readings),
    not includes(others, key)
  claim if conducts(others, key) { not is_beyond_doubt(switches, readings, key) }

  prove every route: Route {
    if carries(others, key, route.hops) { not is_beyond_doubt(switches, readings, key) }
  } by {
    route_is_a_detour(switches, closed, readings, key, others, key.column, route.hops)
  }
}

// Both switches of each hop read closed, so current at a path's end could get back to the key.
proof fn path_conducts(
  switches: [u64],
  closed: [u64],
  readings: [u64],
  key: Key,
  others: [u64],
  hops: [Hop],
) {
  require is_still(switches, closed, readings), are_the_others(switches, readings, key, others)

  spec end = Key { row: key.row, column: detours.end_column(key, hops) }
  claim if includes(readings, key) and detours.is_path(switches, readings, key, hops) {
    includes(readings, end) and if conducts(others, end) { conducts(others, key) }
  }

  if hops.size == 0 { return }
  earlier = hops[..hops.size - 1]
  hop = hops[hops.size - 1]
  from = detours.end_column(key, earlier)
  path_conducts(switches, closed, readings, key, others, earlier)
  prove every shared: Line, column: Line {
    if includes(readings, Key { row: key.row, column: shared })
        and includes(readings, Key { row: hop.row, column: shared })
        and includes(readings, Key { row: key.row, column }) {
      includes(readings, Key { row: hop.row, column })
    }
  } by {
    touching_rows_read_alike(closed, key.row, hop.row, shared, column)
  }

  bridge_conducts(others, Key { row: key.row, column: from }, hop)
}

pub proof fn conducting_row_has_a_switch(switches: [u64], closed: [u64], crossing: Key) {
  require is_subset(closed, switches)
  claim if conducts(closed, crossing) {
    crossing.row < switches.size and switches[crossing.row] != 0
  }

  prove every route: Route {
    if carries(closed, crossing, route.hops) {
      crossing.row < switches.size and switches[crossing.row] != 0
    }
  } by {
    route_starts_at_a_switch(switches, closed, crossing, route.hops)
  }
}

proof fn route_starts_at_a_switch(switches: [u64], closed: [u64], crossing: Key, hops: [Hop]) {
  require is_subset(closed, switches)
  claim if carries(closed, crossing, hops) {
    crossing.row < switches.size and switches[crossing.row] != 0
  }

  if hops.last() is some(hop) {
    route_starts_at_a_switch(
      switches,
      closed,
      Key { row: crossing.row, column: hop.column },
      hops[..hops.size - 1],
    )
  }
}
