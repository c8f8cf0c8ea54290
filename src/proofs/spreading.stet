// Why the simulation, which spreads current until it stops, finds just the active columns.
part of wiring

pub spec fn are_reached(closed: [u64], driven: u64, columns: u64) -> Bool {
  every column: Line {
    if has(columns, column) {
      any row: Line { has(driven, row) and conducts(closed, Key { row, column }) }
    }
  }
}

spec fn is_live(closed: [u64], driven: u64, active: u64, row: Line) -> Bool {
  row < closed.size and (has(driven, row) or (closed[row] & active) != 0)
}

pub spec fn adds_nothing(closed: [u64], driven: u64, active: u64, row: Line) -> Bool {
  if is_live(closed, driven, active, row) { (closed[row] & ~active) == 0 } else { true }
}

pub proof fn live_row_is_reached(closed: [u64], driven: u64, active: u64, row: Line) {
  require are_reached(closed, driven, active)
  claim if is_live(closed, driven, active, row) {
    are_reached(closed, driven, active | closed[row])
  }

  closed_switches_conduct(closed)
  if row >= closed.size or (closed[row] & active) == 0 { return }
  hop = Hop { row, column: masks.first(closed[row] & active) }
  prove has(active, hop.column) and has(closed[row], hop.column)
  prove every source: Line, column: Line {
    if conducts(closed, Key { row: source, column: hop.column }) and has(closed[row], column) {
      conducts(closed, Key { row: source, column })
    }
  } by {
    bridge_conducts(closed, Key { row: source, column }, hop)
  }
}

pub proof fn spreading_ends_with_every_column(closed: [u64], driven: u64, active: u64) {
  require are_reached(closed, driven, active)
  claim if every row: Line { adds_nothing(closed, driven, active, row) } {
    are_active(closed, driven, active)
  }

  if not every row: Line { adds_nothing(closed, driven, active, row) } { return }
  prove every crossing: Key, route: Route {
    if has(driven, crossing.row) and carries(closed, crossing, route.hops) {
      has(active, crossing.column)
    }
  } by {
    route_stays_active(closed, driven, active, crossing, route.hops)
  }
}

proof fn route_stays_active(closed: [u64], driven: u64, active: u64, crossing: Key, hops: [Hop]) {
  require every row: Line { adds_nothing(closed, driven, active, row) }
  claim if has(driven, crossing.row) and carries(closed, crossing, hops) {
    has(active, crossing.column)
  }

  if hops.last() is some(hop) {
    route_stays_active(
      closed,
      driven,
      active,
      Key { row: crossing.row, column: hop.column },
      hops[..hops.size - 1],
    )
  }
}
