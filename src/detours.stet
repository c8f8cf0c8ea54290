// What it means for other switches to explain a key, in terms of single switches. This is only for
// claims, and shares nothing with the search in ghosts.stet.
import ./layout { Key, includes }
import ./masks { Line }

// One step of a detour. Current enters `row` from the column that it's in, and leaves by `column`.
pub data Hop { row: Line, column: Line }

// Any number of hops, even more than a program could hold.
pub spec data Route { hops: List<Hop> }

// Whether a key reads closed, and no detour of any length could be the reason.
pub spec fn is_beyond_doubt(switches: [u64], readings: [u64], key: Key) -> Bool {
  includes(switches, key)
    and includes(readings, key)
    and every route: Route { not is_detour(switches, readings, key, route.hops) }
}

// A detour leads from a key's column, through other rows, to another switch in the key's row.
pub spec fn is_detour(switches: [u64], readings: [u64], key: Key, hops: [Hop]) -> Bool {
  end = end_column(key, hops)
  is_path(switches, readings, key, hops)
    and end != key.column
    and includes(switches, Key { row: key.row, column: end })
}

pub spec fn end_column(key: Key, hops: [Hop]) -> Line {
  if hops.size == 0 { key.column } else { hops[hops.size - 1].column }
}

pub spec fn is_path(switches: [u64], readings: [u64], key: Key, hops: [Hop]) -> Bool {
  if hops.size == 0 { return true }
  earlier = hops[..hops.size - 1]
  is_path(switches, readings, key, earlier)
    and is_hop(switches, readings, key.row, end_column(key, earlier), hops[hops.size - 1])
}

// Current that passes this way while `driven` is read makes the hop's column read active. The
// hop's switches needn't have been seen closed, since they may be bouncing. It's enough that its
// row was seen to share some column with the driven one.
pub spec fn is_hop(switches: [u64], readings: [u64], driven: Line, from: Line, hop: Hop) -> Bool {
  way_in = Key { row: hop.row, column: from }
  way_out = Key { row: hop.row, column: hop.column }
  hop.row != driven
    and includes(switches, way_in)
    and includes(switches, way_out)
    and share_a_column(readings, driven, hop.row)
    and includes(readings, Key { row: driven, column: hop.column })
}

pub spec fn share_a_column(readings: [u64], a: Line, b: Line) -> Bool {
  any column: Line {
    includes(readings, Key { row: a, column }) and includes(readings, Key { row: b, column })
  }
}

// Whether some path leads from a key's column to this one.
pub spec fn leads_to(switches: [u64], readings: [u64], key: Key, column: Line) -> Bool {
  opaque
  any route: Route {
    is_path(switches, readings, key, route.hops) and end_column(key, route.hops) == column
  }
}

pub proof fn path_leads_to_its_end(switches: [u64], readings: [u64], key: Key, route: Route) {
  require is_path(switches, readings, key, route.hops)
  claim leads_to(switches, readings, key, end_column(key, route.hops))
}

pub proof fn hop_leads_on(switches: [u64], readings: [u64], key: Key, from: Line, hop: Hop) {
  claim if leads_to(switches, readings, key, from)
      and is_hop(switches, readings, key.row, from, hop) {
    leads_to(switches, readings, key, hop.column)
  }

  prove every route: Route {
    if is_path(switches, readings, key, route.hops)
        and end_column(key, route.hops) == from
        and is_hop(switches, readings, key.row, from, hop) {
      leads_to(switches, readings, key, hop.column)
    }
  } by {
    path_leads_to_its_end(switches, readings, key, Route { hops: route.hops + [hop] })
  }
}
