// What it means for other switches to explain a key, in terms of single switches. This is only for
// claims, and shares nothing with the search in ghosts.stet.
import ./layout { Key, includes }
import ./masks { Line }

// One step of a detour. Current enters `row` from the column that it's in, and leaves by `column`.
pub data Hop { row: Line, column: Line }

// Whether a key reads closed, and no detour of any length could be the reason.
pub spec fn is_beyond_doubt(switches: [u64], readings: [u64], key: Key) -> Bool {
  includes(switches, key)
    and includes(readings, key)
    and every hops: [Hop] { not is_detour(switches, readings, key, hops) }
}

// A detour leads from a key's column, through other rows, to another switch in the key's row.
pub spec fn is_detour(switches: [u64], readings: [u64], key: Key, hops: [Hop]) -> Bool {
  end = end_column(key, hops)
  is_path(switches, readings, key, hops)
    and end != key.column
    and includes(switches, Key { row: key.row, column: end })
}

pub spec fn end_column(key: Key, hops: [Hop]) -> Line {
  if hops.size == 0 { key.column } else { hops[hops.size - 1].column }
}

pub spec fn is_path(switches: [u64], readings: [u64], key: Key, hops: [Hop]) -> Bool {
  if hops.size == 0 { return true }
  earlier = hops[..hops.size - 1]
  is_path(switches, readings, key, earlier)
    and is_hop(switches, readings, key.row, end_column(key, earlier), hops[hops.size - 1])
}

// Current that passes this way while `driven` is read makes the hop's column read active. Only one
// of the hop's two switches has to have been seen closed, since the other may be bouncing.
pub spec fn is_hop(switches: [u64], readings: [u64], driven: Line, from: Line, hop: Hop) -> Bool {
  way_in = Key { row: hop.row, column: from }
  way_out = Key { row: hop.row, column: hop.column }
  hop.row != driven
    and includes(switches, way_in)
    and includes(switches, way_out)
    and (includes(readings, way_in) or includes(readings, way_out))
    and includes(readings, Key { row: driven, column: hop.column })
}
