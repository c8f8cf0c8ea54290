// Why a snapshot of a grid on which nothing moves is right about its switches.
part of snapshot

pub proof fn still_pins_are_read_right(
  seen: Snapshot,
  closed: [u64],
  drives: [CallOf<Grid.drive>],
  reads: [CallOf<Grid.read>],
) {
  claim if seen.is_from(drives, reads) and pins_show(seen.layout, closed, drives, reads) {
    seen.is_right_about(closed)
  }

  if not (seen.is_from(drives, reads) and pins_show(seen.layout, closed, drives, reads)) { return }
  prove every crossing: Key {
    seen.reads_closed(crossing) == wiring.conducts(closed, crossing)
  } by {
    wiring.conducting_row_has_a_switch(seen.layout.switches, closed, crossing)
  }

  wiring.closed_switches_conduct(closed)
  prove every key: Key {
    if seen.is_certain(key) { layout.includes(closed, key) }
  } by {
    wiring.no_ghost_is_certain(seen.layout.switches, closed, seen.readings, key)
  }

  prove every key: Key, others: List<u64> {
    if wiring.are_the_others(seen.layout.switches, seen.readings, key, others) {
      seen.is_certain(key) == (layout.includes(closed, key) and not wiring.conducts(others, key))
    }
  } by {
    wiring.only_explained_keys_are_held_back(
      seen.layout.switches, closed, seen.readings, key, others,
    )
  }
}
