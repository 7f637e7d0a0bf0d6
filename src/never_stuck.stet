// Why the mechanic has a sensible move until the job is done. Only claims use this.
part of mechanic

spec fn has_to_go_back(evidence: Evidence, part: PartId) -> Bool {
  bench = evidence.bench
  part < bench.is_off.size
    and bench.is_off[part]
    and (bench.is_screw_fitted or any hole in evidence.suspects {
      part == bench.machine.holes[hole].part
        or bench.machine.buries(bench.machine.holes[hole].part, part)
    })
}

// A gap under the lowest part that has to go back would be a lower one, so there's no gap.
proof fn lowest_can_go_back(evidence: Evidence, part: PartId) {
  spec bench = evidence.bench

  require has_to_go_back(evidence, part)
  require every lower in part + 1..bench.is_off.size { not has_to_go_back(evidence, lower) }

  claim bench.allows(:put_on(part))
}

// Says that a part can come off, has no suspect of its own, and is in the way of one.
spec fn leads_to_a_suspect(evidence: Evidence, part: PartId) -> Bool {
  machine = evidence.bench.machine
  evidence.bench.allows(:take_off(part))
    and (every hole in evidence.suspects { machine.holes[hole].part != part })
    and any hole in evidence.suspects { machine.is_in_the_way(part, hole) }
}

proof fn something_can_be_tried_or_lifted(evidence: Evidence) {
  spec bench = evidence.bench
  spec is_within_reach = any hole in evidence.suspects { bench.allows(:fit(hole)) }

  require not needs_rebuilding(evidence)

  claim is_within_reach or any part in 0..bench.is_off.size { leads_to_a_suspect(evidence, part) }

  // If no suspect is within reach, the first one is buried, and the top of that pile leads to it.
  first = evidence.suspects[0]
  top = bench.first_to_lift(bench.machine.holes[first].part)
  prove is_within_reach or not bench.allows(:fit(first))
  prove is_within_reach or bench.machine.is_in_the_way(top, first)
  prove is_within_reach or leads_to_a_suspect(evidence, top)
}
