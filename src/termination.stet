// Why following the hints finishes a job. Each useful move shortens the distance to the end,
// whatever it reveals. Only claims use this module.
import ./bench { Move, Outcome }
import ./evidence { Evidence }

// Says that parts have to go back on, because the screw is in or a suspect's part is off.
pub spec fn must_put_parts_back(evidence: Evidence) -> Bool {
  bench = evidence.bench
  bench.is_screw_fitted
    or any hole in evidence.suspects { bench.is_off[bench.machine.holes[hole].part] }
}

pub spec fn is_useful(evidence: Evidence, move: Move) -> Bool {
  bench = evidence.bench
  must_put_parts_back(evidence) == (move is :put_on(_)) and match move {
    :listen(_) => evidence.tells_suspects_apart(move)
    :take_off(part) => every hole in evidence.suspects { bench.machine.holes[hole].part != part }
    :put_on(_) => true
    :fit(hole) => evidence.suspects.has(hole)
  }
}

// A job has three stages: putting back a suspect's part, searching, and closing up. This counts the
// most useful moves that can be left in the present stage and in those after it.
pub spec fn distance(evidence: Evidence) -> Int {
  claim 0 <= result <= 3 * evidence.bench.is_off.size + evidence.suspects.size

  parts = evidence.bench.is_off.size
  off = evidence.bench.is_off.count_of(true)
  if evidence.bench.is_screw_fitted { return off }
  evidence.suspects.size + 2 * parts + if must_put_parts_back(evidence) { off } else { -off }
}

pub proof fn useful_move_gets_closer(
  before: Evidence,
  move: Move,
  outcome: Outcome,
  after: Evidence,
) {
  require before.bench.allows(move) and is_useful(before, move)
  require any hole in before.suspects { before.bench.outcome(move, hole) == outcome }
  require after.bench.is_after(before.bench, move, outcome)
  require after.suspects
    == before.suspects.filter(hole => before.bench.outcome(move, hole) == outcome)

  claim distance(after) < distance(before)

  match move {
    :take_off(part) => prove after.bench.is_off == before.bench.is_off.with_item_at(part, true)
    :put_on(part) => prove after.bench.is_off == before.bench.is_off.with_item_at(part, false)
    else => prove after.bench.is_off == before.bench.is_off
  }
}
