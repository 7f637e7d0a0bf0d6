// What the planner's figures mean, without its memory. Only claims use this.
part of mechanic

// Returns how many more parts the best sensible moves take off, added up over the suspects.
pub spec fn removals_left(evidence: Evidence) -> Int {
  decreases (distance(evidence), 3, 0)
  claim result >= 0

  if evidence.bench.is_screw_fitted { return 0 }
  least_with(evidence, known_moves(evidence) else [])
}

// Returns the same for this move and the best ones after it. The recursion below spells this sum
// out again, since the prover can't follow one that goes through a closure.
pub spec fn removals_with(evidence: Evidence, move: Move) -> Int {
  own_removals(evidence, move) + outcomes(evidence, move).sum(next => removals_left(next))
}

spec fn own_removals(evidence: Evidence, move: Move) -> Int {
  if move is :take_off(_) { evidence.suspects.size } else { 0 }
}

spec fn least_with(evidence: Evidence, moves: [Move]) -> Int {
  decreases (distance(evidence), 2, moves.size)
  claim result >= 0

  move = moves.last() else return 0
  removals = own_removals(evidence, move) + total_left(evidence, outcomes(evidence, move))
  if moves.size == 1 {
    removals
  } else {
    min(removals, least_with(evidence, moves[..moves.size - 1]))
  }
}

// A sensible move always gets closer, so the test is only there to show that the recursion ends.
spec fn total_left(from: Evidence, positions: [Evidence]) -> Int {
  decreases (distance(from), 1, positions.size)
  claim result >= 0

  next = positions.last() else return 0
  total_left(from, positions[..positions.size - 1])
    + if distance(next) < distance(from) { removals_left(next) } else { 0 }
}

proof fn least_is_least(evidence: Evidence, moves: [Move]) {
  require every move in moves { is_useful(evidence, move) }
  claim every move in moves { least_with(evidence, moves) <= removals_with(evidence, move) }
  claim moves.is_empty()
    or any move in moves { least_with(evidence, moves) == removals_with(evidence, move) }

  if moves.last() is some(move) { least_is_least(evidence, moves[..moves.size - 1]) }
}

spec fn outcomes(evidence: Evidence, move: Move) -> [Evidence] {
  if evidence.bench.allows(move) { known_positions(evidence, move) else [] } else { [] }
}

// A recursive spec can call code only through a function whose result is optional.
fn known_moves(evidence: Evidence) -> List<Move>? { sensible_moves(evidence) }

fn known_positions(evidence: Evidence, move: Move) -> List<Evidence>? {
  proved require evidence.bench.allows(move)

  positions_after(evidence, move)
}

// Says that all that the planner remembers is true of this machine.
pub spec fn Planner.suits(self, machine: Machine) -> Bool {
  every evidence: Evidence {
    if evidence.bench.machine == machine
        and not evidence.bench.is_screw_fitted
        and @known.get((evidence.bench.is_off, evidence.suspects)) is some(cost) {
      cost.parts == removals_left(evidence)
    }
  }
}
