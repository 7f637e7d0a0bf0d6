// What the planner's figures mean, without its memory. Only claims use this.
part of mechanic

// Returns how many more parts the best sensible moves take off, added up over the suspects.
pub spec fn removals_left(evidence: Evidence) -> Int {
  decreases (distance(evidence), 3, 0)
  claim result >= 0

  if evidence.bench.is_screw_fitted { return 0 }
  least_with(evidence, known_moves(evidence) else [])
}

// Returns the same for this move and the best ones after it. The recursion below spells this sum
// out again, since the prover can't follow one that goes through a closure.
pub spec fn removals_with(evidence: Evidence, move: Move) -> Int {
  claim if evidence.bench.is_screw_fitted and move is :put_on(_) { result == 0 }

  ways = branches_of(evidence, move)
  own_removals(evidence, move) + ways.sum(branch => removals_after(evidence, move, branch.outcome))
}

pub spec fn removals_after(evidence: Evidence, move: Move, outcome: Outcome) -> Int {
  claim if evidence.bench.is_screw_fitted { result == 0 }

  if position_after(evidence, move, outcome) is some(next) { removals_left(next) } else { 0 }
}

spec fn own_removals(evidence: Evidence, move: Move) -> Int {
  if move is :take_off(_) { evidence.suspects.size } else { 0 }
}

spec fn least_with(evidence: Evidence, moves: [Move]) -> Int {
  decreases (distance(evidence), 2, moves.size)
  claim result >= 0

  move = moves.last() else return 0
  ways = branches_of(evidence, move)
  removals = own_removals(evidence, move) + total_left(evidence, move, ways)
  if moves.size == 1 {
    removals
  } else {
    min(removals, least_with(evidence, moves[..moves.size - 1]))
  }
}

// A sensible move always gets closer, so the test is only there to show that the recursion ends.
spec fn total_left(evidence: Evidence, move: Move, ways: [Branch]) -> Int {
  decreases (distance(evidence), 1, ways.size)
  claim result >= 0

  branch = ways.last() else return 0
  rest = total_left(evidence, move, ways[..ways.size - 1])
  next = position_after(evidence, move, branch.outcome) else return rest
  if distance(next) < distance(evidence) { rest + removals_left(next) } else { rest }
}

proof fn total_is_sum(evidence: Evidence, move: Move, ways: [Branch]) {
  require is_useful(evidence, move)
  claim total_left(evidence, move, ways)
    == ways.sum(branch => removals_after(evidence, move, branch.outcome))

  if ways.last() is some(branch) {
    total_is_sum(evidence, move, ways[..ways.size - 1])
    if position_after(evidence, move, branch.outcome) is some(next) {
      useful_move_gets_closer(evidence, move, branch.outcome, next)
    }
  }
}

proof fn least_is_least(evidence: Evidence, moves: [Move]) {
  require every move in moves { is_useful(evidence, move) }
  claim every move in moves { least_with(evidence, moves) <= removals_with(evidence, move) }
  claim moves.is_empty()
    or any move in moves { least_with(evidence, moves) == removals_with(evidence, move) }

  if moves.last() is some(move) {
    total_is_sum(evidence, move, branches_of(evidence, move))
    least_is_least(evidence, moves[..moves.size - 1])
  }
}

spec fn branches_of(evidence: Evidence, move: Move) -> [Branch] {
  known_branches(evidence, move) else []
}

spec fn position_after(evidence: Evidence, move: Move, outcome: Outcome) -> Evidence? {
  if evidence.bench.allows(move) { known_after(evidence, move, outcome) } else { none }
}

// A recursive spec can call code only through a function whose result is optional.
fn known_moves(evidence: Evidence) -> List<Move>? { sensible_moves(evidence) }

fn known_branches(evidence: Evidence, move: Move) -> List<Branch>? { evidence.branches(move) }

fn known_after(evidence: Evidence, move: Move, outcome: Outcome) -> Evidence? {
  proved require evidence.bench.allows(move)

  if evidence.could_record(move, outcome) { evidence.after(move, outcome) } else { none }
}

// Says that all that the planner remembers is true of this machine.
pub spec fn Planner.suits(self, machine: Machine) -> Bool {
  every evidence: Evidence {
    if evidence.bench.machine == machine
        and not evidence.bench.is_screw_fitted
        and @known.get((evidence.bench.is_off, evidence.suspects)) is some(cost) {
      cost.parts == removals_left(evidence)
    }
  }
}
