// The careful mechanic, who chooses a move from the evidence alone. Every suspect is as likely as
// the others, so the best move is the one with the least cost, added up over all of them.
part never_stuck, outlook

import ./bench { Move, Outcome }
import ./evidence { Branch, Evidence }
import ./job { Cost, Job, cost_of }
import ./machine { HoleId, Machine, Motion, PartId }
import ./termination { distance, is_useful, useful_move_gets_closer }

// Returns the next move, or none if the job is done.
pub fn suggest(evidence: Evidence) -> Move? {
  // The search ends, and only a sum that overflows or a stack that runs out could crash it.
  claim terminates
  claim never panics except [Cost.plus, Cost.times, "deep recursion"]
  claim (result is none) == evidence.bench.is_finished()
  claim if result is some(move) { evidence.bench.allows(move) and is_useful(evidence, move) }
  claim if result is some(move) { removals_with(evidence, move) == removals_left(evidence) }

  var planner = Planner.new()
  planner.best_move(evidence)
}

// From wherever a player has got to, making each suggested move finishes the job, in at most three
// moves for each part and one for each suspect. This is here to prove that. Tests run it too, but
// the game doesn't.
pub fn follow_suggestions(edit job: Job) {
  spec start = old job.evidence

  claim terminates
  claim succeeds and job.evidence.bench.is_finished()
  claim job.steps.size - old job.steps.size <= 3 * start.bench.is_off.size + start.suspects.size

  while suggest(job.evidence) is some(move) {
    invariant job.steps.size + distance(job.evidence) <= old job.steps.size + distance(start)
    decreases distance(job.evidence)

    spec before = job.evidence
    outcome = job.play(move)
    proof useful_move_gets_closer(before, move, outcome, job.evidence)
  }
}

// Returns the moves that are worth weighing. Each gets closer to the end, so a search can't loop.
fn sensible_moves(evidence: Evidence) -> List<Move> {
  claim result.is_empty() == evidence.bench.is_finished()
  claim every move in result { evidence.bench.allows(move) and is_useful(evidence, move) }

  moves = if needs_rebuilding(evidence) { rebuilding(evidence) } else { searching(evidence) }
  moves.filter(move => evidence.bench.refusal(move) is none)
}

// Parts go back once the screw is in, or if the player took off the part that it belongs to.
fn needs_rebuilding(evidence: Evidence) -> Bool {
  bench = evidence.bench
  bench.is_screw_fitted
    or evidence.suspects.any(hole => bench.is_off[bench.machine.holes[hole].part])
}

// Returns the move that puts back the lowest part that has to go on now, if there is one.
fn rebuilding(evidence: Evidence) -> List<Move> {
  proved require needs_rebuilding(evidence)
  claim result.is_empty() == evidence.bench.is_finished()
  claim every move in result { move is :put_on(_) and evidence.bench.allows(move) }

  for part in reverse 0..evidence.bench.is_off.size {
    if is_due_back(evidence, part) {
      proof lowest_can_go_back(evidence, part)
      return [:put_on(part)]
    }
  }

  []
}

// Until the screw is in, only a suspect's own part goes back, and those that belong under it.
fn is_due_back(evidence: Evidence, part: PartId) -> Bool {
  claim result == has_to_go_back(evidence, part)

  bench = evidence.bench
  bench.is_off[part]
    and (bench.is_screw_fitted or evidence.suspects.any(hole => {
      loose = bench.machine.holes[hole].part
      part == loose or bench.machine.parts_buried_by(loose).has(part)
    }))
}

// Returns the motions that could tell suspects apart, a suspect to try, and the parts to take off.
fn searching(evidence: Evidence) -> List<Move> {
  proved require not needs_rebuilding(evidence)
  claim not result.is_empty() by { something_can_be_tried_or_lifted(evidence) }
  claim every move in result { evidence.bench.allows(move) and is_useful(evidence, move) }

  bench = evidence.bench
  var moves = List<Move>()
  for motion in Motion.all {
    if evidence.branches(:listen(motion)).size > 1 { moves.push(:listen(motion)) }
  }

  // Trying the holes in other orders could save a few seconds but never a part, and would
  // multiply the search by the number of their subsets.
  if evidence.suspects.first_where(hole => bench.refusal(:fit(hole)) is none) is some(hole) {
    moves.push(:fit(hole))
  }

  for part in 0..bench.is_off.size {
    invariant every done in 0..part {
      if leads_to_a_suspect(evidence, done) { not moves.is_empty() }
    }

    if is_worth_lifting(evidence, part) { moves.push(:take_off(part)) }
  }

  moves
}

fn is_worth_lifting(evidence: Evidence, part: PartId) -> Bool {
  claim result == leads_to_a_suspect(evidence, part)

  bench = evidence.bench
  if bench.refusal(:take_off(part)) is not none { return false }

  // A part's own holes can be tried without taking it off.
  if evidence.suspects.any(hole => bench.machine.holes[hole].part == part) { return false }
  not evidence.suspects_under(part).is_empty()
}

// Remembers the cost to finish from each position, by which parts are off and who the suspects are.
// So one planner can answer many questions quickly, as long as they're all about the same machine.
pub type Planner { known: Map<(List<Bool>, List<HoleId>), Cost> }

pub fn Planner.new() -> Planner { Planner { known: Map() } }

pub fn Planner.best_move(edit self, evidence: Evidence) -> Move? {
  proved require @suits(evidence.bench.machine)
  claim @suits(evidence.bench.machine)
  claim (result is none) == evidence.bench.is_finished()
  claim if result is some(move) { evidence.bench.allows(move) and is_useful(evidence, move) }
  claim if result is some(move) { removals_with(evidence, move) == removals_left(evidence) }

  @best_plan(evidence)?.move
}

// A move, and its cost with the best ones after it.
data Plan { move: Move, cost: Cost }

// Weighs the sensible moves, and returns the first of the cheapest, or none if the job is done.
fn Planner.best_plan(edit self, evidence: Evidence) -> Plan? {
  proved require @suits(evidence.bench.machine)
  decreases (distance(evidence), 1)
  claim @suits(evidence.bench.machine)
  claim (result is none) == evidence.bench.is_finished()
  claim if result is some(plan) {
    evidence.bench.allows(plan.move)
      and is_useful(evidence, plan.move)
      and plan.cost.parts == removals_with(evidence, plan.move)
      and plan.cost.parts == removals_left(evidence)
  }

  moves = sensible_moves(evidence)
  proof least_is_least(evidence, moves)
  costs = moves.map(move => @cost_after(evidence, move))
  best = try costs.find_min_by(cost => cost)
  Plan { move: moves[best], cost: costs[best] }
}

// Returns the cost of this move and the best ones after it, added up over the suspects.
fn Planner.cost_after(edit self, evidence: Evidence, move: Move) -> Cost {
  proved require evidence.bench.allows(move) and is_useful(evidence, move)
  proved require @suits(evidence.bench.machine)
  decreases (distance(evidence), 0)
  claim @suits(evidence.bench.machine)
  claim result.parts == removals_with(evidence, move)

  var each_suspect = cost_of(evidence.bench.machine, move)
  if move is :take_off(part) {
    each_suspect = each_suspect.plus(cost_of(evidence.bench.machine, :put_on(part)))
  }

  var total = each_suspect.times(evidence.suspects.size)
  ways = evidence.branches(move)
  for at, branch in ways {
    invariant total.parts
      == own_removals(evidence, move)
        + ways[..at].sum(done => removals_after(evidence, move, done.outcome))

    next = evidence.after(move, branch.outcome)
    proof useful_move_gets_closer(evidence, move, branch.outcome, next)
    total = total.plus(@cost_to_fit(next))
  }

  total
}

// Returns what following the suggestions costs until the screw is in, added up over the suspects.
pub fn Planner.cost_to_fit(edit self, evidence: Evidence) -> Cost {
  proved require @suits(evidence.bench.machine)
  decreases (distance(evidence), 2)
  claim @suits(evidence.bench.machine)
  claim result.parts == removals_left(evidence)

  if evidence.bench.is_screw_fitted { return Cost {} }
  position = (evidence.bench.is_off, evidence.suspects)
  if @known.get(position) is some(cost) { return cost }

  cost = @best_plan(evidence)?.cost else panic("there's always a way to get closer to a suspect")
  @known[position] = cost
  cost
}
