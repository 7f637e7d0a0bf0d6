// How many parts a job can be expected to take, going only by the evidence.
import ./bench { Move }
import ./evidence { Evidence }
import ./mechanic { Planner, branches }

// A number of parts, on average.
pub type Parts = Decimal(2)

// Returns the parts taken off so far, plus the average number more that the hints would take off.
pub fn forecast(edit planner: Planner, evidence: Evidence, taken_off: Int) -> Parts {
  count = evidence.suspects.size
  average(taken_off * count + planner.cost_to_fit(evidence).parts, count)
}

// Returns the forecast that a move would leave, averaged over the suspects.
pub fn prospect(edit planner: Planner, evidence: Evidence, taken_off: Int, move: Move) -> Parts {
  proved require evidence.bench.allows(move)

  count = evidence.suspects.size
  var total = (taken_off + Int(move is :take_off(_))) * count
  for branch in branches(evidence, move) {
    var next = evidence
    next.record(move, branch.outcome)
    total += planner.cost_to_fit(next).parts
  }

  average(total, count)
}

// This is the only place where a figure is rounded.
fn average(total: Int, count: Int) -> Parts {
  Parts.from_ratio(total, count, :half_up) else panic("there's always a suspect")
}

expect average(1, 3) == 0.33 and average(2, 3) == 0.67
expect average(13, 8) == 1.63 and average(11, 8) == 1.38
