// How many parts a job can be expected to take, going only by the evidence.
import ./bench { Move }
import ./evidence { Evidence }
import ./mechanic { Planner, removals_after, removals_left, removals_with, suggest }

// A number of parts, on average.
pub type Parts = Decimal(2)

// Returns the parts taken off so far, plus the average number more that the hints would take off.
pub fn forecast(edit planner: Planner, evidence: Evidence, taken_off: Int) -> Parts {
  proved require planner.suits(evidence.bench.machine)
  claim planner.suits(evidence.bench.machine)
  claim result.units == forecast_of(evidence, taken_off)

  Parts(taken_off) + average(planner.cost_to_fit(evidence).parts, evidence.suspects.size)
}

// Returns the forecast that a move would leave, averaged over the suspects.
pub fn prospect(edit planner: Planner, evidence: Evidence, taken_off: Int, move: Move) -> Parts {
  proved require evidence.bench.allows(move)
  proved require planner.suits(evidence.bench.machine)
  claim planner.suits(evidence.bench.machine)
  claim result.units
    == 100 * taken_off + hundredths(removals_with(evidence, move), evidence.suspects.size)

  var total = if move is :take_off(_) { evidence.suspects.size } else { 0 }
  spec own = total
  ways = evidence.branches(move)
  for at, branch in ways {
    invariant total == own + ways[..at].sum(done => removals_after(evidence, move, done.outcome))

    total += planner.cost_to_fit(evidence.after(move, branch.outcome)).parts
  }

  Parts(taken_off) + average(total, evidence.suspects.size)
}

// Returns the forecast in hundredths.
pub spec fn forecast_of(evidence: Evidence, taken_off: Int) -> Int {
  100 * taken_off + hundredths(removals_left(evidence), evidence.suspects.size)
}

// Returns a move's choice in hundredths. All that it has to go by is what was known before the
// move.
pub spec fn choice_of(evidence: Evidence, move: Move) -> Int {
  count = evidence.suspects.size
  hundredths(removals_with(evidence, move), count) - hundredths(removals_left(evidence), count)
}

pub proof fn the_hint_scores_nothing(evidence: Evidence) {
  claim if suggest(evidence) returns some(move) { choice_of(evidence, move) == 0 }
}

// This is the only place where a figure is rounded.
fn average(total: Int, count: Int) -> Parts {
  proved require total >= 0 and count > 0
  claim result.units == hundredths(total, count)

  Parts.from_ratio(total, count, :half_up) else panic("no job takes that many parts")
}

// Returns `total / count` in hundredths, with halves rounded upward.
pub spec fn hundredths(total: Int, count: Int) -> Int {
  if count > 0 { (200 * total + count) / (2 * count) } else { 0 }
}

expect average(1, 3) == 0.33 and average(2, 3) == 0.67
expect average(13, 8) == 1.63 and average(11, 8) == 1.38
