// Tells the player's choices from their luck. It goes by what the player knew at each move, and is
// never given the hidden answer.
import ./bench { Move }
import ./evidence { Evidence }
import ./job { Step }
import ./machine { Machine, PartId }
import ./mechanic { Planner }
import ./odds { Parts, choice_of, forecast_of }

pub data Row {
  move: Move,
  choice: Parts,
  luck: Parts,
  forecast: Parts,
  is_hinted: Bool,
  better: Move?,
  has_nothing_to_learn: Bool,
}

pub type Scorecard { pub readonly par: Parts, pub readonly rows: List<Row> }

// Goes through a job's steps again, and judges each by what was known before it. `hinted` has the
// positions of the steps that came after a hint.
pub fn Scorecard.new(machine: Machine, steps: [Step], hinted: Set<Size>) -> Scorecard {
  proved require not machine.holes.is_empty()
  claim result.adds_up()

  // Once the screw is in, nothing is left to chance.
  claim if steps.any(step => step.outcome is :screw_fitted) {
    result.last_forecast().units == 100 * steps.count(step => step.move is :take_off(_))
  }

  claim lists_removals(result.rows, steps)

  var planner = Planner.new(), evidence = Evidence.new(machine), taken_off = 0
  par = odds.forecast(edit planner, evidence, taken_off)
  var rows = List<Row>()
  for at, step in steps {
    invariant planner.suits(machine) and evidence.bench.machine == machine
    invariant taken_off == steps[..at].count(done => done.move is :take_off(_))
    invariant evidence.bench.is_screw_fitted
      == steps[..at].any(done => done.outcome is :screw_fitted)
    invariant Scorecard { par, rows }.adds_up()
    invariant Scorecard { par, rows }.last_forecast().units == forecast_of(evidence, taken_off)
    invariant lists_removals(rows, steps[..at])

    Step { move, outcome } = step
    if not evidence.could_record(move, outcome) {
      panic("the steps come from a job on this machine")
    }

    before = copy evidence
    evidence.record(move, outcome)
    if move is :put_on(_) and before.bench.is_screw_fitted { continue }

    rows.push(judge(edit planner, before, taken_off, move, evidence, hinted.has(at)))
    if move is :take_off(_) { taken_off += 1 }
  }

  Scorecard { par, rows }
}

// Returns the row for a move. `taken_off` counts the removals before it.
fn judge(
  edit planner: Planner,
  before: Evidence,
  taken_off: Int,
  move: Move,
  after: Evidence,
  is_hinted: Bool,
) -> Row {
  proved require before.bench.allows(move) and after.bench.machine == before.bench.machine
  proved require planner.suits(before.bench.machine)
  claim planner.suits(before.bench.machine)

  claim result.move == move

  // The choice doesn't depend on how the move turned out, or on what the planner has been asked.
  claim result.choice.units == choice_of(before, move)
  claim result.forecast.units == forecast_of(after, taken_off + Int(move is :take_off(_)))
  claim result.forecast.units
    == forecast_of(before, taken_off) + result.choice.units + result.luck.units

  prospect = odds.prospect(edit planner, before, taken_off, move)
  choice = prospect - odds.forecast(edit planner, before, taken_off)
  forecast = odds.forecast(edit planner, after, taken_off + Int(move is :take_off(_)))
  Row {
    move,
    choice,
    luck: forecast - prospect,
    forecast,
    is_hinted,
    better: if choice > 0 { planner.best_move(before) } else { none },
    has_nothing_to_learn: has_nothing_to_learn(before, move),
  }
}

pub spec fn Scorecard.last_forecast(self) -> Parts { @rows.last()?.forecast else @par }

// Says that par plus choices plus luck is exactly the last forecast.
pub spec fn Scorecard.adds_up(self) -> Bool {
  @par.units + @rows.sum(row => row.choice.units) + @rows.sum(row => row.luck.units)
    == @last_forecast().units
}

// Says that each part that came off has a row.
spec fn lists_removals(rows: [Row], steps: [Step]) -> Bool {
  every step in steps {
    if step.move is :take_off(part) { has_removal(rows, part) }
  }
}

pub spec fn has_removal(rows: [Row], part: PartId) -> Bool {
  rows.any(row => row.move == :take_off(part))
}

fn has_nothing_to_learn(evidence: Evidence, move: Move) -> Bool {
  match move {
    :listen(_) => evidence.branches(move).size == 1
    :fit(hole) => not evidence.suspects.has(hole)
    :take_off(_) | :put_on(_) => false
  }
}
