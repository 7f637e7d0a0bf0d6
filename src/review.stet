// Tells the player's choices from their luck. It goes by what the player knows, and is never given
// an answer that's still hidden.
import unicode
import ./bench { Move, nothing_buries }
import ./evidence { Evidence }
import ./job { Step }
import ./machine { HoleId, Machine, PartId }
import ./mechanic { Planner }
import ./narration
import ./odds { Parts, choice_of, forecast_of }

data Row {
  move: Move,
  choice: Parts,
  luck: Parts,
  forecast: Parts,
  is_hinted: Bool,
  better: Move?,
  has_nothing_to_learn: Bool,
  is_not_needed: Bool = false,
}

pub type Review { par: Parts, rows: List<Row> }

// Goes through a job's steps again, and judges each by what was known before it. Only whether a
// removal was needed goes by `latest`, which is what's known by now. `hinted` has the positions
// of the steps that came after a hint.
pub fn Review.new(latest: Evidence, steps: [Step], hinted: Set<Size>) -> Review {
  claim result.adds_up()

  // Once the screw is in, nothing is left to chance.
  claim if steps.any(step => step.outcome is :screw_fitted) {
    result.last_forecast().units == 100 * steps.count(step => step.move is :take_off(_))
  }

  claim marks_spare_removals(result.rows, latest)
  claim every hole in latest.suspects { result.is_fair_to(latest.bench.machine, hole) }

  // If the only suspect has been tried, each part in its way has one unmarked removal.
  claim every hole in latest.suspects {
    if latest.suspects.all(other => other == hole) and steps.any(step => step.move == :fit(hole)) {
      result.unmarked_removals() == latest.bench.machine.count_in_the_way(hole)
    }
  } by {
    unmarked_are_in_the_way(result.rows, latest, hole)
    count_same(
      range_list(0, latest.bench.machine.parts.size),
      part => latest.bench.machine.is_in_the_way(part, hole) and has_removal(result.rows, part),
      part => latest.bench.machine.is_in_the_way(part, hole),
    )
  }

  machine = latest.bench.machine
  var planner = Planner.new(), evidence = Evidence.new(machine), taken_off = 0
  par = odds.forecast(edit planner, evidence, taken_off)
  var rows = List<Row>()
  for at, step in steps {
    invariant planner.suits(machine) and evidence.bench.machine == machine
    invariant taken_off == steps[..at].count(done => done.move is :take_off(_))
    invariant evidence.bench.is_screw_fitted
      == steps[..at].any(done => done.outcome is :screw_fitted)
    invariant Review { par, rows }.adds_up()
    invariant Review { par, rows }.last_forecast().units == forecast_of(evidence, taken_off)
    invariant marks_spare_removals(rows, latest)
    invariant every part, is_off in evidence.bench.is_off {
      if is_off { has_removal(rows, part) }
    }

    invariant every done in steps[..at] {
      if done.move is :fit(hole) { clears_the_way(rows, machine, hole) }
    }

    Step { move, outcome } = step
    if not evidence.could_record(move, outcome) {
      panic("the steps come from a job on this machine")
    }

    prove if move is :fit(hole) { clears_the_way(rows, machine, hole) } by {
      if move is :fit(hole) {
        prove every part in 0..machine.parts.size {
          if machine.is_in_the_way(part, hole) { evidence.bench.is_off[part] }
        } by {
          nothing_buries(evidence.bench, part, machine.holes[hole].part)
        }
      }
    }

    before = copy evidence
    evidence.record(move, outcome)
    if move is :put_on(_) and before.bench.is_screw_fitted { continue }

    row = judge(edit planner, before, taken_off, move, evidence, hinted.has(at))
    rows.push(Row { ..row, is_not_needed: is_not_needed(latest, rows, move) })
    if move is :take_off(_) { taken_off += 1 }
  }

  Review { par, rows }
}

// Returns the row for a move. `taken_off` counts the removals before it.
fn judge(
  edit planner: Planner,
  before: Evidence,
  taken_off: Int,
  move: Move,
  after: Evidence,
  is_hinted: Bool,
) -> Row {
  proved require before.bench.allows(move) and after.bench.machine == before.bench.machine
  proved require planner.suits(before.bench.machine)
  claim planner.suits(before.bench.machine)

  claim result.move == move

  // The choice doesn't depend on how the move turned out, or on what the planner has been asked.
  claim result.choice.units == choice_of(before, move)
  claim result.forecast.units == forecast_of(after, taken_off + Int(move is :take_off(_)))
  claim result.forecast.units
    == forecast_of(before, taken_off) + result.choice.units + result.luck.units

  prospect = odds.prospect(edit planner, before, taken_off, move)
  choice = prospect - odds.forecast(edit planner, before, taken_off)
  forecast = odds.forecast(edit planner, after, taken_off + Int(move is :take_off(_)))
  Row {
    move,
    choice,
    luck: forecast - prospect,
    forecast,
    is_hinted,
    better: if choice > 0 { planner.best_move(before) } else { none },
    has_nothing_to_learn: has_nothing_to_learn(before, move),
  }
}

pub spec fn Review.last_forecast(self) -> Parts { @rows.last()?.forecast else @par }

// Says that par plus choices plus luck is exactly the last forecast.
pub spec fn Review.adds_up(self) -> Bool {
  @par.units + @rows.sum(row => row.choice.units) + @rows.sum(row => row.luck.units)
    == @last_forecast().units
}

fn has_nothing_to_learn(evidence: Evidence, move: Move) -> Bool {
  match move {
    :listen(_) => evidence.branches(move).size == 1
    :fit(hole) => not evidence.suspects.has(hole)
    :take_off(_) | :put_on(_) => false
  }
}

// Returns whether a move is a removal that's known to have been spare. A part that's in the way of
// any suspect might still be needed, and to say which way that falls would give the answer away.
fn is_not_needed(latest: Evidence, earlier: [Row], move: Move) -> Bool {
  :take_off(part) = move else return false
  earlier.any(row => row.move == move) or latest.suspects_under(part).is_empty()
}

// Says that a row is marked just if it takes off a part that has been off before, or one that's in
// the way of no suspect.
spec fn marks_spare_removals(rows: [Row], latest: Evidence) -> Bool {
  every at, row in rows {
    row.is_not_needed
      == (row.move is :take_off(part)
        and (has_removal(rows[..at], part)
          or every hole in latest.suspects { not latest.bench.machine.is_in_the_way(part, hole) }))
  }
}

spec fn has_removal(rows: [Row], part: PartId) -> Bool {
  rows.any(row => row.move == :take_off(part))
}

spec fn clears_the_way(rows: [Row], machine: Machine, hole: HoleId) -> Bool {
  every part in 0..machine.parts.size {
    if machine.is_in_the_way(part, hole) { has_removal(rows, part) }
  }
}

spec fn count_unmarked(rows: [Row]) -> Int {
  rows.count(row => row.move is :take_off(_) and not row.is_not_needed)
}

// With one suspect left, there's an unmarked removal for each part in its way that has come off.
proof fn unmarked_are_in_the_way(rows: [Row], latest: Evidence, hole: HoleId) {
  spec machine = latest.bench.machine
  spec parts = range_list(0, machine.parts.size)

  require marks_spare_removals(rows, latest)
  require latest.suspects.has(hole)
  require every suspect in latest.suspects { suspect == hole }

  claim count_unmarked(rows)
    == parts.count(part => machine.is_in_the_way(part, hole) and has_removal(rows, part))

  last = rows.last() else return
  earlier = rows[..rows.size - 1]
  unmarked_are_in_the_way(earlier, latest, hole)
  if last.move is :take_off(lifted) and not last.is_not_needed {
    count_differs_at(
      parts,
      lifted,
      part => machine.is_in_the_way(part, hole) and has_removal(rows, part),
      part => machine.is_in_the_way(part, hole) and has_removal(earlier, part),
    )
  } else {
    count_same(
      parts,
      part => machine.is_in_the_way(part, hole) and has_removal(rows, part),
      part => machine.is_in_the_way(part, hole) and has_removal(earlier, part),
    )
  }
}

// Says that only removals are marked, and never the first one of a part in the way of this hole.
pub spec fn Review.is_fair_to(self, machine: Machine, hole: HoleId) -> Bool {
  every at, row in @rows {
    if row.is_not_needed {
      row.move is :take_off(part)
        and (has_removal(@rows[..at], part) or not machine.is_in_the_way(part, hole))
    }
  }
}

pub spec fn Review.is_marked_by(self, latest: Evidence) -> Bool {
  marks_spare_removals(@rows, latest)
}

// Says that the unmarked removals are exactly the first ones of parts in the way of this hole.
pub spec fn Review.is_exact_for(self, machine: Machine, hole: HoleId) -> Bool {
  every at, row in @rows {
    if row.move is :take_off(part) {
      (not row.is_not_needed)
        == (machine.is_in_the_way(part, hole) and not has_removal(@rows[..at], part))
    }
  }
}

pub spec fn Review.unmarked_removals(self) -> Int { count_unmarked(@rows) }

pub fn Review.report(self, machine: Machine, earlier: Totals) -> Text {
  var cells: List<List<Text>> = [
    ["Move", "Choice", "Luck", "Forecast"],
    ["start", "", "", "{@par}"],
  ]
  for row in @rows {
    command = narration.command_for(machine, row.move)
    cells.push([
      command,
      signed(row.choice),
      signed(row.luck),
      "{row.forecast}",
      remarks(machine, row),
    ])
  }

  columns = unicode.format_table(cells, [:left, :right, :right, :right])
  "Figures are parts taken off, so less is better.\n{columns}{@summary(earlier)}"
}

fn remarks(machine: Machine, row: Row) -> Text {
  var said = List<Text>()
  if row.is_hinted { said.push("Hinted.") }
  if row.better is some(move) { said.push("Better: {narration.command_for(machine, move)}.") }
  if row.has_nothing_to_learn { said.push("Nothing to learn.") }
  if row.is_not_needed { said.push("Not needed.") }
  said.join(" ")
}

// The sums over some jobs.
pub data Totals {
  jobs: Int = 0,
  par: Parts = 0,
  choices: Parts = 0,
  luck: Parts = 0,
  hinted: Int = 0,
}

pub fn Totals.plus(self, other: Totals) -> Totals {
  Totals {
    jobs: @jobs + other.jobs,
    par: @par + other.par,
    choices: @choices + other.choices,
    luck: @luck + other.luck,
    hinted: @hinted + other.hinted,
  }
}

pub fn Review.totals(self) -> Totals {
  claim if @adds_up() {
    result.par.units + result.choices.units + result.luck.units == @last_forecast().units
  }

  Totals {
    jobs: 1,
    par: @par,
    choices: @rows.sum(row => row.choice),
    luck: @rows.sum(row => row.luck),
    hinted: @rows.count(row => row.is_hinted),
  }
}

pub fn Review.summary(self, earlier: Totals) -> Text {
  this_job = "This job: {figures(@totals())}"
  if earlier.jobs == 0 { return this_job }

  // A job's first move always has a row.
  so_far = if @rows.is_empty() { earlier } else { earlier.plus(@totals()) }
  "{this_job}\nSo far, {so_far.jobs.with_noun("job", "jobs")}: {figures(so_far)}"
}

fn figures(totals: Totals) -> Text {
  Totals { par, choices, luck, hinted, .. } = totals
  "par {par}, choices {signed(choices)}, luck {signed(luck)}, {hinted} hinted."
}

fn signed(figure: Parts) -> Text {
  if figure > 0 { "+{figure}" } else { "{figure}" }
}

expect signed(0.14) == "+0.14" and signed(-0.03) == "-0.03" and signed(0) == "0.00"
