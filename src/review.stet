// Tells the player's choices from their luck. It goes by what the player knows, and is never given
// an answer that's still hidden.
import unicode
import ./bench { Move }
import ./evidence { Evidence }
import ./job { Step }
import ./machine { Machine, PartId }
import ./mechanic { Planner }
import ./narration
import ./odds { Parts, choice_of, forecast_of }
import ./spare

pub data Row {
  move: Move,
  choice: Parts,
  luck: Parts,
  forecast: Parts,
  is_hinted: Bool,
  better: Move?,
  has_nothing_to_learn: Bool,
}

pub type Scorecard { pub readonly par: Parts, pub readonly rows: List<Row> }

// Goes through a job's steps again, and judges each by what was known before it. `hinted` has the
// positions of the steps that came after a hint.
pub fn Scorecard.new(machine: Machine, steps: [Step], hinted: Set<Size>) -> Scorecard {
  proved require not machine.holes.is_empty()
  claim result.adds_up()

  // Once the screw is in, nothing is left to chance.
  claim if steps.any(step => step.outcome is :screw_fitted) {
    result.last_forecast().units == 100 * steps.count(step => step.move is :take_off(_))
  }

  claim lists_removals(result.rows, steps)

  var planner = Planner.new(), evidence = Evidence.new(machine), taken_off = 0
  par = odds.forecast(edit planner, evidence, taken_off)
  var rows = List<Row>()
  for at, step in steps {
    invariant planner.suits(machine) and evidence.bench.machine == machine
    invariant taken_off == steps[..at].count(done => done.move is :take_off(_))
    invariant evidence.bench.is_screw_fitted
      == steps[..at].any(done => done.outcome is :screw_fitted)
    invariant Scorecard { par, rows }.adds_up()
    invariant Scorecard { par, rows }.last_forecast().units == forecast_of(evidence, taken_off)
    invariant lists_removals(rows, steps[..at])

    Step { move, outcome } = step
    if not evidence.could_record(move, outcome) {
      panic("the steps come from a job on this machine")
    }

    before = copy evidence
    evidence.record(move, outcome)
    if move is :put_on(_) and before.bench.is_screw_fitted { continue }

    rows.push(judge(edit planner, before, taken_off, move, evidence, hinted.has(at)))
    if move is :take_off(_) { taken_off += 1 }
  }

  Scorecard { par, rows }
}

// Returns the row for a move. `taken_off` counts the removals before it.
fn judge(
  edit planner: Planner,
  before: Evidence,
  taken_off: Int,
  move: Move,
  after: Evidence,
  is_hinted: Bool,
) -> Row {
  proved require before.bench.allows(move) and after.bench.machine == before.bench.machine
  proved require planner.suits(before.bench.machine)
  claim planner.suits(before.bench.machine)

  claim result.move == move

  // The choice doesn't depend on how the move turned out, or on what the planner has been asked.
  claim result.choice.units == choice_of(before, move)
  claim result.forecast.units == forecast_of(after, taken_off + Int(move is :take_off(_)))
  claim result.forecast.units
    == forecast_of(before, taken_off) + result.choice.units + result.luck.units

  prospect = odds.prospect(edit planner, before, taken_off, move)
  choice = prospect - odds.forecast(edit planner, before, taken_off)
  forecast = odds.forecast(edit planner, after, taken_off + Int(move is :take_off(_)))
  Row {
    move,
    choice,
    luck: forecast - prospect,
    forecast,
    is_hinted,
    better: if choice > 0 { planner.best_move(before) } else { none },
    has_nothing_to_learn: has_nothing_to_learn(before, move),
  }
}

pub spec fn Scorecard.last_forecast(self) -> Parts { @rows.last()?.forecast else @par }

// Says that par plus choices plus luck is exactly the last forecast.
pub spec fn Scorecard.adds_up(self) -> Bool {
  @par.units + @rows.sum(row => row.choice.units) + @rows.sum(row => row.luck.units)
    == @last_forecast().units
}

// Says that each part that came off has a row.
spec fn lists_removals(rows: [Row], steps: [Step]) -> Bool {
  every step in steps {
    if step.move is :take_off(part) { has_removal(rows, part) }
  }
}

pub spec fn has_removal(rows: [Row], part: PartId) -> Bool {
  rows.any(row => row.move == :take_off(part))
}

fn has_nothing_to_learn(evidence: Evidence, move: Move) -> Bool {
  match move {
    :listen(_) => evidence.branches(move).size == 1
    :fit(hole) => not evidence.suspects.has(hole)
    :take_off(_) | :put_on(_) => false
  }
}

// `marks` has whether each of the card's rows says "Not needed."
pub type Review { pub readonly card: Scorecard, pub readonly marks: List<Bool> }
  claim @marks.size == @card.rows.size

// Only the marks go by `latest`, which is what's known by now.
pub fn Review.new(take card: Scorecard, latest: Evidence) -> Review {
  claim result.card == old card
  claim spare.marks_spare_removals(result.marks, result.card.rows, latest)

  marks = spare.mark(card.rows, latest)
  Review { card, marks }
}

pub fn Review.report(self, machine: Machine, earlier: Totals) -> Text {
  var cells: List<List<Text>> = [
    ["Move", "Choice", "Luck", "Forecast"],
    ["start", "", "", "{@card.par}"],
  ]
  for at, row in @card.rows {
    command = narration.command_for(machine, row.move)
    cells.push([
      command,
      signed(row.choice),
      signed(row.luck),
      "{row.forecast}",
      remarks(machine, row, @marks[at]),
    ])
  }

  columns = unicode.format_table(cells, [:left, :right, :right, :right])
  "Figures are parts taken off, so less is better.\n{columns}{summary(@card, earlier)}"
}

fn remarks(machine: Machine, row: Row, is_not_needed: Bool) -> Text {
  var said = List<Text>()
  if row.is_hinted { said.push("Hinted.") }
  if row.better is some(move) { said.push("Better: {narration.command_for(machine, move)}.") }
  if row.has_nothing_to_learn { said.push("Nothing to learn.") }
  if is_not_needed { said.push("Not needed.") }
  said.join(" ")
}

// The sums over some jobs.
pub data Totals {
  jobs: Int = 0,
  par: Parts = 0,
  choices: Parts = 0,
  luck: Parts = 0,
  hinted: Int = 0,
}

pub fn Totals.plus(self, other: Totals) -> Totals {
  Totals {
    jobs: @jobs + other.jobs,
    par: @par + other.par,
    choices: @choices + other.choices,
    luck: @luck + other.luck,
    hinted: @hinted + other.hinted,
  }
}

pub fn Scorecard.totals(self) -> Totals {
  claim if @adds_up() {
    result.par.units + result.choices.units + result.luck.units == @last_forecast().units
  }

  Totals {
    jobs: 1,
    par: @par,
    choices: @rows.sum(row => row.choice),
    luck: @rows.sum(row => row.luck),
    hinted: @rows.count(row => row.is_hinted),
  }
}

pub fn summary(card: Scorecard, earlier: Totals) -> Text {
  this_job = "This job: {figures(card.totals())}"
  if earlier.jobs == 0 { return this_job }

  // A job's first move always has a row.
  so_far = if card.rows.is_empty() { earlier } else { earlier.plus(card.totals()) }
  "{this_job}\nSo far, {so_far.jobs.with_noun("job", "jobs")}: {figures(so_far)}"
}

fn figures(totals: Totals) -> Text {
  Totals { par, choices, luck, hinted, .. } = totals
  "par {par}, choices {signed(choices)}, luck {signed(luck)}, {hinted} hinted."
}

fn signed(figure: Parts) -> Text {
  if figure > 0 { "+{figure}" } else { "{figure}" }
}

expect signed(0.14) == "+0.14" and signed(-0.03) == "-0.03" and signed(0) == "0.00"
