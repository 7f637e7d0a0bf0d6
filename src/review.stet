// Tells the player's choices from their luck. It goes by the machine and the notes, and is never
// given the hidden answer.
import unicode
import ./bench { Move }
import ./evidence { Evidence }
import ./job { Step }
import ./machine { Machine }
import ./mechanic { Planner, branches }
import ./narration
import ./odds { Parts }

data Row {
  move: Move,
  choice: Parts,
  luck: Parts,
  forecast: Parts,
  is_hinted: Bool,
  better: Move?,
  has_nothing_to_learn: Bool,
}

pub type Review { par: Parts, rows: List<Row> }

// Goes through a job's steps again, and judges each by what was known before it. `hinted` has the
// positions of the steps that came after a hint.
pub fn Review.new(machine: Machine, steps: [Step], hinted: Set<Size>) -> Review {
  require not machine.holes.is_empty()

  var planner = Planner.new(), evidence = Evidence.new(machine), taken_off = 0
  par = odds.forecast(edit planner, evidence, taken_off)
  var rows = List<Row>()
  for at, step in steps {
    Step { move, outcome } = step
    if not evidence.could_record(move, outcome) {
      panic("the steps come from a job on this machine")
    }

    before = copy evidence
    evidence.record(move, outcome)
    if move is :put_on(_) and before.bench.is_screw_fitted { continue }

    prospect = odds.prospect(edit planner, before, taken_off, move)
    choice = prospect - odds.forecast(edit planner, before, taken_off)
    if move is :take_off(_) { taken_off += 1 }
    forecast = odds.forecast(edit planner, evidence, taken_off)
    rows.push(Row {
      move,
      choice,
      luck: forecast - prospect,
      forecast,
      is_hinted: hinted.has(at),
      better: if choice > 0 { planner.best_move(before) } else { none },
      has_nothing_to_learn: has_nothing_to_learn(before, move),
    })
  }

  Review { par, rows }
}

fn has_nothing_to_learn(evidence: Evidence, move: Move) -> Bool {
  match move {
    :listen(_) => branches(evidence, move).size == 1
    :fit(hole) => not evidence.suspects.has(hole)
    :take_off(_) | :put_on(_) => false
  }
}

pub fn Review.report(self, machine: Machine, earlier: Totals) -> Text {
  var cells: List<List<Text>> = [
    ["Move", "Choice", "Luck", "Forecast"],
    ["start", "", "", "{@par}"],
  ]
  for row in @rows {
    command = narration.command_for(machine, row.move)
    cells.push([
      command,
      signed(row.choice),
      signed(row.luck),
      "{row.forecast}",
      remarks(machine, row),
    ])
  }

  columns = unicode.format_table(cells, [:left, :right, :right, :right])
  "Figures are parts taken off, so less is better.\n{columns}{@summary(earlier)}"
}

fn remarks(machine: Machine, row: Row) -> Text {
  var said = List<Text>()
  if row.is_hinted { said.push("Hinted.") }
  if row.better is some(move) { said.push("Better: {narration.command_for(machine, move)}.") }
  if row.has_nothing_to_learn { said.push("Nothing to learn.") }
  said.join(" ")
}

// The sums over some jobs.
pub data Totals {
  jobs: Int = 0,
  par: Parts = 0,
  choices: Parts = 0,
  luck: Parts = 0,
  hinted: Int = 0,
}

pub fn Totals.plus(self, other: Totals) -> Totals {
  Totals {
    jobs: @jobs + other.jobs,
    par: @par + other.par,
    choices: @choices + other.choices,
    luck: @luck + other.luck,
    hinted: @hinted + other.hinted,
  }
}

pub fn Review.totals(self) -> Totals {
  Totals {
    jobs: 1,
    par: @par,
    choices: @rows.sum(row => row.choice),
    luck: @rows.sum(row => row.luck),
    hinted: @rows.count(row => row.is_hinted),
  }
}

pub fn Review.summary(self, earlier: Totals) -> Text {
  this_job = "This job: {figures(@totals())}"
  if earlier.jobs == 0 { return this_job }

  // A job's first move always has a row.
  so_far = if @rows.is_empty() { earlier } else { earlier.plus(@totals()) }
  "{this_job}\nSo far, {so_far.jobs.with_noun("job", "jobs")}: {figures(so_far)}"
}

fn figures(totals: Totals) -> Text {
  Totals { par, choices, luck, hinted, .. } = totals
  "par {par}, choices {signed(choices)}, luck {signed(luck)}, {hinted} hinted."
}

fn signed(figure: Parts) -> Text {
  if figure > 0 { "+{figure}" } else { "{figure}" }
}

expect signed(0.14) == "+0.14" and signed(-0.03) == "-0.03" and signed(0) == "0.00"
