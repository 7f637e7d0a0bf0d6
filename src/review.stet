// Shows the player a job's scorecard, with its remarks and totals.
import unicode
import ./evidence { Evidence }
import ./machine { Machine }
import ./narration
import ./odds { Parts }
import ./scorecard { Row, Scorecard }
import ./spare
import ./totals { Totals }

// `marks` has whether each of the card's rows says "Not needed."
pub type Review { pub readonly card: Scorecard, pub readonly marks: List<Bool> }
  claim @marks.size == @card.rows.size

// Only the marks go by `latest`, which is what's known by now.
pub fn Review.new(take card: Scorecard, latest: Evidence) -> Review {
  claim result.card == old card
  claim spare.marks_spare_removals(result.marks, result.card.rows, latest)

  marks = spare.mark(card.rows, latest)
  Review { card, marks }
}

pub fn Review.report(self, machine: Machine, earlier: Totals) -> Text {
  var cells: List<List<Text>> = [
    ["Move", "Choice", "Luck", "Forecast"],
    ["start", "", "", "{@card.par}"],
  ]
  for at, row in @card.rows {
    command = narration.command_for(machine, row.move)
    cells.push([
      command,
      signed(row.choice),
      signed(row.luck),
      "{row.forecast}",
      remarks(machine, row, @marks[at]),
    ])
  }

  columns = unicode.format_table(cells, [:left, :right, :right, :right])
  "Figures are parts taken off, so less is better.\n{columns}{summary(@card, earlier)}"
}

fn remarks(machine: Machine, row: Row, is_not_needed: Bool) -> Text {
  var said = List<Text>()
  if row.is_hinted { said.push("Hinted.") }
  if row.better is some(move) { said.push("Better: {narration.command_for(machine, move)}.") }
  if row.has_nothing_to_learn { said.push("Nothing to learn.") }
  if is_not_needed { said.push("Not needed.") }
  said.join(" ")
}

pub fn summary(card: Scorecard, earlier: Totals) -> Text {
  this_job = "This job: {figures(Totals.for_job(card))}"
  if earlier.jobs == 0 { return this_job }

  // A job's first move always has a row.
  so_far = if card.rows.is_empty() { earlier } else { earlier.plus(Totals.for_job(card)) }
  "{this_job}\nSo far, {so_far.jobs.with_noun("job", "jobs")}: {figures(so_far)}"
}

fn figures(totals: Totals) -> Text {
  Totals { par, choices, luck, hinted, .. } = totals
  "par {par}, choices {signed(choices)}, luck {signed(luck)}, {hinted} hinted."
}

fn signed(figure: Parts) -> Text {
  if figure > 0 { "+{figure}" } else { "{figure}" }
}

expect signed(0.14) == "+0.14" and signed(-0.03) == "-0.03" and signed(0) == "0.00"
