import ./factory { Difficulty }
import ./job { Job }
import ./mechanic
import ./playing { Picks, last_reply, review_after, review_of, wander }
import ./session { Session }
import ./totals { Totals }

// The figures

test "before any move there is just par, whose half is rounded up" {
  expect last_reply(Session.new(94, :easy), ["REVIEW"]) == """
    Figures are parts taken off, so less is better.
    Move   Choice  Luck  Forecast
    start                    1.63
    This job: par 1.63, choices 0.00, luck 0.00, 0 hinted.
    """
}

test "a poor bet that comes off" {
  lines = ["off B", "rock", "fit E1", "close"]
  expect review_after(5, :easy, lines) == """
    Figures are parts taken off, so less is better.
    Move    Choice   Luck  Forecast
    start                      1.57
    off B    +0.14   0.00      1.71  Better: rock.
    rock      0.00  -0.71      1.00
    fit E1    0.00   0.00      1.00
    This job: par 1.57, choices +0.14, luck -0.71, 0 hinted.
    """
}

test "the mechanic's own moves score nothing, and closing up has no rows" {
  lines = [
    "off A", "tilt", "shake", "off B", "tilt", "rock", "off C", "tilt", "fit G2", "on C", "close",
  ]
  expect review_after(8, :easy, lines) == """
    Figures are parts taken off, so less is better.
    Move    Choice   Luck  Forecast
    start                      2.14
    off A     0.00   0.00      2.14  Not needed.
    tilt      0.00  +0.19      2.33
    shake     0.00  +0.27      2.60
    off B     0.00   0.00      2.60  Not needed.
    tilt      0.00  +0.07      2.67
    rock      0.00  +0.33      3.00
    off C     0.00   0.00      3.00
    tilt      0.00   0.00      3.00
    fit G2    0.00   0.00      3.00
    This job: par 2.14, choices 0.00, luck +0.86, 0 hinted.
    """
}

test "other moves after the screw is in still have rows" {
  lines = [
    "off A", "off B", "off E", "on E", "fit E2", "tilt", "off C", "hint", "on C", "rock", "close",
  ]
  expect review_after(7, :easy, lines) == """
    Figures are parts taken off, so less is better.
    Move    Choice   Luck  Forecast
    start                      1.83
    off A     0.00   0.00      1.83
    off B    +0.34   0.00      2.17  Better: rock.
    off E    +1.00  -0.17      3.00  Better: rock. Not needed.
    on E      0.00   0.00      3.00
    fit E2    0.00   0.00      3.00
    tilt      0.00   0.00      3.00  Nothing to learn.
    off C    +1.00   0.00      4.00  Better: on B. Not needed.
    rock      0.00   0.00      4.00  Nothing to learn.
    This job: par 1.83, choices +2.34, luck -0.17, 0 hinted.
    """
}

test "a hard job" {
  lines = [
    "off A", "shake", "rock", "off B", "rock", "off F", "tilt", "shake", "off E", "off I", "tilt",
    "rock", "shake", "off C", "off D", "off H", "tilt", "shake", "off K", "tilt", "fit O2", "close",
  ]
  expect review_after(2, :hard, lines) == """
    Figures are parts taken off, so less is better.
    Move    Choice   Luck  Forecast
    start                      5.69
    off A    +0.06   0.00      5.75  Better: rock. Not needed.
    shake     0.00  +0.58      6.33
    rock      0.00  +0.31      6.64
    off B     0.00   0.00      6.64  Not needed.
    rock      0.00  +0.36      7.00
    off F     0.00   0.00      7.00  Not needed.
    tilt      0.00  +0.22      7.22
    shake     0.00  +0.28      7.50
    off E     0.00   0.00      7.50  Not needed.
    off I     0.00   0.00      7.50  Not needed.
    tilt      0.00  +0.33      7.83
    rock      0.00  -0.03      7.80
    shake     0.00  +0.70      8.50
    off C     0.00   0.00      8.50
    off D     0.00   0.00      8.50
    off H     0.00   0.00      8.50
    tilt      0.00  +0.17      8.67
    shake     0.00  +0.33      9.00
    off K     0.00   0.00      9.00
    tilt      0.00   0.00      9.00
    fit O2    0.00   0.00      9.00
    This job: par 5.69, choices +0.06, luck +3.25, 0 hinted.
    """
}

test "from any mess the hints score nothing, and the figures add up to the parts taken off" (
  number: Int,
  difficulty: Difficulty,
  picks: Picks,
) {
  set_time_limit(120s)
  var job = factory.new_job(number, difficulty)
  wander(edit job, picks)
  earlier = review_of(job)
  own_rows = earlier.card.rows
  mechanic.follow_suggestions(edit job)

  // Later moves can show that a removal wasn't needed, and change nothing else about a row.
  later = review_of(job)
  card = later.card
  expect card.rows[..own_rows.size] == own_rows
  for at, was_marked in earlier.marks { expect later.marks[at] or not was_marked }

  expect card.rows[own_rows.size..].all(row => row.choice == 0 and not row.has_nothing_to_learn)
  totals = Totals.for_job(card)
  expect totals.par + totals.choices + totals.luck == Parts(job.cost().parts)
}

test "a move's choice is the same however it turns out" (number: Int, picks: Picks) {
  set_time_limit(120s)
  var job = factory.new_job(number, :medium)
  wander(edit job, picks)
  if job.steps.is_empty() { return }

  var choices = Set<Parts?>()
  for hole in job.evidence.bench.machine.hole_ids() {
    var twin = Job.new(job.evidence.bench.machine, hole)
    for step in job.steps[..job.steps.size - 1] {
      _ = twin.play(step.move) catch _ { break }
    }

    if twin.steps != job.steps[..job.steps.size - 1] { continue }
    _ = twin.play(job.steps[job.steps.size - 1].move)
    choices.add(review_of(twin).card.rows.last()?.choice)
  }

  expect choices.size == 1
}

// How a move compares with the hint

test "putting a part back to listen can beat the hint" {
  lines = ["off B", "rock", "on B"]
  expect review_after(812, :medium, lines) == """
    Figures are parts taken off, so less is better.
    Move   Choice   Luck  Forecast
    start                     3.08
    off B   +0.67   0.00      3.75  Better: tilt.
    rock     0.00  -0.75      3.00
    on B    -0.33   0.00      2.67
    This job: par 3.08, choices +0.34, luck -0.75, 0 hinted.
    """
}

test "a better move is the hint that was on offer" (
  number: Int,
  difficulty: Difficulty,
  picks: Picks,
) {
  set_time_limit(120s)
  var job = factory.new_job(number, difficulty), replay = job.restarted()
  wander(edit job, picks)
  for row in review_of(job).card.rows {
    // Skip the steps that have no row.
    while job.steps[replay.steps.size].move != row.move {
      _ = replay.play(job.steps[replay.steps.size].move)
    }

    expect row.better == if row.choice > 0 { mechanic.suggest(replay.evidence) } else { none }
    _ = replay.play(row.move)
  }
}

// Which moves were hinted

test "a hint marks the next move, whether or not it's followed, and a refused move isn't one" {
  lines = ["hint", "hint", "off D", "notes", "off C", "hint", "shake", "shake", "fit G1", "on C"]
  expect review_after(7, :easy, lines) == """
    Figures are parts taken off, so less is better.
    Move    Choice   Luck  Forecast
    start                      1.83
    off C    +0.50   0.00      2.33  Hinted. Better: off A. Not needed.
    shake     0.00  +0.27      2.60  Hinted.
    shake     0.00   0.00      2.60  Nothing to learn.
    fit G1    0.00   0.00      2.60  Nothing to learn.
    on C      0.00   0.00      2.60
    This job: par 1.83, choices +0.50, luck +0.27, 2 hinted.
    """
  expect review_after(7, :easy, lines + ["give up", "hint"]) == review_after(7, :easy, lines)
}

test "a hint with no move after it, or in another job, isn't counted" {
  expect review_after(5, :easy, ["rock", "hint"]) == review_after(5, :easy, ["rock"])
  expect review_after(4, :easy, ["hint", "next", "rock"]) == review_after(5, :easy, ["rock"])
}
