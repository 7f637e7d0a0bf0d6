import ./debrief
import ./factory { Difficulty }
import ./job { Job }
import ./machine { PartId }
import ./mechanic
import ./narration
import ./playing { Picks, review_after, review_of, type_lines, wander }
import ./session { Session }
import ./totals { Totals }
import ./words { hole_name }

// A slow model, kept apart from the game's own code. A part is in the way of a hole if it covers
// the hole's part, or covers another part that's in the way.
fn is_in_the_way(machine: Machine, part: PartId, hole: HoleId) -> Bool {
  machine.covers(part, machine.holes[hole].part)
    or machine.part_ids()
      .any(lower => machine.covers(part, lower) and is_in_the_way(machine, lower, hole))
}

// Returns whether each of a job's removals would have been spare, if this hole were the empty one.
fn spare_removals(job: Job, hole: HoleId) -> List<Bool> {
  var lifted = Set<PartId>(), spare = List<Bool>()
  for step in job.steps {
    :take_off(part) = step.move else continue
    spare.push(lifted.has(part) or not is_in_the_way(job.evidence.bench.machine, part, hole))
    lifted.add(part)
  }

  spare
}

// Reads back whether each `off` row has the remark, and checks that no other line does.
fn marks_in(report: Str) -> List<Bool> {
  lines = report.lines()
  expect lines.all(line => line.starts_with("off ") or not line.contains("Not needed."))
  lines.filter(line => line.starts_with("off ")).map(line => line.ends_with(" Not needed."))
}

fn marked_removals(job: Job) -> List<Bool> {
  marks_in(review_of(job).report(job.evidence.bench.machine, Totals {}))
}

// Returns the hole that a debrief names.
fn hole_named_in(said: Str, machine: Machine) -> HoleId {
  machine.hole_ids()
      .find_where(hole => said.contains("The screw came from hole {hole_name(machine, hole)},"))
    else panic("it isn't a debrief")
}

// During a job, the marks go by the player's own moves.

// In this job the empty hole is E1, and C covers only F and G.
test "during a job, a removal isn't called spare until the player's own moves have shown it" {
  expect not review_after(5, :easy, ["off C"]).contains("Not needed.")
  expect review_after(5, :easy, ["off C", "off B", "rock"])
    .contains("off C   +0.29   0.00      1.86  Better: rock. Not needed.\n")
}

test "a second removal is spare at once, wherever the hole is" {
  rows = review_after(5, :easy, ["off B", "on B", "off B"]).lines()[3..6]
  expect rows.map(row => row.ends_with("Not needed.")) == [false, false, true]
}

test "a removal is marked just when it was spare for every hole that's still possible" (
  number: Int,
  difficulty: Difficulty,
  picks: Picks,
) {
  set_time_limit(120s)
  var job = factory.new_job(number, difficulty)
  wander(edit job, picks)
  by_hole = job.evidence.suspects.map(hole => spare_removals(job, hole))
  expect marked_removals(job)
    == List.filled_by(by_hole[0].size, at => by_hole.all(spare => spare[at]))
}

// Once the screw is in, they go by the real hole.

test "a part that isn't in the way of the hole wasn't needed" {
  lines = ["off C", "off B", "rock", "fit E1", "close"]
  expect review_after(5, :easy, lines) == """
    Figures are parts taken off, so less is better.
    Move    Choice   Luck  Forecast
    start                      1.57
    off C    +0.29   0.00      1.86  Better: rock. Not needed.
    off B    +0.28   0.00      2.14  Better: rock.
    rock      0.00  -0.14      2.00
    fit E1    0.00   0.00      2.00
    This job: par 1.57, choices +0.57, luck -0.14, 0 hinted.
    """
}

test "a part is in the way if it covers another that is" {
  lines = [
    "tilt", "shake", "off D", "off G", "fit K1", "off B", "off C", "fit F2", "off A", "off E",
    "off F", "fit I2", "close",
  ]
  expect review_after(20, :medium, lines) == """
    Figures are parts taken off, so less is better.
    Move    Choice   Luck  Forecast
    start                      3.18
    tilt      0.00  +0.25      3.43
    shake     0.00  +0.90      4.33
    off D     0.00   0.00      4.33  Not needed.
    off G     0.00   0.00      4.33  Not needed.
    fit K1    0.00  +1.17      5.50
    off B     0.00   0.00      5.50
    off C     0.00   0.00      5.50
    fit F2    0.00  +1.50      7.00
    off A     0.00   0.00      7.00
    off E     0.00   0.00      7.00
    off F     0.00   0.00      7.00
    fit I2    0.00   0.00      7.00
    This job: par 3.18, choices 0.00, luck +3.82, 0 hinted.
    """
}

test "the hole's own part wasn't needed" {
  lines = ["off A", "off B", "off E", "on E", "fit E2", "close"]
  expect review_after(13, :easy, lines) == """
    Figures are parts taken off, so less is better.
    Move    Choice   Luck  Forecast
    start                      1.57
    off A    +0.57   0.00      2.14  Better: tilt. Not needed.
    off B    +0.43   0.00      2.57  Better: rock.
    off E    +1.00  -0.57      3.00  Better: tilt. Not needed.
    on E      0.00   0.00      3.00
    fit E2    0.00   0.00      3.00
    This job: par 1.57, choices +2.00, luck -0.57, 0 hinted.
    """
}

test "a removal that the mechanic suggested can be spare too" {
  lines = [
    "hint", "tilt", "hint", "off C", "hint", "off D", "hint", "fit G1", "hint", "off A", "hint",
    "off B", "hint", "off E", "hint", "fit H1", "close",
  ]
  expect review_after(2, :medium, lines) == """
    Figures are parts taken off, so less is better.
    Move    Choice   Luck  Forecast
    start                      3.15
    tilt      0.00  +0.35      3.50  Hinted.
    off C     0.00   0.00      3.50  Hinted. Not needed.
    off D     0.00   0.00      3.50  Hinted. Not needed.
    fit G1    0.00  +1.50      5.00  Hinted.
    off A     0.00   0.00      5.00  Hinted.
    off B     0.00   0.00      5.00  Hinted.
    off E     0.00   0.00      5.00  Hinted.
    fit H1    0.00   0.00      5.00  Hinted.
    This job: par 3.15, choices 0.00, luck +1.85, 8 hinted.
    """
}

test "only a part's first removal can be needed, and a refused one doesn't count" {
  lines = ["off B", "on B", "off F", "off B", "hint", "off A", "off C", "rock", "fit F2", "close"]
  expect review_after(11, :easy, lines) == """
    Figures are parts taken off, so less is better.
    Move    Choice  Luck  Forecast
    start                     1.67
    off B    +0.50  0.00      2.17  Better: shake.
    on B     +0.50  0.00      2.67  Better: shake.
    off B    +0.50  0.00      3.17  Better: shake. Not needed.
    off A    +0.50  0.00      3.67  Hinted. Better: shake. Not needed.
    off C    +0.33  0.00      4.00  Better: tilt.
    rock      0.00  0.00      4.00
    fit F2    0.00  0.00      4.00
    This job: par 1.67, choices +2.33, luck 0.00, 1 hinted.
    """
}

test "removals after the screw is in weren't needed, before or after closing up" {
  lines = ["off B", "off C", "fit F2", "on C", "off C", "off A"]
  expect review_after(12, :easy, lines) == """
    Figures are parts taken off, so less is better.
    Move    Choice   Luck  Forecast
    start                      2.14
    off B    +0.15   0.00      2.29  Better: off C.
    off C    +0.28   0.00      2.57  Better: tilt.
    fit F2    0.00  -0.57      2.00
    off C    +1.00   0.00      3.00  Better: on B. Not needed.
    off A    +1.00   0.00      4.00  Better: on C. Not needed.
    This job: par 2.14, choices +2.43, luck -0.57, 0 hinted.
    """
  expect review_after(12, :easy, lines + ["close"]) == review_after(12, :easy, lines)
}

test "a part that came off in an earlier job can be needed again" {
  lines = ["off A", "off B", "fit E1", "close"]
  expect review_after(5, :easy, lines) == """
    Figures are parts taken off, so less is better.
    Move    Choice   Luck  Forecast
    start                      1.57
    off A    +0.86   0.00      2.43  Better: rock. Not needed.
    off B    +0.14   0.00      2.57  Better: rock.
    fit E1    0.00  -0.57      2.00
    This job: par 1.57, choices +1.00, luck -0.57, 0 hinted.
    """

  next_job = ["next", "tilt", "rock", "off A", "off B", "fit E2", "close"]
  expect review_after(5, :easy, lines[..] + next_job) == """
    Figures are parts taken off, so less is better.
    Move    Choice   Luck  Forecast
    start                      1.50
    tilt      0.00   0.00      1.50
    rock      0.00  +0.50      2.00
    off A     0.00   0.00      2.00
    off B     0.00   0.00      2.00
    fit E2    0.00   0.00      2.00
    This job: par 1.50, choices 0.00, luck +0.50, 0 hinted.
    So far, 2 jobs: par 3.07, choices +1.00, luck -0.07, 0 hinted.
    """
}

test "a finished job has an unmarked removal for each part that knowing the answer takes" (
  number: Int,
  difficulty: Difficulty,
  before_fitting: Picks,
  after_fitting: Picks,
) {
  set_time_limit(120s)
  var job = factory.new_job(number, difficulty)
  wander(edit job, before_fitting)
  while not job.evidence.bench.is_screw_fitted {
    _ = job.play(mechanic.suggest(job.evidence) else panic("the job isn't done"))
  }

  wander(edit job, after_fitting)
  job.reassemble()

  marked = marked_removals(job)
  expect marked == spare_removals(job, job.evidence.suspects[0])
  said = debrief.report(job).text
  (_, some(score)) = said.cut_text("Knowing the answer") else panic("it has no row")
  expect score.words().first()?.to_int() == marked.count(is_marked => not is_marked)
}

// From give up until next, they go by the hole that the debrief named.

test "giving up marks the removals that the answer didn't need" {
  expect review_after(5, :easy, ["off C", "off A", "give up"]) == """
    Figures are parts taken off, so less is better.
    Move   Choice  Luck  Forecast
    start                    1.57
    off C   +0.29  0.00      1.86  Better: rock. Not needed.
    off A   +0.71  0.00      2.57  Better: rock. Not needed.
    This job: par 1.57, choices +1.00, luck 0.00, 0 hinted.
    """
}

test "giving up leaves a needed removal unmarked, and giving up again changes nothing" {
  lines = ["off C", "off B", "review", "give up", "review", "give up", "review"]
  var session = Session.new(5, :easy)
  said = type_lines(edit session, lines)
  expect said[4] == """
    Figures are parts taken off, so less is better.
    Move   Choice  Luck  Forecast
    start                    1.57
    off C   +0.29  0.00      1.86  Better: rock. Not needed.
    off B   +0.28  0.00      2.14  Better: rock.
    This job: par 1.57, choices +0.57, luck 0.00, 0 hinted.
    """
  expect said[2] == said[4].replace(" Not needed.", "")
  expect said[6] == said[4]
}

test "giving up marks spare removals that the mechanic suggested" {
  lines = ["hint", "tilt", "hint", "off C", "hint", "off D", "give up"]
  expect review_after(2, :medium, lines) == """
    Figures are parts taken off, so less is better.
    Move   Choice   Luck  Forecast
    start                     3.15
    tilt     0.00  +0.35      3.50  Hinted.
    off C    0.00   0.00      3.50  Hinted. Not needed.
    off D    0.00   0.00      3.50  Hinted. Not needed.
    This job: par 3.15, choices 0.00, luck +0.35, 3 hinted.
    """
}

test "after giving up, a needed part's second removal is still spare" {
  expect review_after(2, :hard, ["off A", "off C", "on C", "off C", "off B", "give up"]) == """
    Figures are parts taken off, so less is better.
    Move   Choice  Luck  Forecast
    start                    5.69
    off A   +0.06  0.00      5.75  Better: rock. Not needed.
    off C   +0.31  0.00      6.06  Better: shake.
    on C    +0.69  0.00      6.75  Better: shake.
    off C   +0.31  0.00      7.06  Better: shake. Not needed.
    off B   +0.13  0.00      7.19  Better: shake. Not needed.
    This job: par 5.69, choices +1.50, luck 0.00, 0 hinted.
    """
}

test "the remark waits again in the job after one that was given up" {
  lines = ["off A", "give up", "review", "next", "off C", "review", "give up", "review"]
  var session = Session.new(5, :easy)
  said = type_lines(edit session, lines)
  expect said[2].contains("off A   +0.86  0.00      2.43  Better: rock. Not needed.\n")
  expect said[7] == """
    Figures are parts taken off, so less is better.
    Move   Choice  Luck  Forecast
    start                    1.50
    off C   +0.50  0.00      2.00  Better: tilt. Not needed.
    This job: par 1.50, choices +0.50, luck 0.00, 0 hinted.
    So far, 2 jobs: par 3.07, choices +1.36, luck 0.00, 0 hinted.
    """
  expect said[5] == said[7].replace(" Not needed.", "")
}

test "giving up with the screw in has nothing to add" {
  var session = Session.new(5, :easy)
  said = type_lines(edit session, ["off A", "off B", "fit E1", "review", "give up", "review"])
  expect said[3].contains("off A    +0.86   0.00      2.43  Better: rock. Not needed.\n")
  expect said[5] == said[3]
}

// Each round is a job in the same session, so that one job's answer could linger in the next.
test "giving up adds the remark to the rest of the spare removals, and changes nothing else" (
  number: Int,
  difficulty: Difficulty,
  first: Picks,
  second: Picks,
) {
  set_time_limit(120s)
  var session = Session.new(number, difficulty)
  for round, picks in [first, second] {
    var job = factory.new_job(number +% round, difficulty)
    wander(edit job, picks)
    machine = job.evidence.bench.machine
    var said = ""
    for step in job.steps {
      _ = session.respond("hint")
      said = session.respond(narration.command_for(machine, step.move))
    }

    before = session.respond("review")
    expect marks_in(before) == marked_removals(job)
    if not job.evidence.bench.is_finished() { said = session.respond("give up") }

    after = session.respond("review")
    expect marks_in(after) == spare_removals(job, hole_named_in(said, machine))
    expect after.lines().size == before.lines().size
    for at, line in before.lines() {
      // Remarks are one space apart, and the first is two spaces from the figures.
      later = after.lines()[at]
      expect later == line or later == "{line} Not needed." or later == "{line}  Not needed."
    }

    _ = session.respond("next")
  }
}
