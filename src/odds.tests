import ./factory { Difficulty }
import ./job { Job }
import ./mechanic
import ./samples { every_move }

// A slow model, from the definitions. For each possible hole, it makes these moves and then types
// every hint, and it averages the scores.
fn played_out(job: Job, moves: [Move]) -> Parts {
  var total = 0
  for hole in job.evidence.suspects {
    var twin = Job.new(job.evidence.bench.machine, hole)
    for move in job.steps.map(step => step.move) + moves { _ = twin.play(move) }
    while mechanic.suggest(twin.evidence) is some(move) { _ = twin.play(move) }
    total += twin.cost().parts
  }

  count = job.evidence.suspects.size
  Parts.units((200 * total + count) / (2 * count))
}

type Picks = List<u8> where it.size <= 12
type SmallLevel = Difficulty where it is not :hard

// One planner is kept throughout, so this also tests that what it remembers stays true.
test "forecasts and prospects are what playing out the hints gives" (
  number: Int,
  level: SmallLevel,
  picks: Picks,
) {
  set_time_limit(120s)
  var job = factory.new_job(number, level), planner = Planner.new()
  for pick in picks {
    allowed = every_move(job.evidence.bench.machine)
      .filter(move => job.evidence.bench.refusal(move) is none)
    move = allowed[Int(pick) % allowed.size]
    expect prospect(edit planner, job.evidence, job.cost().parts, move) == played_out(job, [move])
    _ = job.play(move)
    expect forecast(edit planner, job.evidence, job.cost().parts) == played_out(job, [])
  }
}

test "they are in a hard job too" {
  set_time_limit(120s)
  job = factory.new_job(2, :hard)
  var planner = Planner.new()
  expect forecast(edit planner, job.evidence, 0) == played_out(job, [])
  expect prospect(edit planner, job.evidence, 0, :take_off(0)) == played_out(job, [:take_off(0)])
}
