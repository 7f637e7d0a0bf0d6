import ./factory { Difficulty }
import ./job { Job }
import ./mechanic
import ./playing { allowed_move }

// A slow model, from the definitions. For each possible hole, it makes these moves and then types
// every hint, and it averages the scores.
fn played_out(job: Job, moves: [Move]) -> Parts {
  var total = 0
  for hole in job.evidence.suspects {
    var twin = Job.new(job.evidence.bench.machine, hole)
    for move in job.steps.map(step => step.move) + moves { _ = twin.play(move) }
    while mechanic.suggest(twin.evidence) is some(move) { _ = twin.play(move) }
    total += twin.cost().parts
  }

  count = job.evidence.suspects.size
  Parts.units((200 * total + count) / (2 * count))
}

// The model is slow, so it gets fewer moves and smaller machines than other tests do.
type FewPicks = List<u8> where it.size <= 12
type EasyOrMedium = Difficulty where it is not :hard

// One planner is kept throughout, so this also tests that what it remembers stays true.
test "forecasts and prospects are what playing out the hints gives" (
  number: Int,
  difficulty: EasyOrMedium,
  picks: FewPicks,
) {
  set_time_limit(120s)
  var job = factory.new_job(number, difficulty), planner = Planner.new()
  for pick in picks {
    move = allowed_move(job.evidence.bench, pick)
    expect prospect(edit planner, job.evidence, job.cost().parts, move) == played_out(job, [move])
    _ = job.play(move)
    expect forecast(edit planner, job.evidence, job.cost().parts) == played_out(job, [])
  }
}

test "they are in a hard job too" {
  set_time_limit(120s)
  job = factory.new_job(2, :hard)
  var planner = Planner.new()
  expect forecast(edit planner, job.evidence, 0) == played_out(job, [])
  expect prospect(edit planner, job.evidence, 0, :take_off(0)) == played_out(job, [:take_off(0)])
}
