import ./factory { Difficulty }
import ./job { Job }
import ./machine { Machine }
import ./playing { allowed_move }
import ./samples { bell, bell_shake, belt_rock, cam, cam_tilt, hood, job_after, lid, spring }

// Follows the suggestions until there are none, which has to finish the job.
fn follow(edit job: Job) {
  for _ in 0..100 {
    move = suggest(job.evidence) else break
    _ = job.play(move)
  }

  expect job.evidence.bench.is_finished()
}

test "of two lids, it lifts the one that has more suspects under it" {
  silent = job_after(belt_rock, [:listen(:tilt)]).evidence
  expect suggest(silent) == :take_off(lid)
}

test "if the loose part is off, it goes back after what's under it, and the covers stay off" {
  var moves: List<Move> = [lid, hood, bell, cam, spring].map(part => Move.take_off(part))
  expect suggest(job_after(bell_shake, moves).evidence) == :put_on(spring)
  moves.push(:put_on(spring))
  expect suggest(job_after(bell_shake, moves).evidence) == :put_on(bell)
  moves.push(:put_on(bell))
  expect suggest(job_after(bell_shake, moves).evidence) == :fit(bell_shake)
}

test "there's nothing to suggest once the job is done" {
  moves: List<Move> = [:take_off(lid), :take_off(hood), :fit(cam_tilt), :put_on(hood), :put_on(lid)]
  expect suggest(job_after(cam_tilt, moves).evidence) is none
}

test "the suggestions finish the job from any mess" (
  number: Int,
  difficulty: Difficulty,
  picks: [u8],
) {
  set_time_limit(120s)
  var job = factory.new_job(number, difficulty)
  for pick in picks { _ = job.play(allowed_move(job.evidence.bench, pick)) }
  follow(edit job)
}

// A slow model that shares nothing with the planner or the rules. It returns the fewest removals,
// added up over the suspects, that any way of playing can manage. Listening and trying holes take
// no parts off, so it does all that it can of both, and then tries every removal. It never puts a
// part back: a generated part has one presser at most, so that could only silence holes that it has
// already heard apart from the rest.
fn fewest_removals(
  machine: Machine,
  is_off: [Bool],
  suspects: [HoleId],
  edit known: Map<Text, Int>,
) -> Int {
  position = "{is_off} {suspects}"
  if known.get(position) is some(total) { return total }

  var groups = Map<Text, List<HoleId>>()
  for id in suspects {
    hole = machine.holes[id]
    part = machine.parts[hole.part]
    if is_bare(machine, is_off, hole.part) { continue }
    is_free = part.pressed_by.all(presser => is_off[presser])
    groups.get_or_insert(if is_free { "{hole.motion} {part.material}" } else { "" }, []).push(id)
  }

  fewest = groups.values().sum(group => {
    totals = machine.part_ids()
      .filter(part => not is_off[part] and is_bare(machine, is_off, part))
      .map(part => {
        var next = copy is_off
        next[part] = true
        group.size + fewest_removals(machine, next, group, edit known)
      })

    totals.min() else panic("a covered suspect has something on top")
  })

  known[position] = fewest
  fewest
}

fn is_bare(machine: Machine, is_off: [Bool], part: PartId) -> Bool {
  place = machine.parts[part].place
  machine.part_ids().all(id => {
    other = machine.parts[id].place
    is_off[id] or other.row >= place.row or other.right <= place.left or other.left >= place.right
  })
}

// Follows the suggestions in jobs that have gone the same way so far, and adds up the costs.
fn mechanic_cost(take jobs: List<Job>) -> Cost {
  expect jobs.all(job => job.evidence == jobs[0].evidence)
  move = suggest(jobs[0].evidence) else return Cost {
    parts: jobs.sum(job => job.cost().parts),
    seconds: jobs.sum(job => job.cost().seconds),
  }

  var by_outcome = Map<Outcome, List<Job>>()
  for edit job in jobs {
    outcome = job.play(move)
    by_outcome.get_or_insert(outcome, []).push(job)
  }

  var total = Cost {}
  for _, group in by_outcome { total = total.plus(mechanic_cost(copy group)) }
  total
}

test "no way of playing takes off fewer parts on average" {
  set_time_limit(120s)
  difficulty = each(Difficulty.all)
  number = each(1..=if difficulty is :hard { 2 } else { 20 })
  bench = factory.new_job(number, difficulty).evidence.bench
  holes = bench.machine.hole_ids()
  jobs = holes.map(hole => Job.new(bench.machine, hole))
  var known = Map<Text, Int>()
  expect mechanic_cost(jobs).parts
    == fewest_removals(bench.machine, bench.is_off, holes, edit known)
}

// A slower model, which counts time too. It tries every removal, every motion that could tell
// suspects apart, and the holes in every order. The cost is added up over the suspects.
fn least_cost(
  machine: Machine,
  is_off: [Bool],
  suspects: [HoleId],
  edit known: Map<Text, Cost>,
) -> Cost {
  if suspects.is_empty() { return Cost {} }
  position = "{is_off} {suspects}"
  if known.get(position) is some(total) { return total }

  count = suspects.size
  var totals = List<Cost>()
  for motion in Motion.all {
    var groups = Map<Text, List<HoleId>>()
    for id in suspects {
      hole = machine.holes[id]
      part = machine.parts[hole.part]
      rattles = hole.motion == motion and part.pressed_by.all(presser => is_off[presser])
      groups.get_or_insert(if rattles { "{part.material}" } else { "" }, []).push(id)
    }

    if groups.size == 1 { continue }
    var total = Cost { seconds: 10 * count }
    for _, group in groups {
      total = total.plus(least_cost(machine, is_off, group, edit known))
    }

    totals.push(total)
  }

  for tried in suspects {
    if not is_bare(machine, is_off, machine.holes[tried].part) { continue }
    rest = least_cost(machine, is_off, suspects.filter(id => id != tried), edit known)
    totals.push(rest.plus(Cost { seconds: 20 * count }))
  }

  for id, part in machine.parts {
    if is_off[id] or not is_bare(machine, is_off, id) { continue }
    var next = copy is_off
    next[id] = true

    // If the empty hole is in this part, it's seen, and only has to be fitted.
    unseen = suspects.filter(hole => machine.holes[hole].part != id)
    seconds = 2 * part.seconds * count + 20 * (count - unseen.size)
    totals.push(least_cost(machine, next, unseen, edit known).plus(Cost { parts: count, seconds }))
  }

  least = totals.min() else panic("a suspect is within reach, or has something on top")
  known[position] = least
  least
}

test "of the ways that take off the fewest parts, the mechanic's is the quickest" {
  set_time_limit(120s)
  bench = factory.new_job(each(1..=20), each(:easy, :medium)).evidence.bench
  holes = bench.machine.hole_ids()
  jobs = holes.map(hole => Job.new(bench.machine, hole))
  var known = Map<Text, Cost>()
  expect mechanic_cost(jobs) == least_cost(bench.machine, bench.is_off, holes, edit known)
}
