import codec
import sha256
import ./machine { HoleId }

fn machine_for(number: Int, difficulty: Difficulty) -> Frozen<Machine> {
  new_job(number, difficulty).evidence.bench.machine
}

test "a number always gives the same job" (number: Int, difficulty: Difficulty) {
  expect new_job(number, difficulty) == new_job(number, difficulty)
}

fn answer_of(job: Job) -> HoleId {
  machine = job.evidence.bench.machine
  machine.hole_ids().first_where(hole => job == Job.new(machine, hole)) else panic("a job is new")
}

// Writes out all of a job, in a form that doesn't change with the game's wording.
fn blueprint(number: Int, difficulty: Difficulty) -> Text {
  job = new_job(number, difficulty)
  machine = job.evidence.bench.machine
  var lines: List<Text> = ["{machine.name}, without screw {answer_of(job)}"]
  for id, part in machine.parts {
    place = "row {part.place.row} at {part.place.left}..{part.place.right}"
    motions =
      machine.holes.filter(hole => hole.part == id).map(hole => "{hole.motion.name}").join(" ")
    lines.push(
      "{part.name}, {part.material.name}, {part.seconds} s, {place}, [{motions}], {part.pressed_by}"
    )
  }

  lines.join("\n")
}

// Players pass job numbers on to each other. If either of the next two tests fails, those numbers
// have come to mean other jobs, so mend the generator and not the test.
test "job 5 is the one that it has always been" {
  expect blueprint(5, :easy) == """
    coffee machine, without screw 1
    back panel, plastic, 75 s, row 0 at 0..3, [], []
    cup shelf, plastic, 90 s, row 0 at 3..7, [], []
    tank cover, plastic, 30 s, row 0 at 7..13, [], []
    brew unit, plastic, 45 s, row 1 at 0..3, [rock], []
    gasket, rubber, 120 s, row 1 at 3..6, [rock shake], [1]
    float, plastic, 60 s, row 1 at 6..10, [rock shake], [2]
    flow meter, plastic, 150 s, row 1 at 10..13, [tilt shake], [2]
    """
}

fn fingerprint(difficulty: Difficulty) -> Text {
  var numbers: List<Int> = [Int.min_value(), 99_999, 1 << 32, Int.max_value()]
  for number in -5..=200 { numbers.push(number) }
  codec.hex(sha256.sha256(numbers.map(number => blueprint(number, difficulty)).join("\n"))[..8])
}

test fingerprint {
  :easy   => "1384c71246b452a9"
  :medium => "3769d8ccbe01b472"
  :hard   => "def7dda020020a2b"
}

// Returns the things that a player could notice about a hole, and bet on.
fn traits(machine: Machine, id: HoleId) -> List<Text> {
  hole = machine.holes[id]
  part = machine.parts[hole.part]
  [
    "is hole {id}",
    "is {machine.holes.size - id} from the end",
    "is in row {part.place.row}",
    "holds against {hole.motion.name}",
    "is in {part.material.name}",
    "is in a part that takes {part.seconds} s",
    "is in a part with {part.pressed_by.size} pressers",
    "is in a part with {machine.holes.count(other => other.part == hole.part)} screws",
    "is in half {2 * id / machine.holes.size} of a {machine.name}",
  ]
}

data Tally { seen: Int = 0, expected: F64 = 0.0, variance: F64 = 0.0 }

// The job numbers are fixed, so this gives the same counts in every run.
test "every hole is as likely to be the empty one, whatever the machine looks like" {
  set_time_limit(120s)
  difficulty = each(Difficulty.all)
  var tallies = Map<Text, Tally>()
  for number in 1..=5000 {
    job = new_job(number, difficulty)
    machine = job.evidence.bench.machine
    var holes_with = Map<Text, Int>()
    for hole in machine.hole_ids() {
      for name in traits(machine, hole) { holes_with.increment(name) }
    }

    for name, count in holes_with {
      chance = F64(count) / F64(machine.holes.size)
      edit tally = tallies.get_or_insert(name, Tally {})
      tally.expected += chance
      tally.variance += chance * (1.0 - chance)
    }

    for name in traits(machine, answer_of(job)) { tallies[name].seen += 1 }
  }

  // A fair draw is more than four standard deviations out about once in 16,000 times.
  biased = tallies.filter_map((name, tally) => {
    error = (F64(tally.seen) - tally.expected).abs()
    if error > 4.0 * tally.variance.sqrt() { "{name}: {tally}" } else { none }
  })

  expect tallies.size > 40 and biased == []
}

test "parts are listed in reading order, and fill each row" (number: Int, difficulty: Difficulty) {
  var row = 0, left = 0
  for part in machine_for(number, difficulty).parts {
    expect part.place.row == row and part.place.left == left
    expect part.place.right - left >= 3
    left = part.place.right
    if left == columns {
      row += 1
      left = 0
    }
  }

  expect left == 0 and row == row_sizes(difficulty).size
}

test "each row has a part that lies under two" (number: Int, difficulty: Difficulty) {
  parts = machine_for(number, difficulty).parts
  for row in 1..row_sizes(difficulty).size {
    above = parts.filter(part => part.place.row == row - 1)
    expect parts.any(part => {
      part.place.row == row and above.count(upper => upper.place.covers(part.place)) >= 2
    })
  }
}

test "only a part that lies directly on another presses on it" (
  number: Int,
  difficulty: Difficulty,
) {
  machine = machine_for(number, difficulty)
  for id, part in machine.parts {
    for presser in part.pressed_by {
      expect machine.covers(presser, id) and machine.parts[presser].place.row + 1 == part.place.row
    }
  }
}

test "every part but a cover has screws, for different motions" (
  number: Int,
  difficulty: Difficulty,
) {
  machine = machine_for(number, difficulty)
  for id, part in machine.parts {
    motions = machine.holes.filter(hole => hole.part == id).map(hole => hole.motion)
    expect motions.is_empty() == (part.place.row == 0)
    expect Set.of(motions).size == motions.size
  }
}

test "a product has sixteen different names, and each fits the narrowest part" {
  product = catalog.products[each(0..catalog.products.size)]
  names = product.cover_names() + product.inner_parts().map(((name, _)) => name)
  expect product.cover_names().size == 4 and Set.of(names).size == 16
  expect names.all(name => name.size <= 11)
}
