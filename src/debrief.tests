import ./factory { Difficulty }
import ./machine { PartId }
import ./samples { bell, bell_shake, belt_rock, cam, doorbell, gear_tilt, hood, lid, spring_tilt }
import ./samples { job_after }

test "the whole report" {
  played = job_after(belt_rock, [:take_off(hood), :fit(belt_rock), :put_on(hood)])
  expect report(played).text == """
    The screw came from hole E1, in E belt.
    Here's how a careful mechanic would have found it, without being told:

      off A   A lid is in the way of 4 of the 6 possible holes, and it keeps C
              bell quiet.
      tilt    A clack would mean D1 or G1. A ping would mean C1. Silence would
              leave 3 holes.
              -> Silence.
      shake   A ping would mean C2. Silence would leave 2 holes.
              -> Silence.
      off B   B hood is in the way of every hole that's still possible, and it
              keeps E belt quiet.
      rock    A thud would mean E1. Silence would leave 1 hole.
              -> THUD! Something rubber is loose.
      fit E1  It's the only hole that fits the evidence.
              -> The screw goes in!
      close

                        Parts off  Time
    You                         1  3:20
    The mechanic                2  4:50
    Knowing the answer          1  3:20

    You beat the mechanic by 1 part. Your hunch paid off!
    """
}

test "the mechanic starts afresh, whatever the player did" {
  opened = job_after(spring_tilt, [:take_off(hood), :take_off(lid), :take_off(cam)])
  story = report(job_after(spring_tilt, [])).text.cut_text("You (unfinished)").0
  expect story.contains("  close\n") and report(opened).text.starts_with(story)
}

test "going straight to a hole takes off only what's in its way" {
  expect direct_cost(doorbell(), bell_shake) == Cost { parts: 1, seconds: 20 + 2 * 30 }
  expect direct_cost(doorbell(), gear_tilt) == Cost { parts: 2, seconds: 20 + 2 * (90 + 75) }
  expect direct_cost(doorbell(), spring_tilt)
    == Cost { parts: 4, seconds: 20 + 2 * (30 + 90 + 60 + 45) }
}

// Takes off what covers a part, and nothing else.
fn uncover(edit job: Job, part: PartId) {
  while job.evidence.bench.parts_over(part).first() is some(upper) {
    uncover(edit job, upper)
    _ = job.play(:take_off(upper))
  }
}

test "knowing the answer costs what it takes to play that way" (
  number: Int,
  difficulty: Difficulty,
) {
  machine = factory.new_job(number, difficulty).evidence.bench.machine
  for id, hole in machine.holes {
    var job = Job.new(machine, id)
    uncover(edit job, hole.part)
    _ = job.play(:fit(id))
    job.reassemble()
    expect job.cost() == direct_cost(machine, id)
  }
}

test "the verdict goes by parts, and then by time" {
  careful = Cost { parts: 3, seconds: 300 }
  expect verdict(Cost { parts: 2, seconds: 900 }, careful)
    == "You beat the mechanic by 1 part. Your hunch paid off!"
  expect verdict(Cost { parts: 5, seconds: 100 }, careful)
    == "The mechanic took off 2 parts fewer than you."
  expect verdict(Cost { parts: 3, seconds: 290 }, careful)
    == "You matched the mechanic on parts, and were 0:10 quicker!"
  expect verdict(Cost { parts: 3, seconds: 365 }, careful)
    == "You matched the mechanic on parts, but took 1:05 longer."
  expect verdict(careful, careful) == "You matched the mechanic to the second."
}
