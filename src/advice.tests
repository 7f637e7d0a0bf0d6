import ./job { Job }
import ./samples { bell, bell_shake, belt_rock, cam_tilt, doorbell, hood, lid }

fn evidence_after(missing: Size, moves: [Move]) -> Evidence {
  var job = Job.new(doorbell(), missing)
  for move in moves { _ = job.play(move) }
  job.evidence
}

test "a hint gives the command and the reason" {
  expect hint(evidence_after(belt_rock, [:listen(:tilt)])) == """
    The mechanic suggests: off A
    A lid is in the way of 3 of the 4 possible holes, and it keeps C bell quiet.
    """
}

test "the reason to listen is what each sound would mean" {
  expect reason(evidence_after(cam_tilt, [:take_off(lid)]), :listen(:tilt))
    == "A clack would mean D1 or G1. A ping would mean C1. Silence would leave 3 holes."
}

test "the other reasons" {
  heard = evidence_after(cam_tilt, [:listen(:tilt)])
  expect reason(heard, :take_off(hood))
    == "B hood is in the way of every hole that's still possible."
  opened = evidence_after(cam_tilt, [:listen(:tilt), :take_off(lid), :take_off(hood)])
  expect reason(opened, :fit(cam_tilt)) == "It's one of 2 possible holes, and it's within reach."
  seen = evidence_after(bell_shake, [:take_off(lid), :take_off(bell)])
  expect reason(seen, :put_on(bell)) == "The hole is C2, and its part has to go back."
}
