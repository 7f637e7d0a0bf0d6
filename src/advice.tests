import ./samples { bell, bell_shake, belt_rock, cam_tilt, hood, job_after, lid }

test "a hint gives the command and the reason" {
  expect hint(job_after(belt_rock, [:listen(:tilt)]).evidence) == """
    The mechanic suggests: off A
    A lid is in the way of 3 of the 4 possible holes, and it keeps C bell quiet.
    """
}

test "the reason to listen is what each sound would mean" {
  expect reason(job_after(cam_tilt, [:take_off(lid)]).evidence, :listen(:tilt))
    == "A clack would mean D1 or G1. A ping would mean C1. Silence would leave 3 holes."
}

test "the other reasons" {
  heard = job_after(cam_tilt, [:listen(:tilt)]).evidence
  expect reason(heard, :take_off(hood))
    == "B hood is in the way of every hole that's still possible."
  opened = job_after(cam_tilt, [:listen(:tilt), :take_off(lid), :take_off(hood)]).evidence
  expect reason(opened, :fit(cam_tilt)) == "It's one of 2 possible holes, and it's within reach."
  seen = job_after(bell_shake, [:take_off(lid), :take_off(bell)]).evidence
  expect reason(seen, :put_on(bell)) == "The hole is C2, and its part has to go back."
}
