import ./bench { Refusal }
import ./samples { bell, bell_shake, bell_tilt, belt_rock, cam, cam_tilt, doorbell }
import ./samples { gear_tilt, hood, lid, spring_tilt }

test "a rattle leaves only the holes that would make that sound" {
  var job = Job.new(doorbell(), gear_tilt)
  expect job.play(:listen(:tilt)) == :rattle(:plastic)
  expect job.evidence.suspects == [cam_tilt, gear_tilt]
}

test "silence doesn't clear a part that's being pressed on" {
  var job = Job.new(doorbell(), spring_tilt)
  expect job.play(:listen(:tilt)) == :silence
  expect job.evidence.suspects == [bell_tilt, bell_shake, belt_rock, spring_tilt]
  _ = job.play(:take_off(lid))
  expect job.play(:listen(:tilt)) == :silence
  expect job.evidence.suspects == [bell_shake, belt_rock, spring_tilt]
}

test "a refused move is free" {
  var job = Job.new(doorbell(), cam_tilt)
  expect job.play(:take_off(cam)) fails Refusal.is_covered(cam)
  expect job.cost() == Cost {}
}

test "a whole job, with a wrong hole and a part that needn't have come off" {
  var job = Job.new(doorbell(), cam_tilt)
  _ = job.play(:listen(:shake))
  _ = job.play(:take_off(lid))
  expect job.play(:fit(bell_tilt)) == :hole_taken
  expect job.play(:take_off(bell)) == :no_screw_missing
  _ = job.play(:take_off(hood))
  expect job.play(:fit(cam_tilt)) == :screw_fitted
  expect not job.evidence.bench.is_finished()
  job.reassemble()
  expect job.evidence.bench.is_finished()
  expect job.cost() == Cost { parts: 3, seconds: 10 + 2 * 20 + 2 * (30 + 60 + 90) }
}

test "a part that comes off twice counts twice" {
  var job = Job.new(doorbell(), cam_tilt)
  _ = job.play(:take_off(lid))
  _ = job.play(:put_on(lid))
  expect job.cost() == Cost { parts: 1, seconds: 2 * 30 }
  _ = job.play(:take_off(lid))
  expect job.cost() == Cost { parts: 2, seconds: 3 * 30 }
}

test "parts count for more than time" {
  expect Cost { parts: 2, seconds: 900 } < Cost { parts: 3, seconds: 60 }
  expect Cost { parts: 2, seconds: 60 } < Cost { parts: 2, seconds: 61 }
}
