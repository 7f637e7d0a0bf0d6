import ./samples { bell, bell_shake, bell_tilt, belt, cam, cam_tilt, gear, hood, lid, without }

test "a part comes off only after everything covering it" {
  expect without([]).refusal(:take_off(cam)) == :is_covered(cam)
  expect without([lid]).refusal(:take_off(cam)) == :is_covered(cam)
  expect without([lid, hood]).refusal(:take_off(cam)) is none
  expect without([lid]).refusal(:take_off(lid)) == :is_off(lid)
}

test "a part whose edge only lines up with another's doesn't cover it" {
  expect without([hood, belt]).refusal(:take_off(gear)) is none
}

test "a part goes back only after everything under it" {
  expect without([lid, bell]).refusal(:put_on(lid)) == :has_gap_below(lid)
  expect without([lid, bell]).refusal(:put_on(bell)) is none
  expect without([]).refusal(:put_on(lid)) == :is_on(lid)
}

test "a hole can be tried only while its part is in place and uncovered" {
  expect without([]).refusal(:fit(bell_tilt)) == :is_covered(bell)
  expect without([lid]).refusal(:fit(bell_tilt)) is none
  expect without([lid, bell]).refusal(:fit(bell_tilt)) == :is_off(bell)
}

test "a loose part rattles under cover, but only for its screw's motion" {
  expect without([]).outcome(:listen(:tilt), cam_tilt) == :rattle(:plastic)
  expect without([]).outcome(:listen(each(:rock, :shake)), cam_tilt) == :silence
}

test "a loose part is silent while it's pressed on, or off the machine" {
  expect without([]).outcome(:listen(:shake), bell_shake) == :silence
  expect without([lid]).outcome(:listen(:shake), bell_shake) == :rattle(:metal)
  expect without([lid, bell]).outcome(:listen(:shake), bell_shake) == :silence
}

test "taking a part off shows whether one of its screws was missing" {
  expect without([lid]).outcome(:take_off(bell), bell_shake) == :empty_hole(bell_shake)
  expect without([lid]).outcome(:take_off(bell), cam_tilt) == :no_screw_missing
}

test "fitting the screw stops the rattle, and closing up finishes the job" {
  var bench = without([lid])
  bench.apply(:fit(bell_tilt), :screw_fitted)
  expect bench.outcome(:listen(:tilt), bell_tilt) == :silence
  expect bench.refusal(:fit(bell_shake)) == :no_screw_left
  expect not bench.is_finished()
  bench.apply(:put_on(lid), :back_on)
  expect bench.is_finished()
}
