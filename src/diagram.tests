import ./factory { Difficulty }
import ./job { Job }
import ./samples { bell, bell_shake, belt_rock, cam_tilt, doorbell, lid }

fn without(parts: [PartId]) -> Bench {
  var job = Job.new(doorbell(), cam_tilt)
  for part in parts { _ = job.play(:take_off(part)) }
  job.evidence.bench
}

test "a closed machine" {
  expect side_view(without([])) == """
    +---------------------------------+ +---------------------------------+
    | A lid                           | | B hood                          |
    +-------------------------- 0:30 -+ +-------------------------- 1:30 -+
              vvv                :           :                vvv
    +---------------------+ +---------------------+ +---------------------+
    | C bell              | | D cam               | | E belt              |
    +-------------- 1:00 -+ +-------------- 0:45 -+ +-------------- 1:15 -+
               :                      vvv                      :
    +---------------------------------------------+ +---------------------+
    | F spring                                    | | G gear              |
    +-------------------------------------- 2:00 -+ +-------------- 1:45 -+
    """
}

test "parts that are off no longer cover or press" {
  expect side_view(without([lid, bell])) == """
                                        +---------------------------------+
      (A is off)                        | B hood                          |
                                        +-------------------------- 1:30 -+
                                             :                vvv
                            +---------------------+ +---------------------+
      (C is off)            | D cam               | | E belt              |
                            +-------------- 0:45 -+ +-------------- 1:15 -+
                                      vvv                      :
    +---------------------------------------------+ +---------------------+
    | F spring                                    | | G gear              |
    +-------------------------------------- 2:00 -+ +-------------- 1:45 -+
    """
}

test "the chart of every screw" {
  expect screw_chart(without([lid]), doorbell().hole_ids()) == """
    Part      Sound  Tilt  Rock  Shake  Pressed by
    C bell    ping   C1    .     C2
    D cam     clack  D1    .     .
    E belt    thud   .     E1    .      B hood
    F spring  ping   F1    .     .      D cam
    G gear    clack  G1    .     .
    """
}

test "the chart of a few screws" {
  expect screw_chart(without([lid, bell]), [bell_shake, belt_rock]) == """
    Part    Sound  Tilt  Rock  Shake  Pressed by
    C bell  ping   .     .     C2     (this part is off)
    E belt  thud   .     E1    .      B hood
    """
}

test "any machine is square, and has a mark for each press" (number: Int, level: Difficulty) {
  bench = factory.new_job(number, level).evidence.bench
  view = side_view(bench)
  for line in view.lines() {
    expect if line.starts_with(" ") { line.size < 77 } else { line.size == 77 }
  }

  expect view.count("vvv") == bench.machine.parts.sum(part => part.pressed_by.size)
}
