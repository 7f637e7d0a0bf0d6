import ./factory { Difficulty }
import ./samples { bell, bell_shake, belt_rock, doorbell, lid, without }

test "a closed machine" {
  expect side_view(without([])) == """
    +---------------------------------+ +---------------------------------+
    | A lid                           | | B hood                          |
    +-------------------------- 0:30 -+ +-------------------------- 1:30 -+
              vvv                :           :                vvv
    +---------------------+ +---------------------+ +---------------------+
    | C bell              | | D cam               | | E belt              |
    +-------------- 1:00 -+ +-------------- 0:45 -+ +-------------- 1:15 -+
               :                      vvv                      :
    +---------------------------------------------+ +---------------------+
    | F spring                                    | | G gear              |
    +-------------------------------------- 2:00 -+ +-------------- 1:45 -+
    """
}

test "parts that are off no longer cover or press" {
  expect side_view(without([lid, bell])) == """
                                        +---------------------------------+
      (A is off)                        | B hood                          |
                                        +-------------------------- 1:30 -+
                                             :                vvv
                            +---------------------+ +---------------------+
      (C is off)            | D cam               | | E belt              |
                            +-------------- 0:45 -+ +-------------- 1:15 -+
                                      vvv                      :
    +---------------------------------------------+ +---------------------+
    | F spring                                    | | G gear              |
    +-------------------------------------- 2:00 -+ +-------------- 1:45 -+
    """
}

test "the chart of every screw" {
  expect screw_chart(without([lid]), doorbell().hole_ids()) == """
    Part      Sound  Tilt  Rock  Shake  Pressed by
    C bell    ping   C1    .     C2
    D cam     clack  D1    .     .
    E belt    thud   .     E1    .      B hood
    F spring  ping   F1    .     .      D cam
    G gear    clack  G1    .     .
    """
}

test "the chart of a few screws" {
  expect screw_chart(without([lid, bell]), [bell_shake, belt_rock]) == """
    Part    Sound  Tilt  Rock  Shake  Pressed by
    C bell  ping   .     .     C2     (this part is off)
    E belt  thud   .     E1    .      B hood
    """
}

test "any machine is square, and has a mark for each press" (number: Int, difficulty: Difficulty) {
  bench = factory.new_job(number, difficulty).evidence.bench
  view = side_view(bench)
  for line in view.lines() {
    expect if line.starts_with(" ") { line.size < 77 } else { line.size == 77 }
  }

  expect view.count("vvv") == bench.machine.parts.sum(part => part.pressed_by.size)
}

// The proofs are about the machine, and the player has only the picture, so these read it back.
test "the picture shows where each part is, and what presses on it" (
  number: Int,
  difficulty: Difficulty,
) {
  bench = factory.new_job(number, difficulty).evidence.bench
  lines = side_view(bench).lines()
  for id, part in bench.machine.parts {
    Place { row, left, right } = part.place
    label = lines[4 * row + 1][6 * left..6 * right - 1]
    expect label.trim_chars("|").trim() == "{words.letter(id)} {part.name}"
    expect lines[4 * row + 2][..6 * right - 1].ends_with(" {words.clock(part.seconds)} -+")

    for upper, above in bench.machine.parts {
      if above.place.row + 1 != row or not bench.machine.covers(upper, id) { continue }
      marks = lines[4 * row - 1].pad_end(80)
      overlap = marks[6 * max(left, above.place.left)..6 * min(right, above.place.right)]
      expect overlap.trim() == if part.pressed_by.has(upper) { "vvv" } else { ":" }
    }
  }
}

test "the chart shows each screw's part, sound and motion" (number: Int, difficulty: Difficulty) {
  bench = factory.new_job(number, difficulty).evidence.bench
  machine = bench.machine
  rows = screw_chart(bench, machine.hole_ids()).lines()[1..].map(line => {
    line.split_text("  ").map(cell => "{cell.trim()}").filter(cell => not cell.is_empty())
  })

  expect rows.sum(row => row[2..5].count(cell => cell != ".")) == machine.holes.size
  for id, hole in machine.holes {
    part = machine.parts[hole.part]
    row = rows.first_where(cells => cells[0] == words.part_name(machine, hole.part))
      else panic("each part with a screw has a row")
    expect row[1] == part.material.sound
    expect row[2 + Int(hole.motion)] == words.hole_name(machine, id)
    expect row[5..] == part.pressed_by.map(presser => words.part_name(machine, presser))
  }
}
