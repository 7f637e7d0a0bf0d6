import ./factory { Difficulty }
import ./samples { bell, bell_shake, doorbell, lid }

test "moves" {
  expect parse(doorbell(), "tilt") == :move(:listen(:tilt))
  expect parse(doorbell(), each("off a", "  OFF \t A ", "remove lid", "off A lid"))
    == :move(:take_off(lid))
  expect parse(doorbell(), "on c") == :move(:put_on(bell))
  expect parse(doorbell(), "fit c2") == :move(:fit(bell_shake))
}

test "leaving a job" {
  expect parse(doorbell(), "Give  up") == :give_up
  expect parse(doorbell(), "next") == :next(none)
  expect parse(doorbell(), "next HARD") == :next(Difficulty.hard)
  expect parse(doorbell(), "next week") fails Mistake.unknown_difficulty
}

test "the other words for a command" {
  (word, usual) = each(
    ("remove a", "off a"),
    ("replace a", "on a"),
    ("try c2", "fit c2"),
    ("reassemble", "close"),
    ("?", "help"),
    ("exit", "quit"),
  )
  expect parse(doorbell(), word) == parse(doorbell(), usual)
}

test "a blank line is no command" { expect parse(doorbell(), each("", " \t")) == :nothing }

test "mistakes" {
  expect parse(doorbell(), each("kick", "tilt a", "review now", "é")) fails Mistake.unknown_command
  expect parse(doorbell(), each("off", "off h", "on a b", "off c1")) fails Mistake.unknown_part
  expect parse(
    doorbell(),
    each("fit", "fit c", "fit c0", "fit c3", "fit a1"),
  ) fails Mistake.unknown_hole
}

test "every name that's shown can be typed" (number: Int, difficulty: Difficulty) {
  machine = factory.new_job(number, difficulty).evidence.bench.machine
  for id, part in machine.parts {
    expect parse(machine, "off {words.letter(id)}") == :move(:take_off(id))
    expect parse(machine, "on {part.name}") == :move(:put_on(id))
  }

  for hole in machine.hole_ids() {
    expect parse(machine, "fit {words.hole_name(machine, hole)}") == :move(:fit(hole))
  }
}
