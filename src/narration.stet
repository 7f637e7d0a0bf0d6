// Tells the player what happened. Nothing here is given the hidden answer.
import ./bench { Bench, Move, Outcome, Refusal }
import ./diagram
import ./evidence { Evidence }
import ./job { Cost, Step, fitting_seconds, listening_seconds }
import ./machine { Machine }
import ./words { clock, hole_name, hole_names, letter, paragraph, part_name, part_names }

pub fn premise() -> Text {
  """
    ONE SCREW LEFT OVER

    The line has stopped: the machine is finished, and one screw is on the bench.
    Find its hole, fit it and close up. Take off as few parts as you can.

    Each screw holds one part against one motion. Without it, that motion makes
    the part rattle, unless another part is pressing on it.
    """
}

pub fn help() -> Text {
  """
    tilt, rock, shake  move the machine and listen ({clock(listening_seconds)})
    off A              take off a part that nothing covers (its time is on its box)
    on A               put a part back (the same time again)
    fit E1             try the screw in a hole of an uncovered part ({clock(fitting_seconds)})
    close              put every part back, once the screw is in
    look               show the diagram and the chart of screws
    notes              show what you've found, and which holes are still possible
    hint               ask the mechanic, who knows only what you know
    review             see which of your moves were good, and which were lucky
    give up            see the answer, and how the mechanic would have found it
    next               start another job (or: next easy, next medium, next hard)
    help, quit
    """
}

pub fn overview(bench: Bench) -> Text {
  """
    {diagram.side_view(bench)}
    A part covers those below it.  vvv presses on it   : only covers it

    {diagram.screw_chart(bench, bench.machine.hole_ids())}
    """
}

pub fn notes(evidence: Evidence, steps: [Step]) -> Text {
  machine = evidence.bench.machine
  var text = ""
  for step in steps {
    text.add("{command_for(machine, step.move).pad_end(8)}{finding(machine, step.outcome)}\n")
  }

  if not steps.is_empty() { text.add("\n") }
  text.add("{evidence.suspects.size.with_noun("hole fits", "holes fit")} the evidence:\n")
  text + diagram.screw_chart(evidence.bench, evidence.suspects)
}

// Returns what the player would type to make a move.
pub fn command_for(machine: Machine, move: Move) -> Text {
  match move {
    :listen(motion) => motion.name
    :take_off(part) => "off {letter(part)}"
    :put_on(part) => "on {letter(part)}"
    :fit(hole) => "fit {hole_name(machine, hole)}"
  }
}

pub fn finding(machine: Machine, outcome: Outcome) -> Text {
  match outcome {
    :silence => "Silence."
    :rattle(material) => "{material.sound.upper_ascii()}! Something {material.name} is loose."
    :no_screw_missing => "Nothing is missing from it."
    :empty_hole(hole) => "Hole {hole_name(machine, hole)} is empty!"
    :back_on => "It's back in place."
    :hole_taken => "There's a screw in there already."
    :screw_fitted => "The screw goes in!"
  }
}

// Describes a step, and what it changed on the bench.
pub fn step_report(before: Bench, step: Step, after: Bench) -> Text {
  machine = before.machine
  action = match step.move {
    :listen(motion) => "You {motion.name} the {machine.name}."
    :take_off(part) => "You take off {part_name(machine, part)}."
    :put_on(part) => "You replace {part_name(machine, part)}."
    :fit(hole) => "You try hole {hole_name(machine, hole)}."
  }

  var lines: List<Text> = ["{action} {finding(machine, step.outcome)}"]
  uncovered =
    machine.part_ids().filter(part => before.is_covered(part) and not after.is_covered(part))
  released =
    machine.part_ids().filter(part => before.is_pressed(part) and not after.is_pressed(part))
  if not uncovered.is_empty() {
    lines.push("Now uncovered: {part_names(machine, uncovered)}.")
  }

  if not released.is_empty() {
    lines.push("No longer pressed: {part_names(machine, released)}.")
  }

  if step.outcome is :empty_hole(_) { lines.push("Put the part back on, and then fit the screw.") }
  if step.outcome is :screw_fitted { lines.push("Type close to reassemble the {machine.name}.") }
  lines.map(line => paragraph(line)).join("\n")
}

pub fn refusal_report(bench: Bench, refusal: Refusal) -> Text {
  machine = bench.machine
  paragraph(match refusal {
    :is_off(part) => "{part_name(machine, part)} is off the machine."
    :is_on(part) => "{part_name(machine, part)} is already in place."
    :is_covered(part) =>
      "{part_name(machine, part)} is under {part_names(machine, bench.parts_over(part))}."
    :has_gap_below(part) => "{part_names(machine, bench.gaps_under(part))} must go back before {part_name(machine, part)}."
    :no_screw_left => "The screw is already fitted. Type close to reassemble."
  })
}

pub fn cost_summary(cost: Cost) -> Text {
  "{cost.parts.with_noun("part", "parts")} taken off, {clock(cost.seconds)}"
}
