// Puts the mechanic's choices into words, using only the evidence that they were made from.
import ./bench { Move }
import ./evidence { Evidence }
import ./machine { Motion, PartId }
import ./mechanic
import ./narration
import ./words { hole_names, paragraph, part_name, part_names }

pub fn hint(evidence: Evidence) -> Text {
  move = mechanic.suggest(evidence) else return "This job is done."
  command = narration.command_for(evidence.bench.machine, move)
  "The mechanic suggests: {command}\n{paragraph(reason(evidence, move))}"
}

// Says what the mechanic hopes to get from a move.
pub fn reason(evidence: Evidence, move: Move) -> Text {
  machine = evidence.bench.machine
  match move {
    :listen(motion) => reason_to_listen(evidence, motion)
    :take_off(part) => reason_to_take_off(evidence, part)
    :put_on(_) if evidence.bench.is_screw_fitted => "The screw is in, so it's time to close up."
    :put_on(_) =>
      "The hole is {hole_names(machine, evidence.suspects)}, and its part has to go back."
    :fit(_) if evidence.suspects.size == 1 => "It's the only hole that fits the evidence."
    :fit(_) => "It's one of {evidence.suspects.size} possible holes, and it's within reach."
  }
}

fn reason_to_listen(evidence: Evidence, motion: Motion) -> Text {
  var meanings = List<Text>()
  for branch in evidence.branches(:listen(motion)) {
    holes = hole_names(evidence.bench.machine, branch.suspects)
    if branch.outcome is :rattle(material) {
      meanings.push("A {material.sound} would mean {holes}.")
    } else {
      meanings.push("Silence would leave {branch.suspects.size.with_noun("hole", "holes")}.")
    }
  }

  meanings.sorted().join(" ")
}

fn reason_to_take_off(evidence: Evidence, part: PartId) -> Text {
  machine = evidence.bench.machine
  blocked = evidence.suspects_under(part).size
  total = evidence.suspects.size
  share = if total == 1 {
    "{hole_names(machine, evidence.suspects)}, the only hole left"
  } else if blocked == total {
    "every hole that's still possible"
  } else {
    "{blocked} of the {total} possible holes"
  }

  muffled = machine.part_ids().filter(lower => {
    machine.parts[lower].pressed_by.has(part)
      and evidence.suspects.any(hole => machine.holes[hole].part == lower)
  })

  pressing = if total == 1 or muffled.is_empty() {
    ""
  } else {
    ", and it keeps {part_names(machine, muffled)} quiet"
  }

  "{part_name(machine, part)} is in the way of {share}{pressing}."
}
