// After a job, the mechanic does it again from the start, and the two attempts are compared.
import unicode
import ./advice
import ./job { Cost, Job, cost_of }
import ./machine { HoleId, Machine }
import ./mechanic
import ./narration
import ./words { clock, hole_name, paragraph, part_name }

// `hole` is the one that the text names.
pub data Debrief { hole: HoleId, text: Text }

pub fn report(played: Job) -> Debrief {
  claim result.hole == played.answer()

  // The mechanic gets the same machine and answer, and none of what the player found out.
  claim before solve(job) {
    job.evidence.is_start_of(played.evidence.bench.machine)
      and job.steps.is_empty()
      and job.answer() == played.answer()
  }

  // Knowing the answer takes off just the parts that are in the way of the real hole.
  claim before comparison(_, _, direct) {
    direct.parts == played.evidence.bench.machine.count_in_the_way(played.answer())
  }

  var replay = played.restarted()
  story = solve(edit replay)

  machine = replay.evidence.bench.machine
  [hole] = replay.evidence.suspects else panic("fitting the screw leaves one suspect")
  loose = part_name(machine, machine.holes[hole].part)
  text = """
    The screw came from hole {hole_name(machine, hole)}, in {loose}.
    Here's how a careful mechanic would have found it, without being told:

    {story}

    {comparison(played, replay.cost(), direct_cost(machine, hole))}
    """
  Debrief { hole, text }
}

// Has the mechanic do the job, and returns each move with its reason and what came of it.
fn solve(edit job: Job) -> Text {
  claim job.evidence.bench.is_finished()
  claim job.evidence.bench.machine == old job.evidence.bench.machine
  claim every hole in job.evidence.suspects { hole == (old job).answer() }

  // Until the screw is in, the only moves that are made, even on a copy, are the suggested ones.
  claim before Job.play(played, move) {
    played.evidence.bench.is_screw_fitted or mechanic.suggest(played.evidence) == move
  }

  var lines = List<Text>()
  indent = " ".repeat(10)
  machine = job.evidence.bench.machine
  while not job.evidence.bench.is_screw_fitted {
    move = mechanic.suggest(job.evidence) else panic("there's a suggestion until the job is done")
    reason = paragraph(advice.reason(job.evidence, move), indent)
    lines.push("  {narration.command_for(machine, move).pad_end(8)}{reason.trim_start()}")

    outcome = job.play(move) catch _ { panic("a suggestion is always allowed") }
    if outcome is not :no_screw_missing {
      lines.push("{indent}-> {narration.finding(machine, outcome)}")
    }
  }

  job.reassemble()
  lines.push("  close")
  lines.join("\n")
}

// Returns what the job costs someone who goes straight to the hole.
fn direct_cost(machine: Machine, hole: HoleId) -> Cost {
  claim result.parts == machine.count_in_the_way(hole)

  var total = cost_of(machine, :fit(hole))
  for part in machine.part_ids() {
    if machine.holes_under(part, [hole]).has(hole) {
      total = total.plus(cost_of(machine, :take_off(part))).plus(cost_of(machine, :put_on(part)))
    }
  }

  total
}

fn comparison(played: Job, careful: Cost, direct: Cost) -> Text {
  is_finished = played.evidence.bench.is_finished()
  rows: List<List<Text>> = [
    ["", "Parts off", "Time"],
    row(if is_finished { "You" } else { "You (unfinished)" }, played.cost()),
    row("The mechanic", careful),
    row("Knowing the answer", direct),
  ]
  scores = unicode.format_table(rows, [:left, :right, :right])
  if is_finished { "{scores}\n{verdict(played.cost(), careful)}" } else { scores.trim_end() }
}

fn row(who: Str, cost: Cost) -> List<Text> { [who, "{cost.parts}", clock(cost.seconds)] }

fn verdict(yours: Cost, careful: Cost) -> Text {
  parts = (yours.parts - careful.parts).abs()
  time = clock((yours.seconds - careful.seconds).abs())
  if yours.parts < careful.parts {
    "You beat the mechanic by {parts.with_noun("part", "parts")}. Your hunch paid off!"
  } else if yours.parts > careful.parts {
    "The mechanic took off {parts.with_noun("part", "parts")} fewer than you."
  } else if yours.seconds < careful.seconds {
    "You matched the mechanic on parts, and were {time} quicker!"
  } else if yours.seconds > careful.seconds {
    "You matched the mechanic on parts, but took {time} longer."
  } else {
    "You matched the mechanic to the second."
  }
}
