import ./mechanic
import ./playing { allowed_move, every_move, last_reply, type_lines }
import ./samples { bell_shake, cam_tilt, doorbell }
import ./words

fn doorbell_game(missing: HoleId) -> Session {
  Session { number: 1, difficulty: :easy, job: Job.new(doorbell(), missing) }
}

test "a rattle gives the sound, and not the part" {
  expect last_reply(doorbell_game(cam_tilt), ["tilt"])
    == "You tilt the doorbell. CLACK! Something plastic is loose.\n[0 parts taken off, 0:10]"
}

test "taking a part off says what that changed" {
  expect last_reply(doorbell_game(cam_tilt), ["off a"]) == """
    You take off A lid. Nothing is missing from it.
    Now uncovered: C bell.
    No longer pressed: C bell.
    [1 part taken off, 0:30]
    """
  expect last_reply(doorbell_game(bell_shake), ["off a", "off c"]) == """
    You take off C bell. Hole C2 is empty!
    Put the part back on, and then fit the screw.
    [2 parts taken off, 1:30]
    """
}

test "the score counts a part each time that it comes off, and nothing that's free" {
  lines = ["off a", "hint", "look", "notes", "review", "help", "off d", "close", "kick", "", "on a"]
  expect last_reply(doorbell_game(cam_tilt), lines + ["off a"])
    .ends_with("\n[2 parts taken off, 1:30]")
}

test "a refusal says what's in the way" {
  expect last_reply(doorbell_game(cam_tilt), ["off d"]) == "D cam is under A lid and B hood."
  expect last_reply(doorbell_game(cam_tilt), ["off a", "off a"]) == "A lid is off the machine."
  expect last_reply(doorbell_game(cam_tilt), ["on a"]) == "A lid is already in place."
  expect last_reply(doorbell_game(cam_tilt), ["off a", "off c", "on a"])
    == "C bell must go back before A lid."
  expect last_reply(doorbell_game(bell_shake), ["off a", "fit c2", "fit c1"])
    .starts_with("The screw is already")
  expect last_reply(doorbell_game(cam_tilt), ["off a", "close"])
    .starts_with("The screw is still on the bench.")
}

test "the help says what close, hint and review do" {
  help = last_reply(Session.new(94, :easy), ["help"])
  expect help.contains("close              put every part back, once the screw is in\n")
  expect help.contains("""
    hint               ask the mechanic, who knows only what you know
    review             see which of your moves were good, and which were lucky
    """)
}

test "notes" {
  expect last_reply(doorbell_game(cam_tilt), ["rock", "tilt", "notes"]) == """
    rock    Silence.
    tilt    CLACK! Something plastic is loose.

    2 holes fit the evidence:
    Part    Sound  Tilt  Rock  Shake  Pressed by
    D cam   clack  D1    .     .
    G gear  clack  G1    .     .
    """
}

test "the job ends when the screw is in and the last part is back" {
  expect last_reply(doorbell_game(bell_shake), ["off a", "fit c2", each("close", "on a")])
    .contains("the line starts")
  expect not last_reply(doorbell_game(bell_shake), ["off a", "on a"]).contains("the line starts")
  expect not last_reply(doorbell_game(bell_shake), ["off a", "off b", "fit c2", "on a"])
    .contains("the line starts")
}

// A player who types every hint, with each hole in turn as the answer.
test "two jobs say the same until the machine itself tells them apart" {
  var first = doorbell_game(each(0..6)), second = doorbell_game(each(0..6))
  for _ in 0..20 {
    for line in ["look", "notes", "hint", "review"] {
      expect first.respond(line) == second.respond(line)
    }

    (_, some(suggested)) = first.respond("hint").lines()[0].cut(':') else return
    _ = first.respond(suggested)
    _ = second.respond(suggested)
    if first.job.steps != second.job.steps { return }
  }

  panic("the hints should have finished the job")
}

// What a player types next: any line that names the machine's own parts and holes, one that's sure
// to be allowed, or what the mechanic suggests.
type Turn = any_line(u8) | allowed_move(u8) | suggestion
type Turns = List<Turn> where it.size <= 24

fn line_for(session: Session, turn: Turn) -> Text {
  bench = session.job.evidence.bench
  match turn {
    :any_line(n) => {
      lines = ["notes", "hint", "review", "look", "close", "help", "kick"].map(line => "{line}")
        + every_move(bench.machine).map(move => narration.command_for(bench.machine, move))
      lines[Int(n) % lines.size]
    }
    :allowed_move(n) => narration.command_for(bench.machine, allowed_move(bench, n))
    :suggestion => {
      move = mechanic.suggest(session.job.evidence) else return "close"
      narration.command_for(bench.machine, move)
    }
  }
}

// The same lines are typed into a twin of the job for each hole. If a reply gave the answer away,
// too few twins would match it, and if the notes knew more than was said, too many would.
test "the holes that would have given the same replies are just the suspects" (
  number: Int,
  difficulty: Difficulty,
  turns: Turns,
) {
  set_time_limit(120s)
  var real = Session.new(number, difficulty)
  machine = real.job.evidence.bench.machine
  var twins = machine.hole_ids()
    .map(hole => (hole, Session { number, difficulty, job: Job.new(machine, hole) }))
  expect twins.all(((_, twin)) => twin.opening() == real.opening())

  for turn in turns {
    line = line_for(real, turn)
    said = real.respond(line)
    var matching = List<(Size, Session)>()
    for edit twin in twins {
      if twin.1.respond(line) == said { matching.push(twin) }
    }

    twins = matching
    expect twins.map(((hole, _)) => hole) == real.job.evidence.suspects
  }
}

test "giving up shows the answer, and the job can't be played after that" {
  report = last_reply(doorbell_game(cam_tilt), ["tilt", "give up"])
  expect report.starts_with("The screw came from hole D1, in D cam.")
  expect report.contains("You (unfinished)") and not report.contains("You beat")
  line = each("tilt", "off a", "close", "hint", "give up")
  expect last_reply(doorbell_game(cam_tilt), ["give up", line])
    == "This job is over. Type next for another job, or quit."
}

test "next starts the following job afresh, and keeps the difficulty unless it names one" {
  var played = doorbell_game(cam_tilt)
  _ = type_lines(edit played, ["hint", "off a"])
  earlier = Totals.for_job(played.scorecard())
  _ = type_lines(edit played, ["give up", "next"])
  expect played == Session { ..Session.new(2, :easy), earlier }

  var skipped = doorbell_game(cam_tilt)
  _ = type_lines(edit skipped, ["next hard", "next"])
  expect skipped == Session.new(3, :hard)

  var last = Session.new(Int.max_value(), :easy)
  expect last.respond("next").starts_with("Job {Int.min_value()} (easy)")
}

const vocabulary: List<Text> = [
  "tilt", "rock", "shake", "off a", "off b", "off c", "off d", "off e", "off f", "on a", "on b",
  "on d", "on e", "fit d1", "fit e1", "fit f1", "fit g1", "close", "look", "notes", "hint",
  "review", "give up", "next", "help",
]

fn fits_terminal(text: Str) -> Bool {
  not text.is_empty() and text.lines().all(line => line.size < 80)
}

test "every reply fits an 80-column terminal" (number: Int, difficulty: Difficulty, picks: [u8]) {
  set_time_limit(120s)
  var session = Session.new(number, difficulty)
  expect fits_terminal(session.opening())
  for pick in picks {
    expect fits_terminal(session.respond(vocabulary[Int(pick) % vocabulary.size]))
  }
}

// Random lines seldom get to the bottom rows, where a refusal lists the most parts.
test "replies fit at every stage of stripping a hard machine" {
  set_time_limit(120s)
  var session = Session.new(each(1..=10), :hard)
  machine = session.job.evidence.bench.machine
  for part in machine.part_ids() {
    for move in every_move(machine) {
      var trial = copy session
      expect fits_terminal(trial.respond(narration.command_for(machine, move)))
    }

    for line in ["hint", "off {words.letter(part)}", "look", "notes"] {
      expect fits_terminal(session.respond(line))
    }
  }

  expect not session.job.evidence.bench.is_off.has(false)
  expect fits_terminal(session.respond("give up"))
}

// Returns the letters of the parts that a reply lists after a label.
fn letters_after(label: Str, said: Str) -> List<Text> {
  (_, some(rest)) = said.cut_text(label) else return []
  rest.cut('.').0.words().filter(word => word.size == 1).map(word => "{word}")
}

// The player goes by these lines to know when it's worth listening again.
test "a removal lists just the parts that it uncovers, and those that it stops pressing" (
  number: Int,
  difficulty: Difficulty,
) {
  var session = Session.new(number, difficulty)
  machine = session.job.evidence.bench.machine
  parts = machine.part_ids()

  // The parts come off in order, so the ones still on are those after `lifted`.
  for lifted in parts {
    uncovered =
      parts.filter(part => parts.last_where(upper => machine.covers(upper, part)) == lifted)
    released = parts.filter(part => machine.parts[part].pressed_by.max() == lifted)
    said = session.respond("off {words.letter(lifted)}")
    expect letters_after("Now uncovered:", said) == uncovered.map(part => words.letter(part))
    expect letters_after("No longer pressed:", said) == released.map(part => words.letter(part))
  }
}
