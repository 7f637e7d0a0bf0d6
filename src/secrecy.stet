// Proves that nothing the game says depends on the hidden answer, apart from what a move reveals,
// until the player gives up. Only the prover runs this.
part of session

// Says that two sessions have looked and sounded the same. Their empty holes may differ, and so may
// their numbers, since a job could be built again from its number to find the answer. Once a job
// has ended, its stage has the hole that the debrief named, so both players were told the same one.
pub spec fn look_the_same(one: Session, other: Session) -> Bool {
  one.difficulty == other.difficulty
    and one.stage == other.stage
    and identical(one.job.evidence, other.job.evidence)
    and one.job.steps == other.job.steps
    and identical(one.hinted, other.hinted)
    and one.earlier == other.earlier
}

// A job's number is only a label. What follows it on the sheet is the same for two such sessions.
pub proof fn sheets_match(one: Session, other: Session) {
  require look_the_same(one, other)

  claim if one.job_sheet() returns first and other.job_sheet() returns second {
    first.strip_prefix("Job {one.number} ") is some(rest)
      and second.strip_prefix("Job {other.number} ") == rest
  }
}

// At the start, a machine looks the same whichever hole is empty, and so does all before its sheet.
pub proof fn openings_match(one: Session, other: Session) {
  spec machine = one.job.evidence.bench.machine

  require one.difficulty == other.difficulty and one.stage == other.stage
  require identical(one.hinted, other.hinted) and one.earlier == other.earlier
  require one.job.evidence.is_start_of(machine) and one.job.steps.is_empty()
  require other.job.evidence.is_start_of(machine) and other.job.steps.is_empty()

  claim look_the_same(one, other)
  claim if one.opening() returns first and other.opening() returns second {
    first.strip_suffix(one.job_sheet()) is some(preface)
      and second.strip_suffix(other.job_sheet()) == preface
  }
}

// Two such sessions give the same reply to any line, and still look the same afterward, unless the
// line is a move with different outcomes in the two, or gives up. If their numbers differ, a reply
// that shows the number is left to `sheets_match`.
pub fn replies_match(edit one: Session, edit other: Session, line: Str) -> ProofOnly<Bool>
    fails nothing {
  proved require look_the_same(one, other)
  claim result

  typed = command.parse(one.job.evidence.bench.machine, line) catch _ { :nothing }
  shows_number = typed is :look | :next(_)
  if typed is :give_up or (shows_number and one.number != other.number) { return proof_only(true) }

  is_same_reply = one.respond(line) == other.respond(line)
  is_told_apart = typed is :move(_) and one.job.steps != other.job.steps
  proof_only(is_told_apart or (is_same_reply and look_the_same(one, other)))
}
