// Proves that nothing the game says depends on the hidden answer, apart from what a move reveals.
// Only the prover runs this.
part of session

// Says that two sessions have looked and sounded the same. Their empty holes may differ, and so may
// their numbers, since a job could be built again from its number to find the answer.
pub spec fn look_the_same(one: Session, other: Session) -> Bool {
  one.difficulty == other.difficulty
    and one.stage == other.stage
    and identical(one.job.evidence, other.job.evidence)
    and one.job.steps == other.job.steps
}

// At the start, a machine looks the same whichever hole is empty.
pub proof fn openings_match(number: Int, difficulty: Difficulty, one: Job, other: Job) {
  require one.evidence.is_start_of(other.evidence.bench.machine) and one.steps.is_empty()
  require other.evidence.is_start_of(other.evidence.bench.machine) and other.steps.is_empty()

  spec first = Session { number, difficulty, job: one }
  spec second = Session { number, difficulty, job: other }

  claim look_the_same(first, second) and first.opening() == second.opening()
}

// Two such sessions give the same reply to any line, and still look the same afterward, unless the
// line is a move with different outcomes in the two, or gives up.
pub fn replies_match(edit one: Session, edit other: Session, line: Str) -> ProofOnly<Bool>
    fails nothing {
  proved require look_the_same(one, other)
  claim result

  typed = command.parse(one.job.evidence.bench.machine, line) catch _ { :nothing }
  shows_number = typed is :look | :next(_)
  if typed is :give_up or (shows_number and one.number != other.number) { return proof_only(true) }

  is_same_reply = one.respond(line) == other.respond(line)
  is_told_apart = typed is :move(_) and one.job.steps != other.job.steps
  proof_only(is_told_apart or (is_same_reply and look_the_same(one, other)))
}
