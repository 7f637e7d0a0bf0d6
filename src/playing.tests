// Ways for tests to play any job: by making drawn moves, or by typing lines.
import ./bench { Bench, Move }
import ./factory { Difficulty }
import ./job { Job }
import ./machine { Machine, Motion }
import ./review { Review }
import ./scorecard { Scorecard }
import ./session { Session }

pub fn every_move(machine: Machine) -> List<Move> {
  Motion.all.map(motion => Move.listen(motion))
    + machine.part_ids().flat_map(part => [Move.take_off(part), Move.put_on(part)])
    + machine.hole_ids().map(hole => Move.fit(hole))
}

// Picks one of the moves that can be made now, by a drawn number.
pub fn allowed_move(bench: Bench, pick: u8) -> Move {
  allowed = every_move(bench.machine).filter(move => bench.refusal(move) is none)
  allowed[Int(pick) % allowed.size]
}

pub type Picks = List<u8> where it.size <= 16

// Makes allowed moves, and stops early if they finish the job.
pub fn wander(edit job: Job, picks: [u8]) {
  for pick in picks {
    if job.evidence.bench.is_finished() { return }
    _ = job.play(allowed_move(job.evidence.bench, pick))
  }
}

// Returns the review of a job that's had no hints, and hasn't been given up.
pub fn review_of(job: Job) -> Review {
  Review.new(Scorecard.new(job.evidence.bench.machine, job.steps, Set()), job.evidence)
}

// Returns the reply to each line.
pub fn type_lines(edit session: Session, lines: [Str]) -> List<Text> {
  lines.map(line => session.respond(line))
}

pub fn last_reply(take session: Session, lines: [Str]) -> Text {
  type_lines(edit session, lines)[lines.size - 1]
}

pub fn review_after(number: Int, difficulty: Difficulty, lines: [Str]) -> Text {
  last_reply(Session.new(number, difficulty), lines + ["review"])
}
