// The conversation with the player: a line comes in, and whole lines go out.
part secrecy

import ./advice
import ./bench { Move }
import ./command { Command }
import ./debrief
import ./factory { Difficulty }
import ./job { Job, Step, steps_to_close }
import ./machine { HoleId }
import ./narration
import ./review { Review }
import ./scorecard { Scorecard }
import ./spare { are_exact_for, count_unmarked, marks_spare_removals }
import ./totals { Totals }

type Stage =
  | working
  | job_ended(HoleId)  // The debrief has named this hole.
  | quit

const what_next = "Type next for another job, or quit."

pub type Session {
  number: Int,
  difficulty: Difficulty,
  job: Job,
  stage: Stage = :working,
  hinted: Set<Size> = Set(),    // This has how many steps the job had when each hint was given.
  earlier: Totals = Totals {},  // This sums the jobs before this one that had a move.
}
  // The hole that the player was told of is this job's empty one.
  claim if @stage is :job_ended(named) { named == @job.answer() }

pub fn Session.new(number: Int, difficulty: Difficulty) -> Session {
  Session { number, difficulty, job: factory.new_job(number, difficulty) }
}

pub fn Session.has_quit(self) -> Bool { @stage is :quit }

pub fn Session.opening(self) -> Text {
  "{narration.premise()}\n\n{narration.help()}\n\n{@job_sheet()}"
}

fn Session.job_sheet(self) -> Text {
  bench = @job.evidence.bench
  "Job {@number} ({@difficulty.name}): a {bench.machine.name}\n\n{narration.overview(bench)}"
}

fn Session.scorecard(self) -> Scorecard {
  Scorecard.new(@job.evidence.bench.machine, @job.steps, @hinted)
}

fn Session.review(self) -> Review {
  spec machine = @job.evidence.bench.machine

  // Once a job is over, however it ended, the marks go by the real hole. Until then, they go by
  // what the player's moves have shown.
  claim if @stage is :job_ended(_) {
    are_exact_for(result.marks, result.card.rows, machine, @job.answer())
  } else {
    marks_spare_removals(result.marks, result.card.rows, @job.evidence)
  }

  // Once the screw is in, the unmarked removals are as many as the debrief's "Knowing the answer".
  claim if @job.evidence.bench.is_screw_fitted {
    count_unmarked(result.marks, result.card.rows) == machine.count_in_the_way(@job.answer())
  } by {
    spare.one_unmarked_for_each_in_the_way(
      result.marks,
      result.card.rows,
      @job.evidence,
      @job.answer(),
    )
  }

  latest = if @stage is :job_ended(named) { @job.evidence.told(named) } else { @job.evidence }
  Review.new(@scorecard(), latest)
}

// Returns the reply to a line, which is empty if the line was blank.
pub fn Session.respond(edit self, line: Str) -> Text {
  claim if command.parse((old @job).evidence.bench.machine, line) returns typed {
    @obeys(old self, typed)
  } else {
    identical(self, old self)
  }

  // These show the job's number, so secrecy.stet covers them through the sheet.
  claim if command.parse((old @job).evidence.bench.machine, line) returns :look | :next(_) {
    result == @job_sheet()
  }

  typed = command.parse(@job.evidence.bench.machine, line) catch mistake { return mistake.message }
  match typed {
    :move(_) | :close | :hint | :give_up if @stage is not :working =>
      "This job is over. {what_next}"
    :move(move) => @make_move(move)
    :close => @close()
    :look => @job_sheet()
    :notes => narration.notes(@job.evidence, @job.steps)
    :hint => {
      @hinted.add(@job.steps.size)
      advice.hint(@job.evidence)
    }
    :review => @review().report(@job.evidence.bench.machine, @earlier)
    :give_up => @end_job()
    :next(difficulty) => {
      earlier = if @job.steps.is_empty() {
        @earlier
      } else {
        @earlier.plus(Totals.for_job(@scorecard()))
      }

      // The job after the last number is the first.
      self = Session { ..Session.new(@number +% 1, difficulty else @difficulty), earlier }
      @job_sheet()
    }
    :help => narration.help()
    :nothing => ""
    :quit => {
      @stage = :quit
      "You hang up your apron."
    }
  }
}

// Says what a command does to the session. One that's refused, or only asks, changes nothing,
// except that a hint is remembered.
pub spec fn Session.obeys(self, before: Session, typed: Command) -> Bool {
  bench = before.job.evidence.bench
  is_working = before.stage is :working
  match typed {
    :move(move) if is_working and bench.allows(move) => {
      outcome = bench.outcome(move, before.job.answer())
      @continues(before)
        and @job.evidence.bench.is_after(bench, move, outcome)
        and @job.evidence.suspects
          == before.job.evidence.suspects.filter(hole => bench.outcome(move, hole) == outcome)
        and @job.steps == before.job.steps + [Step { move, outcome }]
    }
    :close if is_working and bench.is_screw_fitted => @continues(before)
      and @job.evidence.bench.is_finished()
      and @job.steps == before.job.steps + steps_to_close(bench, 0)
    :hint if is_working => identical(self, Session { ..before, hinted: @hinted })
      and every at: Size {
        @hinted.has(at) == (before.hinted.has(at) or at == before.job.steps.size)
      }
    :give_up if is_working =>
      identical(self, Session { ..before, stage: :job_ended(before.job.answer()) })
    :next(_) => @stage is :working
      and @job.steps.is_empty()
      and @job.evidence.is_start_of(@job.evidence.bench.machine)
      and @hinted.is_empty()
      and @earlier.jobs == before.earlier.jobs + Int(not before.job.steps.is_empty())
    :quit => identical(self, Session { ..before, stage: :quit })
    else => identical(self, before)
  }
}

// Says that this is still the same job, with the same answer, and that it's over just if it's done.
spec fn Session.continues(self, before: Session) -> Bool {
  @number == before.number
    and @difficulty == before.difficulty
    and @job.evidence.bench.machine == before.job.evidence.bench.machine
    and @job.answer() == before.job.answer()
    and identical(@hinted, before.hinted)
    and @earlier == before.earlier
    and if @job.evidence.bench.is_finished() { @stage is :job_ended(_) } else { @stage is :working }
}

fn Session.make_move(edit self, move: Move) -> Text {
  before = @job.evidence.bench
  outcome = @job.play(move) catch refusal { return narration.refusal_report(before, refusal) }
  report = narration.step_report(before, Step { move, outcome }, @job.evidence.bench)
  if @job.evidence.bench.is_finished() { return "{report}\n{@end_finished_job()}" }
  "{report}\n[{narration.cost_summary(@job.cost())}]"
}

fn Session.close(edit self) -> Text {
  // Closing up early would undo all of the player's work, and is more likely a slip than a plan.
  if not @job.evidence.bench.is_screw_fitted {
    return "The screw is still on the bench. To put back one part, type: on A"
  }

  @job.reassemble()
  "You put the parts back, from the bottom up.\n{@end_finished_job()}"
}

fn Session.end_finished_job(edit self) -> Text {
  "Nothing rattles, and the line starts up again.\n\n{@end_job()}"
}

fn Session.end_job(edit self) -> Text {
  report = debrief.report(@job)
  @stage = :job_ended(report.hole)
  """
    {report.text}

    {review.summary(@scorecard(), @earlier)}
    Type review to see each move.

    {what_next}
    """
}
