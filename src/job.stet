// One repair, from the leftover screw to the closed machine. Only this module holds the answer.
import ./bench { Bench, Move, Outcome, fitting_needs_a_clear_way }
import ./evidence { Evidence }
import ./machine { HoleId, Machine, PartId }

pub const listening_seconds = 10
pub const fitting_seconds = 20

// Fewer parts is better, and time breaks a tie.
pub data Cost { parts: Int = 0, seconds: Int = 0 }

Cost is Ordered

pub fn Cost.plus(self, other: Cost) -> Cost {
  Cost { parts: @parts + other.parts, seconds: @seconds + other.seconds }
}

pub fn Cost.times(self, count: Int) -> Cost {
  Cost { parts: @parts * count, seconds: @seconds * count }
}

pub fn cost_of(machine: Machine, move: Move) -> Cost {
  match move {
    :listen(_) => Cost { seconds: listening_seconds }
    :take_off(part) => Cost { parts: 1, seconds: machine.parts[part].seconds }
    :put_on(part) => Cost { seconds: machine.parts[part].seconds }
    :fit(_) => Cost { seconds: fitting_seconds }
  }
}

pub data Step { move: Move, outcome: Outcome }

pub spec fn takes_off(steps: [Step], part: PartId) -> Bool {
  steps.any(step => step.move == :take_off(part))
}

pub type Job {
  missing: HoleId,
  pub readonly evidence: Evidence,
  pub readonly steps: List<Step> = [],
}
  // The real hole is never ruled out.
  claim @evidence.suspects.has(@missing)
  // Once the screw is in, it's in its own hole, and no other is still a suspect.
  claim @evidence.bench.is_screw_fitted == @steps.any(step => step.move == :fit(@missing))
  claim if @evidence.bench.is_screw_fitted {
    every hole in @evidence.suspects { hole == @missing }
  }
  // The steps have a removal of each part that's off, and of each that the screw had to get past.
  claim every part, is_off in @evidence.bench.is_off {
    if is_off { takes_off(@steps, part) }
  }
  claim every part in 0..@evidence.bench.machine.parts.size {
    if @evidence.bench.is_screw_fitted and @evidence.bench.machine.is_in_the_way(part, @missing) {
      takes_off(@steps, part)
    }
  }

pub fn Job.new(take machine: Machine, missing: HoleId) -> Job {
  require missing < machine.holes.size
  claim result.missing == missing
  claim result.evidence.is_start_of(old machine) and result.steps.is_empty()

  Job { missing, evidence: Evidence.new(machine) }
}

// Claims in other modules can name the answer, but their code can't.
pub spec fn Job.answer(self) -> HoleId { @missing }

// Returns the same job as it was at the start, with nothing yet found out.
pub fn Job.restarted(self) -> Job {
  claim result.missing == @missing
  claim result.evidence.is_start_of(@evidence.bench.machine) and result.steps.is_empty()

  Job.new(@evidence.bench.machine, @missing)
}

// Makes a move, or fails with the Refusal that says why it can't be made.
pub fn Job.play(edit self, move: Move) -> Outcome {
  claim succeeds == (old @evidence.bench).allows(move)
  claim if fails { identical(self, old self) }

  // The answer never moves, and the outcome follows from it and the parts that were in place.
  claim @missing == old @missing and @evidence.bench.machine == old @evidence.bench.machine
  claim if succeeds { result == (old @evidence.bench).outcome(move, @missing) }

  // A suspect is dropped just when it would have had a different outcome.
  claim if succeeds {
    @evidence.suspects == (old @evidence.suspects).filter(
      hole => (old @evidence.bench).outcome(move, hole) == result
    )
  }

  // The move is carried out and written down.
  claim if succeeds { @evidence.bench.is_after(old @evidence.bench, move, result) }
  claim if succeeds { @steps == old @steps + [Step { move, outcome: result }] }

  // The screw gets fitted by trying its own hole and in no other way, and it stays in.
  claim @evidence.bench.is_screw_fitted
    == (old @evidence.bench.is_screw_fitted or (succeeds and move == :fit(@missing)))

  if @evidence.bench.refusal(move) is some(refusal) { fail refusal }
  proof fitting_needs_a_clear_way(@evidence.bench, @missing)
  outcome = @evidence.bench.outcome(move, @missing)
  @evidence.record(move, outcome)
  @steps.push(Step { move, outcome })
  outcome
}

// Puts back every part that's off, from the bottom up.
pub fn Job.reassemble(edit self) {
  spec before = old @evidence.bench

  claim never panics
  claim not @evidence.bench.is_off.has(true)
  claim @missing == old @missing and @evidence.suspects == old @evidence.suspects
  claim @evidence.bench.machine == before.machine
  claim @evidence.bench.is_screw_fitted == before.is_screw_fitted

  // Each part that goes back is written down once, so it's paid for.
  claim @steps == old @steps + steps_to_close(before, 0)

  for part in reverse 0..@evidence.bench.is_off.size {
    invariant @missing == old @missing and @evidence.suspects == old @evidence.suspects
    invariant @evidence.bench.is_screw_fitted == before.is_screw_fitted
    invariant every id, is_off in @evidence.bench.is_off {
      is_off == (id < part and before.is_off[id])
    }

    invariant @steps == old @steps + steps_to_close(before, part)

    if not @evidence.bench.is_off[part] { continue }
    _ = @play(:put_on(part)) catch _ { panic("the parts are listed from the top row down") }
  }
}

// Returns the steps that put back the parts from the last one up to `top`.
pub spec fn steps_to_close(bench: Bench, top: PartId) -> [Step] {
  if top >= bench.is_off.size { return [] }
  below = steps_to_close(bench, top + 1)
  if bench.is_off[top] { below + [Step { move: :put_on(top), outcome: :back_on }] } else { below }
}

pub fn Job.cost(self) -> Cost {
  // Each removal counts, even of a part that has been off before, and every step takes its time.
  claim result.parts == @steps.count(step => step.move is :take_off(_))
  claim result.seconds == @steps.sum(step => seconds_for(@evidence.bench.machine, step.move))

  var total = Cost {}
  for step in @steps {
    total = total.plus(cost_of(@evidence.bench.machine, step.move))
  }

  total
}

// The times in README.md, written out apart from the code's own.
pub spec fn seconds_for(machine: Machine, move: Move) -> Int {
  match move {
    :listen(_) => 10
    :take_off(part) | :put_on(part) => machine.parts.get(part)?.seconds else 0
    :fit(_) => 20
  }
}
