// What a person at the bench knows: the machine as it stands, and the holes that could still be the
// empty one. The hidden answer isn't here, so code that's given only an Evidence can't peek.
import ./bench { Bench, Move, Outcome }
import ./machine { HoleId, Machine }

pub type Evidence { pub readonly bench: Bench, pub readonly suspects: List<HoleId> }
  claim every hole in @suspects { hole < @bench.machine.holes.size }
  // The screw came from somewhere.
  claim not @suspects.is_empty()

pub fn Evidence.new(take machine: Machine) -> Evidence {
  proved require not machine.holes.is_empty()
  claim result.is_start_of(old machine)

  suspects = machine.hole_ids()
  Evidence { bench: Bench.new(machine), suspects }
}

// Says that the machine is closed, the screw is on the bench, and every hole is a suspect.
pub spec fn Evidence.is_start_of(self, machine: Machine) -> Bool {
  @bench.machine == machine
    and not @bench.is_off.has(true)
    and not @bench.is_screw_fitted
    and @suspects == range_list(0, machine.holes.size)
}

// Returns whether this move can be made, and could have this outcome.
pub fn Evidence.could_record(self, move: Move, outcome: Outcome) -> Bool {
  @bench.refusal(move) is none and @suspects.any(hole => @bench.outcome(move, hole) == outcome)
}

pub fn Evidence.record(edit self, move: Move, outcome: Outcome) {
  proved require @bench.allows(move)
  proved require any hole in @suspects { @bench.outcome(move, hole) == outcome }

  // The suspects that remain are just those that would have had this outcome.
  claim @suspects == (old @suspects).filter(hole => (old @bench).outcome(move, hole) == outcome)
  claim @bench.is_after(old @bench, move, outcome)

  @suspects = @suspects.filter(hole => @bench.outcome(move, hole) == outcome)
  @bench.apply(move, outcome)
}

// Returns what would be known if a move had this outcome.
pub fn Evidence.after(self, move: Move, outcome: Outcome) -> Evidence {
  proved require @bench.allows(move)
  proved require any hole in @suspects { @bench.outcome(move, hole) == outcome }
  claim result.suspects == @suspects.filter(hole => @bench.outcome(move, hole) == outcome)
  claim result.bench.is_after(@bench, move, outcome)

  var next = self
  next.record(move, outcome)
  next
}

// Returns what's known once somebody has said which hole is the empty one.
pub fn Evidence.told(self, hole: HoleId) -> Evidence {
  proved require @suspects.has(hole)

  Evidence { ..self, suspects: [hole] }
}
