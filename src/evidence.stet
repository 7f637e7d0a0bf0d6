// What a person at the bench knows: the machine as it stands, and the holes that could still be the
// empty one. The hidden answer isn't here, so code that's given only an Evidence can't peek.
import ./bench { Bench, Move, Outcome }
import ./machine { HoleId, Machine }

pub type Evidence { pub readonly bench: Bench, pub readonly suspects: List<HoleId> }
  claim every hole in @suspects { hole < @bench.machine.holes.size }

pub fn Evidence.new(take machine: Machine) -> Evidence {
  // Every hole starts as a suspect.
  claim result.suspects == (old machine).hole_ids()
  claim result.bench.machine.holes == old machine.holes

  suspects = machine.hole_ids()
  Evidence { bench: Bench.new(machine), suspects }
}

pub fn Evidence.record(edit self, move: Move, outcome: Outcome) {
  proved require @bench.allows(move)

  // The suspects that remain are just those that would have had this outcome.
  claim @suspects == (old @suspects).filter(hole => (old @bench).outcome(move, hole) == outcome)
  claim @bench.is_after(old @bench, move, outcome)

  @suspects = @suspects.filter(hole => @bench.outcome(move, hole) == outcome)
  @bench.apply(move, outcome)
}
