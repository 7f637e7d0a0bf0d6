// What a person at the bench knows: the machine as it stands, and the holes that could still be the
// empty one. The hidden answer isn't here, so code that's given only an Evidence can't peek.
import ./bench { Bench, Move, Outcome }
import ./machine { HoleId, Machine, PartId }

pub type Evidence { pub readonly bench: Bench, pub readonly suspects: List<HoleId> }
  claim every hole in @suspects { hole < @bench.machine.holes.size }
  // The screw came from somewhere.
  claim not @suspects.is_empty()

pub fn Evidence.new(take machine: Machine) -> Evidence {
  proved require not machine.holes.is_empty()
  claim result.is_start_of(old machine)

  suspects = machine.hole_ids()
  Evidence { bench: Bench.new(machine), suspects }
}

// Says that the machine is closed, the screw is on the bench, and every hole is a suspect.
pub spec fn Evidence.is_start_of(self, machine: Machine) -> Bool {
  @bench.machine == machine
    and not @bench.is_off.has(true)
    and not @bench.is_screw_fitted
    and @suspects == range_list(0, machine.holes.size)
}

// Returns whether this move can be made, and could have this outcome.
pub fn Evidence.could_record(self, move: Move, outcome: Outcome) -> Bool {
  @bench.refusal(move) is none and @suspects.any(hole => @bench.outcome(move, hole) == outcome)
}

pub fn Evidence.record(edit self, move: Move, outcome: Outcome) {
  proved require @bench.allows(move)
  proved require any hole in @suspects { @bench.outcome(move, hole) == outcome }

  // The suspects that remain are just those that would have had this outcome.
  claim @suspects == (old @suspects).filter(hole => (old @bench).outcome(move, hole) == outcome)
  claim @bench.is_after(old @bench, move, outcome)

  @suspects = @suspects.filter(hole => @bench.outcome(move, hole) == outcome)
  @bench.apply(move, outcome)
}

// Returns what would be known if a move had this outcome.
pub fn Evidence.after(self, move: Move, outcome: Outcome) -> Evidence {
  proved require @bench.allows(move)
  proved require any hole in @suspects { @bench.outcome(move, hole) == outcome }
  claim result.suspects == @suspects.filter(hole => @bench.outcome(move, hole) == outcome)
  claim result.bench.is_after(@bench, move, outcome)

  var next = self
  next.record(move, outcome)
  next
}

// Returns what's known once somebody has said which hole is the empty one.
pub fn Evidence.told(self, hole: HoleId) -> Evidence {
  proved require @suspects.has(hole)

  Evidence { ..self, suspects: [hole] }
}

// Returns the suspects that can't be reached until this part is off.
pub fn Evidence.suspects_under(self, part: PartId) -> List<HoleId> {
  claim result == @suspects.filter(hole => @bench.machine.is_in_the_way(part, hole))

  @bench.machine.holes_under(part, @suspects)
}

// One thing that a move might reveal, and the suspects that would then be left.
pub data Branch { outcome: Outcome, suspects: List<HoleId> }

pub fn Evidence.branches(self, move: Move) -> List<Branch> {
  claim are_branches_of(result, @bench, move, @suspects)
  claim if result.size > 1 { @tells_suspects_apart(move) } by {
    // The first suspects of two branches have different outcomes.
    prove every branch in result {
      @suspects.has(branch.suspects[0])
        and @bench.outcome(move, branch.suspects[0]) == branch.outcome
    }

    prove result[0].outcome != result[1].outcome
  }

  var found = List<Branch>()
  for done, hole in @suspects {
    invariant are_branches_of(found, @bench, move, @suspects[..done])

    outcome = @bench.outcome(move, hole)
    if found.find_where(branch => branch.outcome == outcome) is some(at) {
      found[at].suspects.push(hole)
    } else {
      found.push(Branch { outcome, suspects: [hole] })
    }
  }

  found
}

// Says that the branches sort these holes by what the move would reveal, with one for each outcome.
spec fn are_branches_of(found: [Branch], bench: Bench, move: Move, holes: [HoleId]) -> Bool {
  (every branch in found {
    not branch.suspects.is_empty()
      and branch.suspects == holes.filter(hole => bench.outcome(move, hole) == branch.outcome)
  })
    and (every hole in holes {
      any branch in found { branch.outcome == bench.outcome(move, hole) }
    })
    and every later in 0..found.size {
      every earlier in 0..later { found[earlier].outcome != found[later].outcome }
    }
}

pub spec fn Evidence.tells_suspects_apart(self, move: Move) -> Bool {
  any one in @suspects {
    any other in @suspects { @bench.outcome(move, one) != @bench.outcome(move, other) }
  }
}
