// A machine on the workbench, with some of its parts off. This has the rules of the puzzle: which
// moves can be made, and what each one would reveal if a given hole were the empty one.
import ./machine { HoleId, Machine, Material, Motion, PartId }

pub type Move = listen(Motion) | take_off(PartId) | put_on(PartId) | fit(HoleId)

pub type Outcome =
  | silence
  | rattle(Material)
  | no_screw_missing    // A part came off, and its holes were all filled.
  | empty_hole(HoleId)  // A part came off, and this hole of its own was empty.
  | back_on
  | hole_taken
  | screw_fitted

pub type Refusal =
  | is_off(PartId)
  | is_on(PartId)
  | is_covered(PartId)
  | has_gap_below(PartId)
  | no_screw_left

pub type Bench {
  pub readonly machine: Frozen<Machine>,
  pub readonly is_off: List<Bool>,
  pub readonly is_screw_fitted: Bool = false,
}
  claim @is_off.size == @machine.parts.size
  // No part is ever off while one that covers it is on.
  claim every upper in 0..@is_off.size {
    every lower in 0..@is_off.size {
      if @machine.covers(upper, lower) and @is_off[lower] { @is_off[upper] }
    }
  }

pub fn Bench.new(take machine: Machine) -> Bench {
  claim result.machine == old machine
  claim not result.is_screw_fitted and not result.is_off.has(true)

  is_off = List.filled(machine.parts.size, false)
  Bench { machine: Frozen.of(machine), is_off }
}

// Returns the parts in place that cover this one.
pub fn Bench.parts_over(self, part: PartId) -> List<PartId> {
  @machine.part_ids().filter(upper => not @is_off[upper] and @machine.covers(upper, part))
}

pub fn Bench.is_covered(self, part: PartId) -> Bool {
  claim result
    == any upper in 0..@is_off.size { not @is_off[upper] and @machine.covers(upper, part) }

  for upper, is_off in @is_off {
    if not is_off and @machine.covers(upper, part) { return true }
  }

  false
}

// Returns the parts that are off, and belong under this one.
pub fn Bench.gaps_under(self, part: PartId) -> List<PartId> {
  require part < @machine.parts.size

  @machine.part_ids().filter(lower => @is_off[lower] and @machine.covers(part, lower))
}

pub fn Bench.is_pressed(self, part: PartId) -> Bool {
  @machine.parts[part].pressed_by.any(presser => not @is_off[presser])
}

pub fn Bench.is_finished(self) -> Bool {
  claim result == (@is_screw_fitted and every is_off in @is_off { not is_off })

  @is_screw_fitted and not @is_off.has(true)
}

fn Bench.refusal_to_reach(self, part: PartId) -> Refusal? {
  require part < @machine.parts.size

  if @is_off[part] { return :is_off(part) }
  if @is_covered(part) { return :is_covered(part) }
  none
}

// Returns why a move can't be made, or none if it can.
pub fn Bench.refusal(self, move: Move) -> Refusal? {
  require match move {
    :listen(_) => true
    :take_off(part) | :put_on(part) => part < @machine.parts.size
    :fit(hole) => hole < @machine.holes.size
  }

  claim (result is none) == @allows(move)

  match move {
    :listen(_) => none
    :take_off(part) => @refusal_to_reach(part)
    :put_on(part) if not @is_off[part] => :is_on(part)
    :put_on(part) if not @gaps_under(part).is_empty() => :has_gap_below(part)
    :put_on(_) => none
    :fit(_) if @is_screw_fitted => :no_screw_left
    :fit(hole) => @refusal_to_reach(@machine.holes[hole].part)
  }
}

pub spec fn Bench.allows(self, move: Move) -> Bool {
  match move {
    :listen(_) => true
    :take_off(part) => @is_exposed(part)
    :put_on(part) => part < @is_off.size and @is_off[part] and every lower in 0..@is_off.size {
      if @machine.covers(part, lower) { not @is_off[lower] }
    }
    :fit(hole) =>
      not @is_screw_fitted and hole < @machine.holes.size and @is_exposed(@machine.holes[hole].part)
  }
}

spec fn Bench.is_exposed(self, part: PartId) -> Bool {
  part < @is_off.size and not @is_off[part] and every upper in 0..@is_off.size {
    if @machine.covers(upper, part) { @is_off[upper] }
  }
}

// A part can be reached only when all that buries it is off, and not just what covers it.
proof fn nothing_buries(bench: Bench, top: PartId, part: PartId) {
  require bench.machine.buries(top, part)
  require bench.is_off[part] or bench.allows(:take_off(part))
  decreases part
  claim bench.is_off[top]

  prove every between in 0..part {
    if bench.machine.buries(top, between) and bench.machine.covers(between, part) {
      bench.is_off[top]
    }
  } by {
    nothing_buries(bench, top, between)
  }
}

pub proof fn fitting_needs_a_clear_way(bench: Bench, hole: HoleId) {
  claim every part in 0..bench.is_off.size {
    if bench.allows(:fit(hole)) and bench.machine.is_in_the_way(part, hole) { bench.is_off[part] }
  } by {
    nothing_buries(bench, part, bench.machine.holes[hole].part)
  }
}

// Returns a part that can come off now, and is either this one or buries it.
pub spec fn Bench.first_to_lift(self, part: PartId) -> PartId {
  decreases part
  claim if part < @is_off.size and not @is_off[part] {
    @is_exposed(result) and (result == part or @machine.buries(result, part))
  }

  if part >= @is_off.size { return part }
  for upper in 0..part {
    if not @is_off[upper] and @machine.covers(upper, part) { return @first_to_lift(upper) }
  }

  part
}

// Returns what a move would reveal, if the leftover screw came from the hole `missing`.
pub fn Bench.outcome(self, move: Move, missing: HoleId) -> Outcome {
  require missing < @machine.holes.size
  spec loose = @machine.holes[missing].part

  claim never panics

  // It rattles just when the loose part is in place, is moved the way that its screw held it, and
  // has nothing pressing on it. The sound is that part's own.
  claim (result is :rattle(_))
    == (move == :listen(@machine.holes[missing].motion)
      and not @is_screw_fitted
      and not @is_off[loose]
      and every presser in @machine.parts[loose].pressed_by { @is_off[presser] })
  claim if result is :rattle(material) { material == @machine.parts[loose].material }

  // An empty hole is seen just when its part comes off, and it's the real one.
  claim (result is :empty_hole(_))
    == (move == :take_off(loose) and not @is_screw_fitted and not @is_off[loose])
  claim if result is :empty_hole(seen) { seen == missing }

  // The screw goes into its own hole and no other.
  claim (result is :screw_fitted) == (move == :fit(missing))

  // Otherwise a move has just one thing to say, which is the same wherever the empty hole is.
  claim match move {
    :listen(_) => result is :rattle(_) | :silence
    :take_off(_) => result is :empty_hole(_) | :no_screw_missing
    :put_on(_) => result is :back_on
    :fit(_) => result is :screw_fitted | :hole_taken
  }

  hole = @machine.holes[missing]
  is_loose = not @is_screw_fitted and not @is_off[hole.part]
  match move {
    :listen(motion) if is_loose and motion == hole.motion and not @is_pressed(hole.part) =>
      :rattle(@machine.parts[hole.part].material)
    :listen(_) => :silence
    :take_off(part) if is_loose and part == hole.part => :empty_hole(missing)
    :take_off(_) => :no_screw_missing
    :put_on(_) => :back_on
    :fit(tried) => if tried == missing { :screw_fitted } else { :hole_taken }
  }
}

pub fn Bench.apply(edit self, move: Move, outcome: Outcome) {
  proved require @allows(move)
  claim @is_after(old self, move, outcome)

  if move is :take_off(part) { @is_off[part] = true }
  if move is :put_on(part) { @is_off[part] = false }
  if outcome is :screw_fitted { @is_screw_fitted = true }
}

// Says that this is how a move leaves the bench. The part that it names comes off or goes on, a
// screw that goes in is fitted, and nothing else changes.
pub spec fn Bench.is_after(self, before: Bench, move: Move, outcome: Outcome) -> Bool {
  @machine == before.machine
    and @is_screw_fitted == (before.is_screw_fitted or outcome is :screw_fitted)
    and every part, is_off in @is_off {
      is_off == (move == :take_off(part) or (before.is_off[part] and move != :put_on(part)))
    }
}
