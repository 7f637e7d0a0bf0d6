// Decides which rows of a review say "Not needed." The rule is `marks_spare_removals`, and the
// proofs after it show what follows from that.
import ./bench { Move }
import ./evidence { Evidence }
import ./machine { HoleId, Machine }
import ./scorecard { Row, has_removal }

// Returns whether each row gets the remark, going by what's known by now.
pub fn mark(rows: [Row], latest: Evidence) -> List<Bool> {
  claim marks_spare_removals(result, rows, latest)

  List.filled_by(rows.size, at => is_not_needed(latest, rows[..at], rows[at].move))
}

// Returns whether a move is a removal that's known to have been spare. A part that's in the way of
// any suspect might still be needed, and to say which way that falls would give the answer away.
fn is_not_needed(latest: Evidence, earlier: [Row], move: Move) -> Bool {
  :take_off(part) = move else return false
  earlier.any(row => row.move == move) or latest.suspects_under(part).is_empty()
}

// The rule: a row is marked just if it takes off a part that has been off before, or one that's in
// the way of no suspect.
pub spec fn marks_spare_removals(marks: [Bool], rows: [Row], latest: Evidence) -> Bool {
  marks.size == rows.size and every at, row in rows {
    marks[at]
      == (row.move is :take_off(part)
        and (has_removal(rows[..at], part)
          or every hole in latest.suspects { not latest.bench.machine.is_in_the_way(part, hole) }))
  }
}

// It follows that the marks are fair, whichever suspect is the answer. Only removals are marked,
// and never the first one of a part in that hole's way.
pub proof fn marks_are_fair(marks: [Bool], rows: [Row], latest: Evidence, hole: HoleId) {
  require marks_spare_removals(marks, rows, latest) and latest.suspects.has(hole)

  claim every at, row in rows {
    if marks[at] {
      row.move is :take_off(part)
        and (has_removal(rows[..at], part) or not latest.bench.machine.is_in_the_way(part, hole))
    }
  }
}

// It follows that once the hole is known, the unmarked removals are exactly the first ones of parts
// in its way.
pub proof fn marks_are_exact(marks: [Bool], rows: [Row], latest: Evidence, hole: HoleId) {
  require marks_spare_removals(marks, rows, latest) and is_only_suspect(latest, hole)
  claim are_exact_for(marks, rows, latest.bench.machine, hole)
}

pub spec fn are_exact_for(marks: [Bool], rows: [Row], machine: Machine, hole: HoleId) -> Bool {
  marks.size == rows.size and every at, row in rows {
    marks[at]
      == (row.move is :take_off(part)
        and (has_removal(rows[..at], part) or not machine.is_in_the_way(part, hole)))
  }
}

spec fn is_only_suspect(latest: Evidence, hole: HoleId) -> Bool {
  latest.suspects.has(hole) and every suspect in latest.suspects { suspect == hole }
}

// It follows that once the hole is known, there's one unmarked removal for each part in its way
// that has come off.
proof fn one_unmarked_for_each_lifted(marks: [Bool], rows: [Row], latest: Evidence, hole: HoleId) {
  spec machine = latest.bench.machine
  spec parts = range_list(0, machine.parts.size)

  require marks_spare_removals(marks, rows, latest) and is_only_suspect(latest, hole)

  claim count_unmarked(marks, rows)
    == parts.count(part => machine.is_in_the_way(part, hole) and has_removal(rows, part))

  last = rows.last() else return
  earlier = rows[..rows.size - 1]
  one_unmarked_for_each_lifted(marks[..earlier.size], earlier, latest, hole)
  if last.move is :take_off(lifted) and not marks[earlier.size] {
    count_differs_at(
      parts,
      lifted,
      part => machine.is_in_the_way(part, hole) and has_removal(rows, part),
      part => machine.is_in_the_way(part, hole) and has_removal(earlier, part),
    )
  } else {
    count_same(
      parts,
      part => machine.is_in_the_way(part, hole) and has_removal(rows, part),
      part => machine.is_in_the_way(part, hole) and has_removal(earlier, part),
    )
  }
}

// So if they've all come off, the unmarked removals are as many as the parts in the hole's way.
pub proof fn one_unmarked_for_each_in_the_way(
  marks: [Bool],
  rows: [Row],
  latest: Evidence,
  hole: HoleId,
) {
  spec machine = latest.bench.machine

  require marks_spare_removals(marks, rows, latest) and is_only_suspect(latest, hole)
  require every part in 0..machine.parts.size {
    if machine.is_in_the_way(part, hole) { has_removal(rows, part) }
  }

  claim count_unmarked(marks, rows) == machine.count_in_the_way(hole)

  one_unmarked_for_each_lifted(marks, rows, latest, hole)
}

// Counts the removals that don't have the remark.
pub spec fn count_unmarked(marks: [Bool], rows: [Row]) -> Int {
  range_list(0, rows.size)
    .count(at => rows.get(at)?.move is some(:take_off(_)) and marks.get(at) == false)
}
