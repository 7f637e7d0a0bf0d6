// A small machine for tests to share.
//
//     [ A lid      ][ B hood     ]      A presses on C, and B on E.
//     [ C bell ][ D cam ][ E belt ]     D presses on F.
//     [ F spring         ][ G gear ]
import ./bench { Bench, Move }
import ./job { Job }
import ./machine { Hole, HoleId, Machine, Material, Motion, Part, PartId, Place }

pub const lid = 0
pub const hood = 1
pub const bell = 2
pub const cam = 3
pub const belt = 4
pub const spring = 5
pub const gear = 6

pub const bell_tilt = 0
pub const bell_shake = 1
pub const cam_tilt = 2
pub const belt_rock = 3
pub const spring_tilt = 4
pub const gear_tilt = 5

fn part(name: Str, material: Material, seconds: Size, place: Place, pressers: [PartId]) -> Part {
  Part { name, material, seconds, place, pressed_by: pressers }
}

pub fn doorbell() -> Machine {
  Machine {
    name: "doorbell",
    parts: [
      part("lid", :plastic, 30, Place { row: 0, left: 0, right: 6 }, []),
      part("hood", :metal, 90, Place { row: 0, left: 6, right: 12 }, []),
      part("bell", :metal, 60, Place { row: 1, left: 0, right: 4 }, [lid]),
      part("cam", :plastic, 45, Place { row: 1, left: 4, right: 8 }, []),
      part("belt", :rubber, 75, Place { row: 1, left: 8, right: 12 }, [hood]),
      part("spring", :metal, 120, Place { row: 2, left: 0, right: 8 }, [cam]),
      part("gear", :plastic, 105, Place { row: 2, left: 8, right: 12 }, []),
    ],
    holes: [
      Hole { part: bell, motion: :tilt },
      Hole { part: bell, motion: :shake },
      Hole { part: cam, motion: :tilt },
      Hole { part: belt, motion: :rock },
      Hole { part: spring, motion: :tilt },
      Hole { part: gear, motion: :tilt },
    ],
  }
}

// Returns the doorbell's job, with this hole empty, after these moves.
pub fn job_after(missing: HoleId, moves: [Move]) -> Job {
  var job = Job.new(doorbell(), missing)
  for move in moves { _ = job.play(move) }
  job
}

// Returns the doorbell with these parts taken off, in this order.
pub fn without(parts: [PartId]) -> Bench {
  job_after(cam_tilt, parts.map(lifted => Move.take_off(lifted))).evidence.bench
}
