# One Screw Left Over

A diagnosis puzzle for the terminal. The machine is finished, and one screw is still on the bench.
Tilt, rock and shake the machine, work out which hole is empty, and reach it by taking off as few
parts as you can. Then see how a careful mechanic would have done it.

    stet build                            # writes tmp/main
    tmp/main                              # a random job
    tmp/main --job 5 --difficulty easy    # the one below. There's also medium and hard

## How to play

    +---------------+ +---------------------+ +---------------------------------+
    | A back panel  | | B cup shelf         | | C tank cover                    |
    +-------- 1:15 -+ +-------------- 1:30 -+ +-------------------------- 0:30 -+
            :                vvv          :          vvv               vvv
    +---------------+ +---------------+ +---------------------+ +---------------+
    | D brew unit   | | E gasket      | | F float             | | G flow meter  |
    +-------- 0:45 -+ +-------- 2:00 -+ +-------------- 1:00 -+ +-------- 2:30 -+

    Part          Sound  Tilt  Rock  Shake  Pressed by
    D brew unit   clack  .     D1    .
    E gasket      thud   .     E1    E2     B cup shelf
    F float       clack  .     F1    F2     C tank cover
    G flow meter  clack  G1    .     G2     C tank cover

Each screw holds one part against one motion. If E1 is missing, the gasket thuds when you rock the
machine, but only once the cup shelf has stopped pressing on it (`vvv`). A part that's merely
covered (`:`) still rattles. A lucky player finishes this job with `off B`, `rock`, `fit E1`, `close`.

| Type | To | Time |
|-|-|-|
| `tilt`, `rock`, `shake` | move the machine and listen | 0:10 |
| `off A` | take off a part that nothing covers, and see if one of its screws was missing | on its box |
| `on A` | put a part back | the same again |
| `fit E1` | try the screw in a hole, whose part has to be in place and uncovered | 0:20 |
| `close` | put every part back, once the screw is in | each part's |
| `look`, `notes` | see the machine, or your findings and the holes that are still possible | |
| `hint` | ask the mechanic, who knows only what you know | |
| `give up`, `next`, `help`, `quit` | `next hard` also changes the difficulty | |

Fewer parts wins, and time breaks a tie. The mechanic plays the odds, so a hunch can beat them.

## What's proved
- No part is ever off while one that covers it is on. A move is refused just when the rules forbid
  it, and then the job is unchanged.
- No move changes which hole is empty. The machine rattles just when the loose part is in place,
  unpressed and moved the way that its screw held it, and the sound is that part's.
- The list of possible holes always has the real one, and a move drops just the holes that would
  have given a different result.
- The screw fits only its own hole, and a job counts as finished only with it fitted and every part on.
- Any move that the mechanic suggests is allowed.

These are about the rules. Reading your commands and putting the results into words and pictures are
only tested.

## What's only tested
- The mechanic doesn't peek. Its planner is given only the evidence, a type with no answer in it,
  and tests compare the hints in jobs that differ only in the answer.
- Following the hints finishes the job, even after a mess of random moves.
- From the start of a job, no way of playing takes off fewer parts on average than the mechanic. This
  is compared with an exhaustive search, on 42 machines. The mechanic's time is good, but isn't
  always the least possible.
- Generated machines are well formed, a job's number always gives the same job, and replies fit 80
  columns.

Indexes and arithmetic that the compiler couldn't prove safe are checked at run time.
