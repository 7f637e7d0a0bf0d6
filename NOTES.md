# Notes

## Open questions about the spec
None.

## Rules that must always hold
1. A part comes off only after everything covering it is off, and goes back only after everything
   under it is back.
2. The game never cheats. The empty hole is fixed when the job starts, and each rattle follows from
   that hole and the parts now in place. A part that's being pressed on never rattles.
3. My notes never rule out the real hole, and never keep one that the evidence rules out.
4. Nobody peeks. Until I give up, two jobs that have looked and sounded the same get the same hint,
   and a review gives away nothing about the empty hole that my own moves haven't shown.
5. A hint is always a move that I can make, and following the hints always finishes the job.
6. Only moves cost anything. A refused move, `look`, `notes` and `review` change nothing, and `hint`
   changes only the record of when I had hints.
7. A job is done only when the screw is in its own hole and every part is back on.
8. Par plus choices plus luck is exactly the last forecast. For a finished job, that's the number of
   parts that I took off.
9. A move's choice depends only on what I knew before making it, and the move that the hint suggests
   always scores 0.00.
10. A row says `Not needed.` just if it takes off a part that I had already taken off in this job, or
    one that's in the way of none of the holes that are possible when I ask. From `give up` until
    `next`, that's only the hole that the debrief named, and giving up changes nothing else in a
    review. So once a job is over, the unmarked `off` rows are exactly my first removals of parts in
    the way of the empty hole. If I finished it, they're as many as the parts for "Knowing the answer".

## Other rules
**The machine**
- The outer covers clip on and have no screws, so every job needs at least one part off.
- Only a part that lies directly on another can press on it.
- Uncovering a part doesn't show its holes. I have to try one, or take the part off.
- A part is in the way of a hole if it covers the hole's part, or covers another part that's in the
  way. Pressing makes no difference, and the hole's own part isn't in the way.

**The commands**
- A part can be named by its letter or its name, and case doesn't matter. `remove`, `replace`, `try`,
  `reassemble`, `?` and `exit` work in place of `off`, `on`, `fit`, `close`, `help` and `quit`.
- A hint never puts a part back just to listen, so a move that does can have a negative choice. The
  hint doesn't warn of that.
- `next` starts the job with the following number, even in the middle of one. Nothing is saved.
- The end of the input ends the game with exit code 0. A wrong option exits with 2, and input or
  output that fails with 1.

**The review**
- Forecasts, and the average forecast that a move would leave, are worked out exactly and then rounded
  to hundredths, halves upward. All other figures come from the rounded ones. Zero has no sign.
- There's a row for each move, except for putting a part back once the screw is in.
- A row's remarks come in this order:
  - `Hinted.`, if there was a hint in this job since the previous move, followed or not. A refused
    move isn't a move, but one that has no row is.
  - `Better:` and the hint for the position before it, if its choice is above zero.
  - `Nothing to learn.`, for a motion that would sound the same for every possible hole, or for trying
    a hole that's already ruled out.
  - `Not needed.`, by rule 10.
- A job counts toward the totals once it has a move, even if it's then given up or left by `next`.
  `So far` is shown when an earlier job counts, and includes this one if it does.
- Every debrief has the review's summary lines, just before it offers the next job.
