# Notes

## Open questions about the spec
- **Which counts more, parts or time?** The spec asks for as few parts off as possible, and also
  gives each removal a time. Here parts come first, and time breaks a tie, both for the player and
  for the mechanic.
- **Does a rattle say which part it is?** That would leave nothing to work out. Here the player
  hears only what the part is made of.
- **Should a hint ever put a part back, to silence what it presses on?** Here it never does. That
  loses nothing from the start of a job, but it can after you've lifted a part without listening
  first. In medium job 385, after `off B`, the hints take off 2 more parts on average, where 1.9
  would do. Weighing such moves would need a new proof that the hints finish the job.

## Rules that must always hold
1. A part comes off only after everything covering it is off, and goes back only after everything
   under it is back.
2. The game never cheats. The empty hole is fixed when the job starts, and each rattle follows from
   that hole and the parts now in place. A part that's being pressed on never rattles.
3. My notes never rule out the real hole, and never keep one that the evidence rules out.
4. The mechanic never peeks. Two jobs that have looked and sounded the same get the same hint.
5. A hint is always a move that I can make, and following the hints always finishes the job.
6. A move that's refused costs me nothing and changes nothing.
7. A job is done only when the screw is in its own hole and every part is back on.

## Other rules
- The outer covers clip on and have no screws, so every job needs at least one part off.
- Every hole is as likely to be the empty one, whatever the machine looks like.
- Only a part that lies directly on another can press on it, and that silences it for every motion.
- Uncovering a part doesn't show its holes. You have to try one, or take the part off.
- A part that comes off twice counts twice. Hints, notes and looking are free.
- A part can be named by its letter or its name, and case doesn't matter. `remove`, `replace`, `try`,
  `reassemble`, `?` and `exit` work in place of `off`, `on`, `fit`, `close`, `help` and `quit`.
- `next` starts the job with the following number, even in the middle of one. Nothing is saved.
- The end of the input ends the game with exit code 0. A wrong option exits with 2, and input or
  output that fails with 1.
