# Reviews

## 2027-01-07, at d12f776
**No bug found.**

What I tried, on the built program:
- 2,400 jobs at all three difficulties, with about 40,000 random or hinted moves, against a separate
  model that reads only the printed picture and chart. They agreed on refusals, rattles, notes,
  scores, the counts in hints, the debrief's costs and verdict, and the rows and totals of 8,400
  reviews. Play included repeated removals, moves after the screw was in, `give up` and `next`.
- The mechanic's replay of hard jobs 1 to 1,000. The slowest took 0.2 s, and all fit 80 columns.
- 20,000 moves and a review (0.4 s), and the totals of 1,000 jobs in one session.
- Job 0, a negative job, the largest job and then `next`, and wrong options.
- Mixed case, tabs, CR LF, a byte-order mark, bytes that aren't text, no final newline, and the game
  piped into itself.

For the owner to decide. Both are deliberate, and NOTES.md gives the rules:
1. **After `give up`, should a review mark the spare parts?** In easy job 5, type `off C`, `off A`,
   `give up` and `review`. The debrief names E1, and says that knowing the answer takes one part, which
   is B. Neither row says `Not needed.`, though the ticket's words would mark both. So a player who
   gives up still has to trace the diagram, and may take the unmarked rows as needed. The same holds
   before `give up`, but there a mark would give the answer away.
2. **Should a hint say when it isn't the best move?** In medium job 812, after `off B` and `rock`,
   following the hints takes 3.00 parts on average, while `on B` brings that to 2.67. The hint gives no
   warning. You've already settled that a hint never puts a part back to listen, so this is only its
   price. Three of the 40,000 moves beat the hint, all by putting a part back.

## 2027-01-07, second review, at e3cdb95
**No bug found**, and nothing new for the owner to decide. The two questions above still stand.

What I tried, on the built program, where the first review hadn't looked:
- The owner's 19 given cases. Fifteen match exactly. The other four are the old ones that turns.jsonl
  replaces, and they differ only by `Not needed.`
- Whether the mechanic is the best, beyond the 42 machines in the tests. In 10,000 jobs of each
  difficulty, par was the fewest parts that an exhaustive search found, and the time for "Knowing the
  answer" was right. In the replays of 1,000 easy and 400 medium jobs, no other move would have taken
  off fewer parts on average, or as few and been quicker. Neither search puts a part back to listen.
- Fairness, in those 30,000 jobs. The mechanic's luck averaged zero, within sampling error, and the
  hole's place in the chart showed no drift or link from one job to the next.
- The whole wording of 120,000 hints after random play and of 27,000 replayed moves, and the picture
  from `look` after each of those random moves, against a separate model.
- Playing each of those 3,000 games again with parts' names, the other words for commands, and
  reviews, notes and mistakes in between. The results, hints and final review were the same.
- The five-second limit at its worst. I timed par in 30,000 hard jobs, and gave each of the slowest 60
  eight games of 1,000 moves that keep reaching new positions. The slowest review took 0.2 s.
- A real terminal: Ctrl-C, Ctrl-D in the middle of a line, arrow keys, a paste, stopping and resuming,
  a resize, a hang-up, and over ten minutes of thinking. Also non-blocking pipes, with a reader that
  stalls for 70 s.
- `give up` with the screw already in, giving up twice, and `next` twice. Reaching a job by `next`
  gives the same sheet as `--job`, for 200 jobs of each difficulty, and 500 random starts all differed.
