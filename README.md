# One Screw Left Over

A diagnosis puzzle for the terminal. The machine is finished, and one screw is still on the bench.
Tilt, rock and shake the machine, work out which hole is empty, and reach it by taking off as few
parts as you can. Then see how a careful mechanic would have done it.

    stet build                            # writes tmp/main
    tmp/main                              # a random job
    tmp/main --job 5 --difficulty easy    # the one below. There's also medium and hard

## How to play

    +---------------+ +---------------------+ +---------------------------------+
    | A back panel  | | B cup shelf         | | C tank cover                    |
    +-------- 1:15 -+ +-------------- 1:30 -+ +-------------------------- 0:30 -+
            :                vvv          :          vvv               vvv
    +---------------+ +---------------+ +---------------------+ +---------------+
    | D brew unit   | | E gasket      | | F float             | | G flow meter  |
    +-------- 0:45 -+ +-------- 2:00 -+ +-------------- 1:00 -+ +-------- 2:30 -+

    Part          Sound  Tilt  Rock  Shake  Pressed by
    D brew unit   clack  .     D1    .
    E gasket      thud   .     E1    E2     B cup shelf
    F float       clack  .     F1    F2     C tank cover
    G flow meter  clack  G1    .     G2     C tank cover

Each screw holds one part against one motion. If E1 is missing, the gasket thuds when you rock the
machine, but only once the cup shelf has stopped pressing on it (`vvv`). A part that's merely
covered (`:`) still rattles. A lucky player finishes this job with `off B`, `rock`, `fit E1`, `close`.

| Type | To | Time |
|-|-|-|
| `tilt`, `rock`, `shake` | move the machine and listen | 0:10 |
| `off A` | take off a part that nothing covers, and see if one of its screws was missing | on its box |
| `on A` | put a part back | the same again |
| `fit E1` | try the screw in a hole, whose part has to be in place and uncovered | 0:20 |
| `close` | put every part back, once the screw is in | each part's |
| `look`, `notes` | see the machine, or your findings and the holes that are still possible | |
| `hint` | ask the mechanic, who knows only what you know | |
| `review` | see which of your moves were good, and which were lucky, during or after a job | |
| `give up`, `next`, `help`, `quit` | `next hard` also changes the difficulty | |

Fewer parts wins, and time breaks a tie. The mechanic plays the odds, so a hunch can beat them.
To tell whether it was a good one, type `review`. This is that lucky player's:

    Figures are parts taken off, so less is better.
    Move    Choice   Luck  Forecast
    start                      1.57
    off B    +0.14   0.00      1.71  Better: rock.
    rock      0.00  -0.71      1.00
    fit E1    0.00   0.00      1.00
    This job: par 1.57, choices +0.14, luck -0.71, 0 hinted.

The *forecast* is the parts that you've taken off, plus the average number more that following the
hints would take off, and *par* is the forecast at the start. A move's *choice* is how much it would
change the forecast on average, over the holes that were possible. Its *luck* is the rest of the
change. Luck evens out over many jobs, so totals are kept until you quit.

An `off` row says `Not needed.` if someone who knew the answer wouldn't have made that removal, because
the part isn't in the way of the empty hole, or you had already taken it off. Had that player begun
with `off C`, its row would read:

    off C    +0.29   0.00      1.86  Better: rock. Not needed.

During a job, a review never tells you more than your own moves have. So until you've found the hole,
a part's first removal is marked only if it's in the way of none of the holes still possible. If you
give up, the debrief names the hole, and from then until `next` every spare removal is marked.

## What's proved
**The machine** (src/bench.stet, src/job.stet)
- No part is ever off while one that covers it is on. A move is refused just when the rules forbid
  it, and then the job is unchanged.
- A move that's allowed is carried out: the part that it names, and no other, comes off or goes on.
- No move changes which hole is empty. The machine rattles just when the loose part is in place,
  unpressed and moved the way that its screw held it, and the sound is that part's.
- The list of possible holes starts with all of them and always has the real one. A move drops just
  the holes that would have given a different result.
- The screw fits only its own hole, and then stays in. Closing up puts every part back.
- The score counts every removal, even of a part that has been off before, and the time of every
  move, as in the table above.

**The commands** (src/session.stet)
- The game makes the move that you ask for, if it's allowed, and never swaps the machine or the answer
  during a job.
- A refused move, a line that isn't understood, `look`, `notes`, `review` and `help` change nothing.
  `hint` changes only the record of when you had hints.
- Only `next` changes the totals of earlier jobs. The job that you leave counts just if you made a move.
- A job ends just when the screw is in and every part is on, or by `give up`, `next` or `quit`.

**The mechanic** (src/mechanic.stet, src/secrecy.stet, src/debrief.stet)
- Nobody peeks. Only a move's result and `give up` tell you anything new about the empty hole. All else
  that's said about a job follows from what you've seen and heard, when you had hints, and your totals.
  Once a job has started, its number is only a label, and isn't used to work out the answer.
- There's a suggestion until the job is done, and it's always allowed. From wherever you've got to,
  following the suggestions finishes the job, in at most three moves for each part and one for each
  possible hole.
- The search for a suggestion ends, and could crash only if a cost overflowed or it ran out of stack
  or memory.
- The replay starts with the same machine and answer, and nothing known. It makes only the suggested
  moves until the screw is in, and then closes up.

**The review** (src/review.stet, src/odds.stet, src/outlook.stet)
- Par plus choices plus luck is exactly the last forecast. Once the screw is in, that's the number of
  parts that you took off.
- A move's choice depends only on the move and the position before it, and the move that the hint
  suggests scores 0.00. That's proved of scoring one move. Going back through your moves, and giving
  each row its own score, is only tested.
- During a job, a row is marked `Not needed.` just if it takes off a part that an earlier row took off,
  or one that's in the way of no hole that's still possible. So a part in the way of the real hole is
  never marked the first time that it comes off.
- Once a job is finished or given up, the unmarked `off` rows are exactly the first ones for parts in
  the way of the real hole.
- Once the screw is in, the unmarked removals are exactly as many as the parts for "Knowing the
  answer", which are those in the way of the real hole.
- Until you give up, a review gives nothing away about the empty hole. It's one of the replies that
  "Nobody peeks" covers.

The proofs start once a line has been read as a command, and stop at the game's state. They show that
a reply gives nothing away, but not that its words and pictures are right. They don't show that the
game never crashes, and don't cover how long a reply takes, or the reading and printing in
src/main.stet.

## What's only tested
- Reading your commands, and putting the results, the hints and the debrief into words and pictures.
  On generated machines, the picture and the chart are read back, and the holes that would have given
  the same replies are compared with the list of possible ones.
- From the start of a job, no way of playing takes off fewer parts on average than the mechanic. This
  is compared with an exhaustive search, on 42 machines. On the 40 easy and medium ones, no way that
  takes off as few is quicker either. Once you've strayed from the hints, they aren't always the best.
- Forecasts and prospects are what playing out the hints gives, for each possible hole. This is
  compared on generated easy and medium jobs, and at the start of one hard job.
- Which moves get a row in a review, their remarks other than `Not needed.`, and the sums over several
  jobs. A review of 1,000 moves in a hard job takes under five seconds.
- Giving up changes nothing in a review, except to add `Not needed.` to some rows.
- The time for "Knowing the answer", and that parts count for more than time.
- Every hole is as likely to be the empty one, whatever the machine looks like. This is counted over
  5,000 jobs of each difficulty, so a slight bias could pass.
- A job's number always gives the same job. 210 numbers are pinned for each difficulty.
- Generated machines fill their rows, and have screws in every part but the covers.
- Replies fit 80 columns, at every difficulty, and the exit codes are right.

## What's checked at run time
- As a machine is built: its parts have a width and are listed from the top down, each hole is in one
  of them, and a part presses only on one that it lies directly on. The proofs rely on this.
- As a review goes through your notes: each move was allowed, and could have had its result.
- That a move names a part or a hole that the machine has, and any other index or arithmetic that the
  compiler couldn't prove safe.
