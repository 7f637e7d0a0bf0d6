# One Screw Left Over

This is a diagnosis puzzle for the terminal. A machine is finished, and one screw is still on the
bench. You tilt, rock and shake the machine, work out from the rattles which hole is empty, and reach
it by taking off as few parts as you can. Then you see how a careful mechanic would have done it.

## Playing a job

Build the game with `stet build`, and start it with `tmp/main`, which gives you a random job of medium
difficulty. You can also choose a job by its number, and make it `easy`, `medium` or `hard`:

    $ tmp/main --job 5 --difficulty easy

The game opens with a welcome and the list of commands, which are left out here. All the rest of its
output follows. The lines that you type are shown after `>`, though the game prints no prompt.

    Job 5 (easy): a coffee machine

    +---------------+ +---------------------+ +---------------------------------+
    | A back panel  | | B cup shelf         | | C tank cover                    |
    +-------- 1:15 -+ +-------------- 1:30 -+ +-------------------------- 0:30 -+
            :                vvv          :          vvv               vvv
    +---------------+ +---------------+ +---------------------+ +---------------+
    | D brew unit   | | E gasket      | | F float             | | G flow meter  |
    +-------- 0:45 -+ +-------- 2:00 -+ +-------------- 1:00 -+ +-------- 2:30 -+
    A part covers those below it.  vvv presses on it   : only covers it

    Part          Sound  Tilt  Rock  Shake  Pressed by
    D brew unit   clack  .     D1    .
    E gasket      thud   .     E1    E2     B cup shelf
    F float       clack  .     F1    F2     C tank cover
    G flow meter  clack  G1    .     G2     C tank cover

Each screw holds one part against one motion. If E1 is the empty hole, the gasket thuds when you rock
the machine, but only once the cup shelf has stopped pressing on it. A part that's merely covered still
rattles. You hear what the loose part is made of, and not which part it is. This player starts by
taking off both of the covers that press on something.

    > off C
    You take off C tank cover. Nothing is missing from it.
    Now uncovered: G flow meter.
    No longer pressed: F float and G flow meter.
    [1 part taken off, 0:30]

    > off B
    You take off B cup shelf. Nothing is missing from it.
    Now uncovered: E gasket and F float.
    No longer pressed: E gasket.
    [2 parts taken off, 2:00]

    > rock
    You rock the coffee machine. THUD! Something rubber is loose.
    [2 parts taken off, 2:10]

    > fit E1
    You try hole E1. The screw goes in!
    Type close to reassemble the coffee machine.
    [2 parts taken off, 2:30]

Closing up finishes the job and brings the debrief, in which the mechanic does the same job from the
start. For both of you, fewer parts is better, and time breaks a tie. A part that comes off twice
counts twice. The mechanic plays the odds, so a hunch can beat them.

    > close
    You put the parts back, from the bottom up.
    Nothing rattles, and the line starts up again.

    The screw came from hole E1, in E gasket.
    Here's how a careful mechanic would have found it, without being told:

      rock    A clack would mean D1. Silence would leave 6 holes.
              -> Silence.
      off C   C tank cover is in the way of 4 of the 6 possible holes, and it
              keeps F float and G flow meter quiet.
      shake   A clack would mean F2 or G2. Silence would leave 4 holes.
              -> Silence.
      tilt    A clack would mean G1. Silence would leave 3 holes.
              -> Silence.
      off B   B cup shelf is in the way of every hole that's still possible, and
              it keeps E gasket quiet.
      rock    A clack would mean F1. A thud would mean E1. Silence would leave 1
              hole.
              -> THUD! Something rubber is loose.
      fit E1  It's the only hole that fits the evidence.
              -> The screw goes in!
      close

                        Parts off  Time
    You                         2  4:30
    The mechanic                2  5:00
    Knowing the answer          1  3:20

    You matched the mechanic on parts, and were 0:30 quicker!

    This job: par 1.57, choices +0.57, luck -0.14, 0 hinted.
    Type review to see each move.

    Type next for another job, or quit.

A review tells your choices from your luck.

    > review
    Figures are parts taken off, so less is better.
    Move    Choice   Luck  Forecast
    start                      1.57
    off C    +0.29   0.00      1.86  Better: rock. Not needed.
    off B    +0.28   0.00      2.14  Better: rock.
    rock      0.00  -0.14      2.00
    fit E1    0.00   0.00      2.00
    This job: par 1.57, choices +0.57, luck -0.14, 0 hinted.

The *forecast* is the parts that you've taken off, plus the average number more that following the
hints would take off, and *par* is the forecast at the start. A move's *choice* is how much it would
change the forecast on average, over the holes that were possible. Its *luck* is the rest of the
change. Luck evens out over many jobs, so totals are kept until you quit.

`Better:` gives the move that the mechanic would have made. `Not needed.` marks a removal that someone
who knew the answer wouldn't have made. During a job it appears only once your own moves have shown
that, but after you finish or give up, every spare removal has it.

## Commands

| Type | To | Time |
|-|-|-|
| `tilt`, `rock`, `shake` | move the machine and listen | 0:10 |
| `off A` | take off a part that nothing covers, and see if one of its screws was missing | on its box |
| `on A` | put a part back | the same again |
| `fit E1` | try the screw in a hole, whose part has to be in place and uncovered | 0:20 |
| `close` | put every part back, once the screw is in | each part's |
| `look`, `notes` | see the machine, or your findings and the holes that are still possible | |
| `hint` | ask the mechanic, who knows only what you know | |
| `review` | see which of your moves were good, and which were lucky, during or after a job | |
| `give up` | end the job, and see the answer and the debrief | |
| `next`, `next hard` | start the following job, at the same difficulty or the one that you name | |
| `help`, `quit` | list the commands, or leave the game | |

## What's proved

`stet prove` shows that these hold for every machine and every way of playing.

- **The game follows its rules.** It makes the move that you ask for just when that's allowed, and
  the score counts every removal and every move's time. A refused move changes nothing. A job is
  finished just when the screw is in its own hole and every part is on.
- **The game never cheats.** The empty hole never moves, and each rattle follows from it and the parts
  in place. The possible holes are just those that fit what you've seen and heard.
- **Nobody peeks.** Only a move's result and `give up` tell you anything new about the empty hole. A
  hint or a review doesn't, and the mechanic's replay starts with nothing known and follows the hints.
  A job's number does decide its answer, but once the job has started the game uses it only as a label.
- **The hints finish the job,** from wherever you've got to, and each is a move that you can make.
- **A review adds up.** Par plus choices plus luck is exactly the last forecast, which is the number
  of parts that you took off once the screw is in. When a move is scored, its choice depends only on
  what you knew before it, and the move that the hint suggests scores 0.00.
- **`Not needed.` marks the right rows.** They're the ones that take a part off again, or take off one
  that's in the way of no possible hole. Once a job is over, only the real hole is possible. Once the
  screw is in, the unmarked removals are as many as the parts for "Knowing the answer".

The proofs start once a line has been read as a command, and stop at the game's state. They show that
a reply gives nothing away, but not that its words and pictures are right, that it comes quickly, or
that the game never crashes. They rely on checks that are made as the game runs: that each machine is
well formed, that the moves in a review could have happened, and that indexes and sums are in range.

## What's only tested

`stet test --scripts` tries these on examples and on generated jobs.

- The game reads your commands, words its replies and draws its pictures correctly. Replies fit 80
  columns, and the exit codes are right.
- From the start of a job, the mechanic takes off as few parts on average as an exhaustive search
  does, on 42 machines. On the 40 easy and medium ones, the mechanic is as quick too. Once you've
  strayed from the hints, they aren't always the best.
- Forecasts, and the averages behind a choice, are what playing out the hints gives. This is compared
  on easy and medium jobs, and at the start of one hard job.
- A review has the right rows, each with its own move's figures and other remarks, and the right
  totals. Giving up only adds `Not needed.` to it. Reviewing 1,000 moves in a hard job takes under five
  seconds.
- The time for "Knowing the answer" is right, and parts count for more than time.
- Machines fill their rows, and have screws in every part but the covers. A number always gives the
  same job, and 210 numbers are pinned for each difficulty.
- Every hole is as likely to be the empty one, whatever the machine looks like. This is counted over
  5,000 jobs of each difficulty, so a slight bias could pass.

[NOTES.md](NOTES.md) has the rules that must always hold, and the game's finer points.
