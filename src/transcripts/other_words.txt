Job 5 (easy): a coffee machine

+---------------+ +---------------------+ +---------------------------------+
| A back panel  | | B cup shelf         | | C tank cover                    |
+-------- 1:15 -+ +-------------- 1:30 -+ +-------------------------- 0:30 -+
        :                vvv          :          vvv               vvv
+---------------+ +---------------+ +---------------------+ +---------------+
| D brew unit   | | E gasket      | | F float             | | G flow meter  |
+-------- 0:45 -+ +-------- 2:00 -+ +-------------- 1:00 -+ +-------- 2:30 -+
A part covers those below it.  vvv presses on it   : only covers it

Part          Sound  Tilt  Rock  Shake  Pressed by
D brew unit   clack  .     D1    .
E gasket      thud   .     E1    E2     B cup shelf
F float       clack  .     F1    F2     C tank cover
G flow meter  clack  G1    .     G2     C tank cover

>   REMOVE  Cup Shelf 
You take off B cup shelf. Nothing is missing from it.
Now uncovered: E gasket.
No longer pressed: E gasket.
[1 part taken off, 1:30]

> off e gasket
You take off E gasket. Hole E1 is empty!
Put the part back on, and then fit the screw.
[2 parts taken off, 3:30]

> replace gasket
You replace E gasket. It's back in place.
[2 parts taken off, 5:30]

> 
> try e2
You try hole E2. There's a screw in there already.
[2 parts taken off, 5:50]

> Try E1
You try hole E1. The screw goes in!
Type close to reassemble the coffee machine.
[2 parts taken off, 6:10]

> reassemble
You put the parts back, from the bottom up.
Nothing rattles, and the line starts up again.

The screw came from hole E1, in E gasket.
Here's how a careful mechanic would have found it, without being told:

  rock    A clack would mean D1. Silence would leave 6 holes.
          -> Silence.
  off C   C tank cover is in the way of 4 of the 6 possible holes, and it
          keeps F float and G flow meter quiet.
  shake   A clack would mean F2 or G2. Silence would leave 4 holes.
          -> Silence.
  tilt    A clack would mean G1. Silence would leave 3 holes.
          -> Silence.
  off B   B cup shelf is in the way of every hole that's still possible, and
          it keeps E gasket quiet.
  rock    A clack would mean F1. A thud would mean E1. Silence would leave 1
          hole.
          -> THUD! Something rubber is loose.
  fit E1  It's the only hole that fits the evidence.
          -> The screw goes in!
  close

                    Parts off  Time
You                         2  7:40
The mechanic                2  5:00
Knowing the answer          1  3:20

You matched the mechanic on parts, but took 2:40 longer.

This job: par 1.57, choices +1.14, luck -0.71, 0 hinted.
Type review to see each move.

Type next for another job, or quit.

> review
Figures are parts taken off, so less is better.
Move    Choice   Luck  Forecast
start                      1.57
off B    +0.14   0.00      1.71  Better: rock.
off E    +1.00  -0.71      2.00  Better: rock. Not needed.
on E      0.00   0.00      2.00
fit E2    0.00   0.00      2.00  Nothing to learn.
fit E1    0.00   0.00      2.00
This job: par 1.57, choices +1.14, luck -0.71, 0 hinted.

> ?
tilt, rock, shake  move the machine and listen (0:10)
off A              take off a part that nothing covers (its time is on its box)
on A               put a part back (the same time again)
fit E1             try the screw in a hole of an uncovered part (0:20)
close              put every part back, once the screw is in
look               show the diagram and the chart of screws
notes              show what you've found, and which holes are still possible
hint               ask the mechanic, who knows only what you know
review             see which of your moves were good, and which were lucky
give up            see the answer, and how the mechanic would have found it
next               start another job (or: next easy, next medium, next hard)
help, quit

> exit
You hang up your apron.

> look
