Job 2 (medium): a sewing machine

+---------------+ +---------------+ +---------------------+ +---------------+
| A arm cover   | | B end cap     | | C belt guard        | | D bed plate   |
+-------- 2:00 -+ +-------- 0:45 -+ +-------------- 2:30 -+ +-------- 0:30 -+
        :          vvv      vvv             :           :           :
+---------------------+ +---------------------------+ +---------------------+
| E take-up arm       | | F shuttle                 | | G dial              |
+-------------- 1:45 -+ +-------------------- 1:30 -+ +-------------- 0:45 -+
        :           :       vvv            vvv                  vvv
+---------------+ +---------------+ +---------------+ +---------------------+
| H bobbin case | | I needle bar  | | J feed dog    | | K motor pad         |
+-------- 1:30 -+ +-------- 2:15 -+ +-------- 1:15 -+ +-------------- 2:15 -+
A part covers those below it.  vvv presses on it   : only covers it

Part           Sound  Tilt  Rock  Shake  Pressed by
E take-up arm  clack  E1    E2    .      B end cap
F shuttle      ping   F1    F2    .      B end cap
G dial         clack  G1    .     G2
H bobbin case  clack  H1    H2    .
I needle bar   ping   .     .     I1     F shuttle
J feed dog     ping   J1    .     J2     F shuttle
K motor pad    thud   .     K1    K2     G dial

> tilt
You tilt the sewing machine. CLACK! Something plastic is loose.
[0 parts taken off, 0:10]

> off A
You take off A arm cover. Nothing is missing from it.
[1 part taken off, 2:10]

> off B
You take off B end cap. Nothing is missing from it.
Now uncovered: E take-up arm.
No longer pressed: E take-up arm and F shuttle.
[2 parts taken off, 2:55]

> off E
You take off E take-up arm. Nothing is missing from it.
Now uncovered: H bobbin case.
[3 parts taken off, 4:40]

> fit H1
You try hole H1. The screw goes in!
Type close to reassemble the sewing machine.
[3 parts taken off, 5:00]

> on A
E take-up arm must go back before A arm cover.

> on E
You replace E take-up arm. It's back in place.
[3 parts taken off, 6:45]

> on A
You replace A arm cover. It's back in place.
[3 parts taken off, 8:45]

> on B
You replace B end cap. It's back in place.
Nothing rattles, and the line starts up again.

The screw came from hole H1, in H bobbin case.
Here's how a careful mechanic would have found it, without being told:

  tilt    A clack would mean G1 or H1. Silence would leave 11 holes.
          -> CLACK! Something plastic is loose.
  off C   C belt guard is in the way of 1 of the 2 possible holes.
  off D   D bed plate is in the way of 1 of the 2 possible holes.
  fit G1  It's one of 2 possible holes, and it's within reach.
          -> There's a screw in there already.
  off A   A arm cover is in the way of H1, the only hole left.
  off B   B end cap is in the way of H1, the only hole left.
  off E   E take-up arm is in the way of H1, the only hole left.
  fit H1  It's the only hole that fits the evidence.
          -> The screw goes in!
  close

                    Parts off   Time
You                         3   9:30
The mechanic                5  15:50
Knowing the answer          3   9:20

You beat the mechanic by 2 parts. Your hunch paid off!

This job: par 3.15, choices +0.50, luck -0.65, 0 hinted.
Type review to see each move.

Type next for another job, or quit.

> review
Figures are parts taken off, so less is better.
Move    Choice   Luck  Forecast
start                      3.15
tilt      0.00  +0.35      3.50
off A    +0.50   0.00      4.00  Better: off C.
off B     0.00   0.00      4.00
off E     0.00   0.00      4.00
fit H1    0.00  -1.00      3.00
This job: par 3.15, choices +0.50, luck -0.65, 0 hinted.

