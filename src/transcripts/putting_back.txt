Job 5 (medium): a coffee machine

+---------------------+ +---------------+ +---------------+ +---------------+
| A tank cover        | | B back panel  | | C cup shelf   | | D lid         |
+-------------- 1:15 -+ +-------- 1:30 -+ +-------- 0:30 -+ +-------- 1:45 -+
          vvv             :        :          vvv       :          vvv
+---------------------------+ +---------------------+ +---------------------+
| E steam pipe              | | F flow meter        | | G valve seat        |
+-------------------- 1:45 -+ +-------------- 2:30 -+ +-------------- 2:30 -+
           :             vvv       :           :       vvv          :
+---------------------+ +---------------+ +---------------+ +---------------+
| H float             | | I pump        | | J boiler      | | K brew unit   |
+-------------- 2:15 -+ +-------- 0:30 -+ +-------- 1:45 -+ +-------- 2:00 -+
A part covers those below it.  vvv presses on it   : only covers it

Part          Sound  Tilt  Rock  Shake  Pressed by
E steam pipe  ping   .     E1    E2     A tank cover
F flow meter  clack  F1    F2    .      C cup shelf
G valve seat  thud   G1    .     G2     D lid
H float       clack  H1    H2    .
I pump        ping   I1    .     I2     E steam pipe
J boiler      ping   J1    .     J2     G valve seat
K brew unit   clack  .     K1    .

> off A
You take off A tank cover. Nothing is missing from it.
No longer pressed: E steam pipe.
[1 part taken off, 1:15]

> off B
You take off B back panel. Nothing is missing from it.
Now uncovered: E steam pipe.
[2 parts taken off, 2:45]

> off E
You take off E steam pipe. Hole E2 is empty!
Now uncovered: H float.
No longer pressed: I pump.
Put the part back on, and then fit the screw.
[3 parts taken off, 4:30]

> off H
You take off H float. Nothing is missing from it.
[4 parts taken off, 6:45]

> hint
The mechanic suggests: on H
The hole is E2, and its part has to go back.

> on H
You replace H float. It's back in place.
[4 parts taken off, 9:00]

> hint
The mechanic suggests: on E
The hole is E2, and its part has to go back.

> on E
You replace E steam pipe. It's back in place.
[4 parts taken off, 10:45]

> hint
The mechanic suggests: fit E2
It's the only hole that fits the evidence.

> review
Figures are parts taken off, so less is better.
Move   Choice   Luck  Forecast
start                     4.15
off A    0.00   0.00      4.15
off B   +0.16   0.00      4.31  Better: rock.
off E   +0.31  -1.62      3.00  Better: rock. Not needed.
off H   +1.00   0.00      4.00  Better: on E. Not needed.
on H     0.00   0.00      4.00  Hinted.
on E     0.00   0.00      4.00  Hinted.
This job: par 4.15, choices +1.47, luck -1.62, 2 hinted.

> give up
The screw came from hole E2, in E steam pipe.
Here's how a careful mechanic would have found it, without being told:

  rock    A clack would mean H2 or K1. Silence would leave 11 holes.
          -> Silence.
  tilt    A clack would mean H1. Silence would leave 10 holes.
          -> Silence.
  off C   C cup shelf is in the way of 8 of the 10 possible holes, and it
          keeps F flow meter quiet.
  tilt    A clack would mean F1. Silence would leave 9 holes.
          -> Silence.
  rock    A clack would mean F2. Silence would leave 8 holes.
          -> Silence.
  off A   A tank cover is in the way of 4 of the 8 possible holes, and it
          keeps E steam pipe quiet.
  rock    A ping would mean E1. Silence would leave 7 holes.
          -> Silence.
  shake   A ping would mean E2. Silence would leave 6 holes.
          -> PING! Something metal is loose.
  off B   B back panel is in the way of E2, the only hole left.
  fit E2  It's the only hole that fits the evidence.
          -> The screw goes in!
  close

                    Parts off   Time
You (unfinished)            4  10:45
The mechanic                3   7:50
Knowing the answer          2   5:50

This job: par 4.15, choices +1.47, luck -1.62, 2 hinted.
Type review to see each move.

Type next for another job, or quit.

> look
Job 5 (medium): a coffee machine

                                          +---------------+ +---------------+
  (A is off)              (B is off)      | C cup shelf   | | D lid         |
                                          +-------- 0:30 -+ +-------- 1:45 -+
                                              vvv       :          vvv
+---------------------------+ +---------------------+ +---------------------+
| E steam pipe              | | F flow meter        | | G valve seat        |
+-------------------- 1:45 -+ +-------------- 2:30 -+ +-------------- 2:30 -+
           :             vvv       :           :       vvv          :
+---------------------+ +---------------+ +---------------+ +---------------+
| H float             | | I pump        | | J boiler      | | K brew unit   |
+-------------- 2:15 -+ +-------- 0:30 -+ +-------- 1:45 -+ +-------- 2:00 -+
A part covers those below it.  vvv presses on it   : only covers it

Part          Sound  Tilt  Rock  Shake  Pressed by
E steam pipe  ping   .     E1    E2
F flow meter  clack  F1    F2    .      C cup shelf
G valve seat  thud   G1    .     G2     D lid
H float       clack  H1    H2    .
I pump        ping   I1    .     I2     E steam pipe
J boiler      ping   J1    .     J2     G valve seat
K brew unit   clack  .     K1    .

> notes
off A   Nothing is missing from it.
off B   Nothing is missing from it.
off E   Hole E2 is empty!
off H   Nothing is missing from it.
on H    It's back in place.
on E    It's back in place.

1 hole fits the evidence:
Part          Sound  Tilt  Rock  Shake  Pressed by
E steam pipe  ping   .     .     E2

> review
Figures are parts taken off, so less is better.
Move   Choice   Luck  Forecast
start                     4.15
off A    0.00   0.00      4.15
off B   +0.16   0.00      4.31  Better: rock.
off E   +0.31  -1.62      3.00  Better: rock. Not needed.
off H   +1.00   0.00      4.00  Better: on E. Not needed.
on H     0.00   0.00      4.00  Hinted.
on E     0.00   0.00      4.00  Hinted.
This job: par 4.15, choices +1.47, luck -1.62, 2 hinted.

