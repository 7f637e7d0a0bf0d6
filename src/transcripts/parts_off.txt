Job 2 (medium): a sewing machine

+---------------+ +---------------+ +---------------------+ +---------------+
| A arm cover   | | B end cap     | | C belt guard        | | D bed plate   |
+-------- 2:00 -+ +-------- 0:45 -+ +-------------- 2:30 -+ +-------- 0:30 -+
        :          vvv      vvv             :           :           :
+---------------------+ +---------------------------+ +---------------------+
| E take-up arm       | | F shuttle                 | | G dial              |
+-------------- 1:45 -+ +-------------------- 1:30 -+ +-------------- 0:45 -+
        :           :       vvv            vvv                  vvv
+---------------+ +---------------+ +---------------+ +---------------------+
| H bobbin case | | I needle bar  | | J feed dog    | | K motor pad         |
+-------- 1:30 -+ +-------- 2:15 -+ +-------- 1:15 -+ +-------------- 2:15 -+
A part covers those below it.  vvv presses on it   : only covers it

Part           Sound  Tilt  Rock  Shake  Pressed by
E take-up arm  clack  E1    E2    .      B end cap
F shuttle      ping   F1    F2    .      B end cap
G dial         clack  G1    .     G2
H bobbin case  clack  H1    H2    .
I needle bar   ping   .     .     I1     F shuttle
J feed dog     ping   J1    .     J2     F shuttle
K motor pad    thud   .     K1    K2     G dial

> off A
You take off A arm cover. Nothing is missing from it.
[1 part taken off, 2:00]

> off B
You take off B end cap. Nothing is missing from it.
Now uncovered: E take-up arm.
No longer pressed: E take-up arm and F shuttle.
[2 parts taken off, 2:45]

> off E
You take off E take-up arm. Nothing is missing from it.
Now uncovered: H bobbin case.
[3 parts taken off, 4:30]

> off H
You take off H bobbin case. Hole H1 is empty!
Put the part back on, and then fit the screw.
[4 parts taken off, 6:00]

> look
Job 2 (medium): a sewing machine

                                    +---------------------+ +---------------+
  (A is off)        (B is off)      | C belt guard        | | D bed plate   |
                                    +-------------- 2:30 -+ +-------- 0:30 -+
                                            :           :           :
                        +---------------------------+ +---------------------+
  (E is off)            | F shuttle                 | | G dial              |
                        +-------------------- 1:30 -+ +-------------- 0:45 -+
                            vvv            vvv                  vvv
                  +---------------+ +---------------+ +---------------------+
  (H is off)      | I needle bar  | | J feed dog    | | K motor pad         |
                  +-------- 2:15 -+ +-------- 1:15 -+ +-------------- 2:15 -+
A part covers those below it.  vvv presses on it   : only covers it

Part           Sound  Tilt  Rock  Shake  Pressed by
E take-up arm  clack  E1    E2    .      (this part is off)
F shuttle      ping   F1    F2    .
G dial         clack  G1    .     G2
H bobbin case  clack  H1    H2    .      (this part is off)
I needle bar   ping   .     .     I1     F shuttle
J feed dog     ping   J1    .     J2     F shuttle
K motor pad    thud   .     K1    K2     G dial

> notes
off A   Nothing is missing from it.
off B   Nothing is missing from it.
off E   Nothing is missing from it.
off H   Hole H1 is empty!

1 hole fits the evidence:
Part           Sound  Tilt  Rock  Shake  Pressed by
H bobbin case  clack  H1    .     .      (this part is off)

> hint
The mechanic suggests: on H
The hole is H1, and its part has to go back.

> on H
You replace H bobbin case. It's back in place.
[4 parts taken off, 7:30]

> hint
The mechanic suggests: fit H1
It's the only hole that fits the evidence.

