Job 5 (easy): a coffee machine

+---------------+ +---------------------+ +---------------------------------+
| A back panel  | | B cup shelf         | | C tank cover                    |
+-------- 1:15 -+ +-------------- 1:30 -+ +-------------------------- 0:30 -+
        :                vvv          :          vvv               vvv
+---------------+ +---------------+ +---------------------+ +---------------+
| D brew unit   | | E gasket      | | F float             | | G flow meter  |
+-------- 0:45 -+ +-------- 2:00 -+ +-------------- 1:00 -+ +-------- 2:30 -+
A part covers those below it.  vvv presses on it   : only covers it

Part          Sound  Tilt  Rock  Shake  Pressed by
D brew unit   clack  .     D1    .
E gasket      thud   .     E1    E2     B cup shelf
F float       clack  .     F1    F2     C tank cover
G flow meter  clack  G1    .     G2     C tank cover

> off
Name one part in the diagram, by its letter or its name, as in: off A

> off Z
Name one part in the diagram, by its letter or its name, as in: off A

> fit A1
Name one hole in the chart, by its letter and number, as in: fit E1

> fit E3
Name one hole in the chart, by its letter and number, as in: fit E1

> next week
Type next by itself, or with easy, medium or hard.

> notes
7 holes fit the evidence:
Part          Sound  Tilt  Rock  Shake  Pressed by
D brew unit   clack  .     D1    .
E gasket      thud   .     E1    E2     B cup shelf
F float       clack  .     F1    F2     C tank cover
G flow meter  clack  G1    .     G2     C tank cover

> review
Figures are parts taken off, so less is better.
Move   Choice  Luck  Forecast
start                    1.57
This job: par 1.57, choices 0.00, luck 0.00, 0 hinted.

> quit
You hang up your apron.

> look
