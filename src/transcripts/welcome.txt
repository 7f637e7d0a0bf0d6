ONE SCREW LEFT OVER

The line has stopped: the machine is finished, and one screw is on the bench.
Find its hole, fit it and close up. Take off as few parts as you can.

Each screw holds one part against one motion. Without it, that motion makes
the part rattle, unless another part is pressing on it.

tilt, rock, shake  move the machine and listen (0:10)
off A              take off a part that nothing covers (its time is on its box)
on A               put a part back (the same time again)
fit E1             try the screw in a hole of an uncovered part (0:20)
close              put every part back, once the screw is in
look               show the diagram and the chart of screws
notes              show what you've found, and which holes are still possible
hint               ask the mechanic, who knows only what you know
review             see which of your moves were good, and which were lucky
give up            see the answer, and how the mechanic would have found it
next               start another job (or: next easy, next medium, next hard)
help, quit

