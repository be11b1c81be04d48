Hub:              12 holes, 6 on each flange
Rim:              18 holes, centre-drilled (if they face left and right, use --staggered)
Flange offset:    0 turn (0 deg)
Spoke angles:     1/36 turn (10 deg) to 1/36 turn (10 deg)
Shared symmetry:  6-fold

These patterns are geometry only. Their strength and their spokes' clearance are
unknown: assess a wheel yourself before anyone rides on it.

Pattern  Spokes  Repeats  Groups  Gap  Same flange  Same lean  Degrees
      1      12        3       2    1            6          0  10

Gap          the most empty rim holes in a row
Same flange  spokes that go to the same flange as the one before them on the rim
Same lean    spokes that lean the same way as the one before them on their flange
Crosses      the cross number to give a spoke calculator, with the hub's hole count
~            rounded (a fraction of a turn is always exact)

Look at the wheel from its right side, and number all holes clockwise. Any left hub
hole can be hole 1, and right hub hole 1 is the flange offset clockwise from it.
A spoke leans forward if its rim hole is clockwise from its hub hole.

Pattern 1: 12 spokes, repeating 3 times (every 6 rim holes)
Once laced, left hub hole 1 is 1/36 turn (10 deg) clockwise from rim hole 1.
Empty left hub holes:  none
Empty right hub holes: none

Group  Flange  Spokes  Turn  Degrees  Crosses  Rim holes
L1     left         6  1/36       10   ~0.167  1 5 7 11 13 17
R1     right        6  1/36       10   ~0.167  2 4 8 10 14 16

Rim hole  Flange  Hub hole  Lean      Turn  Group
       1  left           1  backward  1/36  L1
       2  right          1  forward   1/36  R1
       3  empty
       4  right          2  backward  1/36  R1
       5  left           2  forward   1/36  L1
       6  empty
       7  left           3  backward  1/36  L1
       8  right          3  forward   1/36  R1
       9  empty
      10  right          4  backward  1/36  R1
      11  left           4  forward   1/36  L1
      12  empty
      13  left           5  backward  1/36  L1
      14  right          5  forward   1/36  R1
      15  empty
      16  right          6  backward  1/36  R1
      17  left           6  forward   1/36  L1
      18  empty
