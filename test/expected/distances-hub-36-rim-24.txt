Hub:              36 holes, 18 on each flange
Rim:              24 holes, centre-drilled (if they face left and right, use --staggered)
Flange offset:    1/36 turn (10 deg)
Spoke angles:     1/9 turn (40 deg) to 2/9 turn (80 deg)
Shared symmetry:  6-fold
ERD:              530 mm
Flange diameter:  left 50 mm, right 50 mm
Flange distance:  left 32 mm, right 5 mm

These patterns are geometry only. Their strength and their spokes' clearance are
unknown: assess a wheel yourself before anyone rides on it.

Pattern  Spokes  Repeats  Groups  Gap  Same flange  Same lean  Degrees
      1      24        3       3    0            0          6  50 to 60

Gap          the most empty rim holes in a row
Same flange  spokes that go to the same flange as the one before them on the rim
Same lean    spokes that lean the same way as the one before them on their flange
Crosses      the cross number to give a spoke calculator, with the hub's hole count
~            rounded (a fraction of a turn is always exact)

Look at the wheel from its right side, and number all holes clockwise. Any left hub
hole can be hole 1, and right hub hole 1 is the flange offset clockwise from it.
A spoke leans forward if its rim hole is clockwise from its hub hole.

Pattern 1: 24 spokes, repeating 3 times (every 8 rim holes)
Once laced, left hub hole 1 is in line with rim hole 1.
Empty left hub holes:  2 6 8 12 14 18
Empty right hub holes: 2 5 8 11 14 17

Group  Flange  Spokes   Turn  Degrees  Crosses  Length mm  Rim holes
L1     left         6   5/36       50      2.5      250.5  3 7 11 15 19 23
L2     left         6    1/6       60        3      254.2  1 5 9 13 17 21
R1     right       12  11/72       55     2.75      250.3  2 4 6 8 10 12 14 16 18 20 22 24

Rim hole  Flange  Hub hole  Lean       Turn  Group
       1  left           4  backward    1/6  L2
       2  right          4  backward  11/72  R1
       3  left           5  backward   5/36  L1
       4  right         18  forward   11/72  R1
       5  left           1  forward     1/6  L2
       6  right          7  backward  11/72  R1
       7  left           3  forward    5/36  L1
       8  right          3  forward   11/72  R1
       9  left          10  backward    1/6  L2
      10  right         10  backward  11/72  R1
      11  left          11  backward   5/36  L1
      12  right          6  forward   11/72  R1
      13  left           7  forward     1/6  L2
      14  right         13  backward  11/72  R1
      15  left           9  forward    5/36  L1
      16  right          9  forward   11/72  R1
      17  left          16  backward    1/6  L2
      18  right         16  backward  11/72  R1
      19  left          17  backward   5/36  L1
      20  right         12  forward   11/72  R1
      21  left          13  forward     1/6  L2
      22  right          1  backward  11/72  R1
      23  left          15  forward    5/36  L1
      24  right         15  forward   11/72  R1
