Hub:              12 holes, 6 on each flange
Rim:              24 holes, staggered (hole 1 has to face left)
Flange offset:    1/24 turn (15 deg)
Spoke angles:     0 turn (0 deg) to 1/12 turn (30 deg)
Shared symmetry:  6-fold
ERD:              388.5 mm
Flange diameter:  left 44.5 mm, right 90 mm
Flange distance:  left 32.4 mm, right 12 mm

These patterns are geometry only. Their strength and their spokes' clearance are
unknown: assess a wheel yourself before anyone rides on it.

Pattern  Spokes  Repeats  Groups  Gap  Same flange  Same lean  Degrees
      1      12        6       2    2            0          0  0
      2      12        3       2    2            6          0  15

Gap          the most empty rim holes in a row
Same flange  spokes that go to the same flange as the one before them on the rim
Same lean    spokes that lean the same way as the one before them on their flange
Crosses      the cross number to give a spoke calculator, with the hub's hole count
~            rounded (a fraction of a turn is always exact)

Look at the wheel from its right side, and number all holes clockwise. Any left hub
hole can be hole 1, and right hub hole 1 is the flange offset clockwise from it.
A spoke leans forward if its rim hole is clockwise from its hub hole.

Pattern 1: 12 spokes, repeating 6 times (every 4 rim holes)
Once laced, left hub hole 1 is in line with rim hole 1.
Empty left hub holes:  none
Empty right hub holes: none
Note: every left spoke is radial, so that flange can't drive or brake the rim.
Note: every right spoke is radial, so that flange can't drive or brake the rim.

Group  Flange  Spokes  Turn  Degrees  Crosses  Length mm  Rim holes
L1     left         6     0        0        0      173.8  1 5 9 13 17 21
R1     right        6     0        0        0      148.5  2 6 10 14 18 22

Rim hole  Flange  Hub hole  Lean    Turn  Group
       1  left           1  radial     0  L1
       2  right          1  radial     0  R1
       3  empty
       4  empty
       5  left           2  radial     0  L1
       6  right          2  radial     0  R1
       7  empty
       8  empty
       9  left           3  radial     0  L1
      10  right          3  radial     0  R1
      11  empty
      12  empty
      13  left           4  radial     0  L1
      14  right          4  radial     0  R1
      15  empty
      16  empty
      17  left           5  radial     0  L1
      18  right          5  radial     0  R1
      19  empty
      20  empty
      21  left           6  radial     0  L1
      22  right          6  radial     0  R1
      23  empty
      24  empty

Pattern 2: 12 spokes, repeating 3 times (every 8 rim holes)
Once laced, left hub hole 1 is 1/24 turn (15 deg) clockwise from rim hole 1.
Empty left hub holes:  none
Empty right hub holes: none

Group  Flange  Spokes  Turn  Degrees  Crosses  Length mm  Rim holes
L1     left         6  1/24       15     0.25      174.7  1 7 9 15 17 23
R1     right        6  1/24       15     0.25      150.5  4 6 12 14 20 22

Rim hole  Flange  Hub hole  Lean      Turn  Group
       1  left           1  backward  1/24  L1
       2  empty
       3  empty
       4  right          1  forward   1/24  R1
       5  empty
       6  right          2  backward  1/24  R1
       7  left           2  forward   1/24  L1
       8  empty
       9  left           3  backward  1/24  L1
      10  empty
      11  empty
      12  right          3  forward   1/24  R1
      13  empty
      14  right          4  backward  1/24  R1
      15  left           4  forward   1/24  L1
      16  empty
      17  left           5  backward  1/24  L1
      18  empty
      19  empty
      20  right          5  forward   1/24  R1
      21  empty
      22  right          6  backward  1/24  R1
      23  left           6  forward   1/24  L1
      24  empty
