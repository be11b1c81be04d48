Hub:              12 holes, 6 on each flange
Rim:              24 holes, staggered (hole 1 has to face left)
Broken holes:     3 10 24
Flange offset:    1/12 turn (30 deg)
Spoke angles:     1/9 turn (40 deg) to 2/9 turn (80 deg)
Shared symmetry:  6-fold

These patterns are geometry only. Their strength and their spokes' clearance are
unknown: assess a wheel yourself before anyone rides on it.

Pattern  Spokes  Repeats  Groups  Gap  Same flange  Same lean  Degrees
      1      12        3       2    2            0          0  45 to 60
      2      12        3       2    2            0          0  60 to 75

Gap          the most empty rim holes in a row
Same flange  spokes that go to the same flange as the one before them on the rim
Same lean    spokes that lean the same way as the one before them on their flange
Crosses      the cross number to give a spoke calculator, with the hub's hole count
~            rounded (a fraction of a turn is always exact)

Look at the wheel from its right side, and number all holes clockwise. Any left hub
hole can be hole 1, and right hub hole 1 is the flange offset clockwise from it.
A spoke leans forward if its rim hole is clockwise from its hub hole.

Pattern 1: 12 spokes, repeating 3 times (every 8 rim holes)
Once laced, left hub hole 1 is in line with rim hole 1.
Empty left hub holes:  none
Empty right hub holes: none

Group  Flange  Spokes  Turn  Degrees  Crosses  Rim holes
L1     left         6   1/6       60        1  1 5 9 13 17 21
R1     right        6   1/8       45     0.75  4 6 12 14 20 22

Rim hole  Flange  Hub hole  Lean      Turn  Group
       1  left           2  backward   1/6  L1
       2  empty
       3  broken
       4  right          2  backward   1/8  R1
       5  left           1  forward    1/6  L1
       6  right          1  forward    1/8  R1
       7  empty
       8  empty
       9  left           4  backward   1/6  L1
      10  broken
      11  empty
      12  right          4  backward   1/8  R1
      13  left           3  forward    1/6  L1
      14  right          3  forward    1/8  R1
      15  empty
      16  empty
      17  left           6  backward   1/6  L1
      18  empty
      19  empty
      20  right          6  backward   1/8  R1
      21  left           5  forward    1/6  L1
      22  right          5  forward    1/8  R1
      23  empty
      24  broken

Pattern 2: 12 spokes, repeating 3 times (every 8 rim holes)
Once laced, left hub hole 1 is in line with rim hole 1.
Empty left hub holes:  none
Empty right hub holes: none

Group  Flange  Spokes  Turn  Degrees  Crosses  Rim holes
L1     left         6   1/6       60        1  1 5 9 13 17 21
R1     right        6  5/24       75     1.25  4 6 12 14 20 22

Rim hole  Flange  Hub hole  Lean      Turn  Group
       1  left           2  backward   1/6  L1
       2  empty
       3  broken
       4  right          6  forward   5/24  R1
       5  left           1  forward    1/6  L1
       6  right          3  backward  5/24  R1
       7  empty
       8  empty
       9  left           4  backward   1/6  L1
      10  broken
      11  empty
      12  right          2  forward   5/24  R1
      13  left           3  forward    1/6  L1
      14  right          5  backward  5/24  R1
      15  empty
      16  empty
      17  left           6  backward   1/6  L1
      18  empty
      19  empty
      20  right          4  forward   5/24  R1
      21  left           5  forward    1/6  L1
      22  right          1  backward  5/24  R1
      23  empty
      24  broken
