Hub:              16 holes, 8 on each flange
Rim:              8 holes, centre-drilled (if they face left and right, use --staggered)
Flange offset:    1/16 turn (22.5 deg)
Spoke angles:     1/18 turn (20 deg) to 7/36 turn (70 deg)
Shared symmetry:  8-fold

These patterns are geometry only. Their strength and their spokes' clearance are
unknown: assess a wheel yourself before anyone rides on it.

Pattern  Spokes  Repeats  Groups  Gap  Same flange  Same lean  Degrees
      1       8        2       2    0            4          0  45 to 67.5

Gap          the most empty rim holes in a row
Same flange  spokes that go to the same flange as the one before them on the rim
Same lean    spokes that lean the same way as the one before them on their flange
Crosses      the cross number to give a spoke calculator, with the hub's hole count
~            rounded (a fraction of a turn is always exact)

Look at the wheel from its right side, and number all holes clockwise. Any left hub
hole can be hole 1, and right hub hole 1 is the flange offset clockwise from it.
A spoke leans forward if its rim hole is clockwise from its hub hole.

Pattern 1: 8 spokes, repeating 2 times (every 4 rim holes)
Once laced, left hub hole 1 is in line with rim hole 1.
Empty left hub holes:  3 4 7 8
Empty right hub holes: 1 3 5 7

Group  Flange  Spokes  Turn  Degrees  Crosses  Rim holes
L1     left         4   1/8       45        1  1 2 5 6
R1     right        4  3/16     67.5      1.5  3 4 7 8

Rim hole  Flange  Hub hole  Lean      Turn  Group
       1  left           2  backward   1/8  L1
       2  left           1  forward    1/8  L1
       3  right          4  backward  3/16  R1
       4  right          2  forward   3/16  R1
       5  left           6  backward   1/8  L1
       6  left           5  forward    1/8  L1
       7  right          8  backward  3/16  R1
       8  right          6  forward   3/16  R1
