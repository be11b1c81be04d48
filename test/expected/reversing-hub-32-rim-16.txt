Hub:              32 holes, 16 on each flange
Rim:              16 holes, centre-drilled (if they face left and right, use --staggered)
Flange offset:    1/32 turn (11.25 deg)
Spoke angles:     0 turn (0 deg) to 1/18 turn (20 deg)
Shared symmetry:  16-fold
ERD:              530 mm
Flange diameter:  left 90 mm, right 45 mm
Flange distance:  left 30 mm, right 30 mm

These patterns are geometry only. Their strength and their spokes' clearance are
unknown: assess a wheel yourself before anyone rides on it.

Pattern  Spokes  Repeats  Groups  Gap  Same flange  Same lean  Degrees
      1      16        4       2    0            0          0  0 to 11.25

Gap          the most empty rim holes in a row
Same flange  spokes that go to the same flange as the one before them on the rim
Same lean    spokes that lean the same way as the one before them on their flange
Crosses      the cross number to give a spoke calculator, with the hub's hole count
~            rounded (a fraction of a turn is always exact)

Look at the wheel from its right side, and number all holes clockwise. Any left hub
hole can be hole 1, and right hub hole 1 is the flange offset clockwise from it.
A spoke leans forward if its rim hole is clockwise from its hub hole.

Pattern 1: 16 spokes, repeating 4 times (every 4 rim holes)
Once laced, left hub hole 1 is in line with rim hole 1.
Empty left hub holes:  2 4 6 8 10 12 14 16
Empty right hub holes: 1 4 5 8 9 12 13 16
Note: every left spoke is radial, so that flange can't drive or brake the rim.
Note: the hub can go in the other way round, which swaps the flanges' jobs but may need other spoke lengths.

Group  Flange  Spokes  Turn  Degrees  Crosses  Length mm  Rim holes
L1     left         8     0        0        0      220.8  1 3 5 7 9 11 13 15
R1     right        8  1/32    11.25      0.5      243.6  2 4 6 8 10 12 14 16

Rim hole  Flange  Hub hole  Lean      Turn  Group
       1  left           1  radial       0  L1
       2  right          2  backward  1/32  R1
       3  left           3  radial       0  L1
       4  right          3  forward   1/32  R1
       5  left           5  radial       0  L1
       6  right          6  backward  1/32  R1
       7  left           7  radial       0  L1
       8  right          7  forward   1/32  R1
       9  left           9  radial       0  L1
      10  right         10  backward  1/32  R1
      11  left          11  radial       0  L1
      12  right         11  forward   1/32  R1
      13  left          13  radial       0  L1
      14  right         14  backward  1/32  R1
      15  left          15  radial       0  L1
      16  right         15  forward   1/32  R1
