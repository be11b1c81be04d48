Hub:              16 holes, 8 on each flange
Rim:              12 holes, centre-drilled (if they face left and right, use --staggered)
Flange offset:    1/16 turn (22.5 deg)
Spoke angles:     0 turn (0 deg) to 1/36 turn (10 deg)
Shared symmetry:  4-fold
ERD:              530 mm
Flange diameter:  left 50 mm, right 50 mm
Flange distance:  left 28.6 mm, right 28.6 mm
Stock tolerance:  2 mm

These patterns are geometry only. Their strength and their spokes' clearance are
unknown: assess a wheel yourself before anyone rides on it.

Pattern  Spokes  Repeats  Groups  Gap  Same flange  Same lean  Degrees
      1       8        2       2    1            0          0  0 to 7.5

Gap          the most empty rim holes in a row
Same flange  spokes that go to the same flange as the one before them on the rim
Same lean    spokes that lean the same way as the one before them on their flange
Crosses      the cross number to give a spoke calculator, with the hub's hole count
~            rounded (a fraction of a turn is always exact)

Look at the wheel from its right side, and number all holes clockwise. Any left hub
hole can be hole 1, and right hub hole 1 is the flange offset clockwise from it.
A spoke leans forward if its rim hole is clockwise from its hub hole.

Pattern 1: 8 spokes, repeating 2 times (every 6 rim holes)
Once laced, left hub hole 1 is in line with rim hole 1.
Empty left hub holes:  2 4 6 8
Empty right hub holes: 1 4 5 8
Take from stock: 4 of 239.5 mm, 4 of 241.5 mm
Note: every left spoke is radial, so that flange can't drive or brake the rim.
Note: every right spoke is less than 10 deg from radial, so that flange can barely drive or brake the rim.
Note: neighbouring spokes are up to 1/6 turn (60 deg) apart, and nothing holds the rim between them.

Group  Flange  Spokes  Turn  Degrees  Crosses  Length mm  Stock mm  Rim holes
L1     left         4     0        0        0      240.5     239.5  1 4 7 10
R1     right        4  1/48      7.5   ~0.167      240.7     241.5  3 5 9 11

Rim hole  Flange  Hub hole  Lean      Turn  Group
       1  left           1  radial       0  L1
       2  empty
       3  right          2  backward  1/48  R1
       4  left           3  radial       0  L1
       5  right          3  forward   1/48  R1
       6  empty
       7  left           5  radial       0  L1
       8  empty
       9  right          6  backward  1/48  R1
      10  left           7  radial       0  L1
      11  right          7  forward   1/48  R1
      12  empty
