Hub:              8 holes, 4 on each flange
Rim:              12 holes, centre-drilled (if they face left and right, use --staggered)
Flange offset:    1/8 turn (45 deg)
Spoke angles:     1/4 turn (90 deg) to 1/3 turn (120 deg)
Shared symmetry:  4-fold

These patterns are geometry only. Their strength and their spokes' clearance are
unknown: assess a wheel yourself before anyone rides on it.

Pattern  Spokes  Repeats  Groups  Gap  Same flange  Same lean  Degrees
      1       8        2       2    1            0          0  90 to 105

Gap          the most empty rim holes in a row
Same flange  spokes that go to the same flange as the one before them on the rim
Same lean    spokes that lean the same way as the one before them on their flange
Crosses      the cross number to give a spoke calculator, with the hub's hole count
~            rounded (a fraction of a turn is always exact)

Look at the wheel from its right side, and number all holes clockwise. Any left hub
hole can be hole 1, and right hub hole 1 is the flange offset clockwise from it.
A spoke leans forward if its rim hole is clockwise from its hub hole.

Pattern 1: 8 spokes, repeating 2 times (every 6 rim holes)
Once laced, left hub hole 1 is in line with rim hole 1.
Empty left hub holes:  none
Empty right hub holes: none
Note: spokes at a quarter turn or more run back over their flange.
Note: neighbouring spokes are up to 1/6 turn (60 deg) apart, and nothing holds the rim between them.

Group  Flange  Spokes  Turn  Degrees  Crosses  Rim holes
L1     left         4   1/4       90        1  1 4 7 10
R1     right        4  7/24      105   ~1.167  3 5 9 11

Rim hole  Flange  Hub hole  Lean      Turn  Group
       1  left           2  backward   1/4  L1
       2  empty
       3  right          4  forward   7/24  R1
       4  left           1  forward    1/4  L1
       5  right          3  backward  7/24  R1
       6  empty
       7  left           4  backward   1/4  L1
       8  empty
       9  right          2  forward   7/24  R1
      10  left           3  forward    1/4  L1
      11  right          1  backward  7/24  R1
      12  empty
