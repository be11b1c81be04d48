Hub:              12 holes, 6 on each flange
Rim:              16 holes, staggered (hole 1 has to face left)
Broken holes:     3
Flange offset:    1/12 turn (30 deg)
Spoke angles:     0 turn (0 deg) to 1/24 turn (15 deg)
Shared symmetry:  2-fold

These patterns are geometry only. Their strength and their spokes' clearance are
unknown: assess a wheel yourself before anyone rides on it.

Pattern  Spokes  Repeats  Groups  Gap  Same flange  Same lean  Degrees
      1       8        2       2    3            4          0  7.5 to 15

Gap          the most empty rim holes in a row
Same flange  spokes that go to the same flange as the one before them on the rim
Same lean    spokes that lean the same way as the one before them on their flange
Crosses      the cross number to give a spoke calculator, with the hub's hole count
~            rounded (a fraction of a turn is always exact)

Look at the wheel from its right side, and number all holes clockwise. Any left hub
hole can be hole 1, and right hub hole 1 is the flange offset clockwise from it.
A spoke leans forward if its rim hole is clockwise from its hub hole.

Pattern 1: 8 spokes, repeating 2 times (every 8 rim holes)
Once laced, left hub hole 1 is 1/8 turn (45 deg) clockwise from rim hole 1.
Empty left hub holes:  1 4
Empty right hub holes: 2 5
Note: every right spoke is less than 10 deg from radial, so that flange can barely drive or brake the rim.
Note: the hub can go in the other way round, which swaps the flanges' jobs but may need other spoke lengths.
Note: neighbouring spokes are up to 1/4 turn (90 deg) apart, and nothing holds the rim between them.

Group  Flange  Spokes  Turn  Degrees  Crosses  Rim holes
L1     left         4  1/24       15     0.25  1 5 9 13
R1     right        4  1/48      7.5    0.125  2 4 10 12

Rim hole  Flange  Hub hole  Lean      Turn  Group
       1  left           6  forward   1/24  L1
       2  right          6  forward   1/48  R1
       3  broken
       4  right          1  backward  1/48  R1
       5  left           2  backward  1/24  L1
       6  empty
       7  empty
       8  empty
       9  left           3  forward   1/24  L1
      10  right          3  forward   1/48  R1
      11  empty
      12  right          4  backward  1/48  R1
      13  left           5  backward  1/24  L1
      14  empty
      15  empty
      16  empty
