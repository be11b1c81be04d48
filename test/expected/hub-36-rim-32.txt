Hub:              36 holes, 18 on each flange
Rim:              32 holes, centre-drilled (if they face left and right, use --staggered)
Flange offset:    1/36 turn (10 deg)
Spoke angles:     59/360 turn (59 deg) to 61/360 turn (61 deg)
Shared symmetry:  2-fold

These patterns are geometry only. Their strength and their spokes' clearance are
unknown: assess a wheel yourself before anyone rides on it.

Pattern  Spokes  Repeats  Groups  Gap  Same flange  Same lean  Degrees
      1       8        2       2    6            4          0  60.625

Gap          the most empty rim holes in a row
Same flange  spokes that go to the same flange as the one before them on the rim
Same lean    spokes that lean the same way as the one before them on their flange
Crosses      the cross number to give a spoke calculator, with the hub's hole count
~            rounded (a fraction of a turn is always exact)

Look at the wheel from its right side, and number all holes clockwise. Any left hub
hole can be hole 1, and right hub hole 1 is the flange offset clockwise from it.
A spoke leans forward if its rim hole is clockwise from its hub hole.

Pattern 1: 8 spokes, repeating 2 times (every 16 rim holes)
Once laced, left hub hole 1 is 1/576 turn (0.625 deg) clockwise from rim hole 1.
Empty left hub holes:  1 2 5 6 7 8 9 10 11 14 15 16 17 18
Empty right hub holes: 1 2 3 4 5 6 9 10 11 12 13 14 15 18
Note: neighbouring spokes are up to 7/32 turn (78.75 deg) apart, and nothing holds the rim between them.

Group  Flange  Spokes    Turn  Degrees  Crosses  Rim holes
L1     left         4  97/576   60.625   ~3.031  1 10 17 26
R1     right        4  97/576   60.625   ~3.031  2 9 18 25

Rim hole  Flange  Hub hole  Lean        Turn  Group
       1  left           4  backward  97/576  L1
       2  right         16  forward   97/576  R1
       3  empty
       4  empty
       5  empty
       6  empty
       7  empty
       8  empty
       9  right          8  backward  97/576  R1
      10  left           3  forward   97/576  L1
      11  empty
      12  empty
      13  empty
      14  empty
      15  empty
      16  empty
      17  left          13  backward  97/576  L1
      18  right          7  forward   97/576  R1
      19  empty
      20  empty
      21  empty
      22  empty
      23  empty
      24  empty
      25  right         17  backward  97/576  R1
      26  left          12  forward   97/576  L1
      27  empty
      28  empty
      29  empty
      30  empty
      31  empty
      32  empty
