Hub:              16 holes, 8 on each flange
Rim:              24 holes, centre-drilled (if they face left and right, use --staggered)
Broken holes:     1
Flange offset:    1/16 turn (22.5 deg)
Spoke angles:     1/9 turn (40 deg) to 2/9 turn (80 deg)
Shared symmetry:  8-fold

These patterns are geometry only. Their strength and their spokes' clearance are
unknown: assess a wheel yourself before anyone rides on it.

Pattern  Spokes  Repeats  Groups  Gap  Same flange  Same lean  Degrees
      1      16        4       2    1            0          0  45 to 52.5

Gap          the most empty rim holes in a row
Same flange  spokes that go to the same flange as the one before them on the rim
Same lean    spokes that lean the same way as the one before them on their flange
Crosses      the cross number to give a spoke calculator, with the hub's hole count
~            rounded (a fraction of a turn is always exact)

Look at the wheel from its right side, and number all holes clockwise. Any left hub
hole can be hole 1, and right hub hole 1 is the flange offset clockwise from it.
A spoke leans forward if its rim hole is clockwise from its hub hole.

Pattern 1: 16 spokes, repeating 4 times (every 6 rim holes)
Once laced, left hub hole 1 is 1/24 turn (15 deg) clockwise from rim hole 1.
Empty left hub holes:  none
Empty right hub holes: none

Group  Flange  Spokes  Turn  Degrees  Crosses  Rim holes
L1     left         8   1/8       45        1  2 5 8 11 14 17 20 23
R1     right        8  7/48     52.5   ~1.167  4 6 10 12 16 18 22 24

Rim hole  Flange  Hub hole  Lean      Turn  Group
       1  broken
       2  left           2  backward   1/8  L1
       3  empty
       4  right          8  forward   7/48  R1
       5  left           1  forward    1/8  L1
       6  right          3  backward  7/48  R1
       7  empty
       8  left           4  backward   1/8  L1
       9  empty
      10  right          2  forward   7/48  R1
      11  left           3  forward    1/8  L1
      12  right          5  backward  7/48  R1
      13  empty
      14  left           6  backward   1/8  L1
      15  empty
      16  right          4  forward   7/48  R1
      17  left           5  forward    1/8  L1
      18  right          7  backward  7/48  R1
      19  empty
      20  left           8  backward   1/8  L1
      21  empty
      22  right          6  forward   7/48  R1
      23  left           7  forward    1/8  L1
      24  right          1  backward  7/48  R1
