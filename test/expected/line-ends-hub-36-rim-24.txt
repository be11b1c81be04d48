Hub:              36 holes, 18 on each flange
Rim:              24 holes, centre-drilled (if they face left and right, use --staggered)
Flange offset:    1/36 turn (10 deg)
Spoke angles:     1/9 turn (40 deg) to 2/9 turn (80 deg)
Shared symmetry:  6-fold
ERD:              530 mm
Flange diameter:  left 50 mm, right 50 mm
Flange distance:  left 30 mm, right 20 mm
Stock tolerance:  1 mm

These patterns are geometry only. Their strength and their spokes' clearance are
unknown: assess a wheel yourself before anyone rides on it.

Pattern  Spokes  Repeats  Groups  Gap  Same flange  Same lean  Degrees
      1      24        3       4    0            6          6  47.5 to 57.5

Gap          the most empty rim holes in a row
Same flange  spokes that go to the same flange as the one before them on the rim
Same lean    spokes that lean the same way as the one before them on their flange
Crosses      the cross number to give a spoke calculator, with the hub's hole count
~            rounded (a fraction of a turn is always exact)

Look at the wheel from its right side, and number all holes clockwise. Any left hub
hole can be hole 1, and right hub hole 1 is the flange offset clockwise from it.
A spoke leans forward if its rim hole is clockwise from its hub hole.

Pattern 1: 24 spokes, repeating 3 times (every 8 rim holes)
Once laced, left hub hole 1 is 1/144 turn (2.5 deg) clockwise from rim hole 1.
Empty left hub holes:  2 5 8 11 14 17
Empty right hub holes: 1 2 7 8 13 14
Take from stock: 12 of 250 mm, 12 of 252 mm

Group  Flange  Spokes    Turn  Degrees  Crosses  Length mm  Stock mm  Rim holes
L1     left         6  19/144     47.5    2.375      249.4       250  6 7 14 15 22 23
L2     left         6  23/144     57.5    2.875      253.0       252  1 4 9 12 17 20
R1     right        6    7/48     52.5    2.625      250.2       250  5 8 13 16 21 24
R2     right        6  23/144     57.5    2.875      252.0       252  2 3 10 11 18 19

Rim hole  Flange  Hub hole  Lean        Turn  Group
       1  left          16  forward   23/144  L2
       2  right          4  backward  23/144  R2
       3  right         17  forward   23/144  R2
       4  left           6  backward  23/144  L2
       5  right          6  backward    7/48  R1
       6  left           7  backward  19/144  L1
       7  left           3  forward   19/144  L1
       8  right          3  forward     7/48  R1
       9  left           4  forward   23/144  L2
      10  right         10  backward  23/144  R2
      11  right          5  forward   23/144  R2
      12  left          12  backward  23/144  L2
      13  right         12  backward    7/48  R1
      14  left          13  backward  19/144  L1
      15  left           9  forward   19/144  L1
      16  right          9  forward     7/48  R1
      17  left          10  forward   23/144  L2
      18  right         16  backward  23/144  R2
      19  right         11  forward   23/144  R2
      20  left          18  backward  23/144  L2
      21  right         18  backward    7/48  R1
      22  left           1  backward  19/144  L1
      23  left          15  forward   19/144  L1
      24  right         15  forward     7/48  R1
