Hub:              36 holes, 18 on each flange
Rim:              24 holes, centre-drilled (if they face left and right, use --staggered)
Flange offset:    1/36 turn (10 deg)
Spoke angles:     19/144 turn (47.5 deg) to 19/144 turn (47.5 deg)
Shared symmetry:  6-fold
ERD:              530 mm
Flange diameter:  left 50 mm, right 50 mm
Flange distance:  left 30 mm, right 20 mm
Stock tolerance:  0.6 mm

These patterns are geometry only. Their strength and their spokes' clearance are
unknown: assess a wheel yourself before anyone rides on it.

Pattern  Spokes  Repeats  Groups  Gap  Same flange  Same lean  Degrees
      1      24        6       2    0           12          0  47.5

Gap          the most empty rim holes in a row
Same flange  spokes that go to the same flange as the one before them on the rim
Same lean    spokes that lean the same way as the one before them on their flange
Crosses      the cross number to give a spoke calculator, with the hub's hole count
~            rounded (a fraction of a turn is always exact)

Look at the wheel from its right side, and number all holes clockwise. Any left hub
hole can be hole 1, and right hub hole 1 is the flange offset clockwise from it.
A spoke leans forward if its rim hole is clockwise from its hub hole.

Pattern 1: 24 spokes, repeating 6 times (every 4 rim holes)
Once laced, left hub hole 1 is 1/144 turn (2.5 deg) clockwise from rim hole 1.
Empty left hub holes:  2 5 8 11 14 17
Empty right hub holes: 3 6 9 12 15 18
Take from stock: 12 of 249 mm, 12 of 250 mm

Group  Flange  Spokes    Turn  Degrees  Crosses  Length mm  Stock mm  Rim holes
L1     left        12  19/144     47.5    2.375      249.4       250  2 3 6 7 10 11 14 15 18 19 22 23
R1     right       12  19/144     47.5    2.375      248.4       249  1 4 5 8 9 12 13 16 17 20 21 24

Rim hole  Flange  Hub hole  Lean        Turn  Group
       1  right         16  forward   19/144  R1
       2  left           4  backward  19/144  L1
       3  left          18  forward   19/144  L1
       4  right          5  backward  19/144  R1
       5  right          1  forward   19/144  R1
       6  left           7  backward  19/144  L1
       7  left           3  forward   19/144  L1
       8  right          8  backward  19/144  R1
       9  right          4  forward   19/144  R1
      10  left          10  backward  19/144  L1
      11  left           6  forward   19/144  L1
      12  right         11  backward  19/144  R1
      13  right          7  forward   19/144  R1
      14  left          13  backward  19/144  L1
      15  left           9  forward   19/144  L1
      16  right         14  backward  19/144  R1
      17  right         10  forward   19/144  R1
      18  left          16  backward  19/144  L1
      19  left          12  forward   19/144  L1
      20  right         17  backward  19/144  R1
      21  right         13  forward   19/144  R1
      22  left           1  backward  19/144  L1
      23  left          15  forward   19/144  L1
      24  right          2  backward  19/144  R1
