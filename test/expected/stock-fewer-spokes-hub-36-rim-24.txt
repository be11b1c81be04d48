Hub:              36 holes, 18 on each flange
Rim:              24 holes, centre-drilled (if they face left and right, use --staggered)
Flange offset:    1/36 turn (10 deg)
Spoke angles:     1/9 turn (40 deg) to 2/9 turn (80 deg)
Shared symmetry:  6-fold
ERD:              530 mm
Flange diameter:  left 50 mm, right 50 mm
Flange distance:  left 30 mm, right 20 mm
Stock tolerance:  1 mm

These patterns are geometry only. Their strength and their spokes' clearance are
unknown: assess a wheel yourself before anyone rides on it.

Without --stock, this wheel takes 24 spokes.

Pattern  Spokes  Repeats  Groups  Gap  Same flange  Same lean  Degrees
      1      12        3       2    1            0          0  40

Gap          the most empty rim holes in a row
Same flange  spokes that go to the same flange as the one before them on the rim
Same lean    spokes that lean the same way as the one before them on their flange
Crosses      the cross number to give a spoke calculator, with the hub's hole count
~            rounded (a fraction of a turn is always exact)

Look at the wheel from its right side, and number all holes clockwise. Any left hub
hole can be hole 1, and right hub hole 1 is the flange offset clockwise from it.
A spoke leans forward if its rim hole is clockwise from its hub hole.

Pattern 1: 12 spokes, repeating 3 times (every 8 rim holes)
Once laced, left hub hole 1 is in line with rim hole 1.
Empty left hub holes:  1 4 5 6 7 10 11 12 13 16 17 18
Empty right hub holes: 1 2 5 6 7 8 11 12 13 14 17 18
Take from stock: 12 of 246 mm

Group  Flange  Spokes  Turn  Degrees  Crosses  Length mm  Stock mm  Rim holes
L1     left         6   1/9       40        2      247.0       246  1 5 9 13 17 21
R1     right        6   1/9       40        2      246.0       246  3 7 11 15 19 23

Rim hole  Flange  Hub hole  Lean      Turn  Group
       1  left           3  backward   1/9  L1
       2  empty
       3  right          4  backward   1/9  R1
       4  empty
       5  left           2  forward    1/9  L1
       6  empty
       7  right          3  forward    1/9  R1
       8  empty
       9  left           9  backward   1/9  L1
      10  empty
      11  right         10  backward   1/9  R1
      12  empty
      13  left           8  forward    1/9  L1
      14  empty
      15  right          9  forward    1/9  R1
      16  empty
      17  left          15  backward   1/9  L1
      18  empty
      19  right         16  backward   1/9  R1
      20  empty
      21  left          14  forward    1/9  L1
      22  empty
      23  right         15  forward    1/9  R1
      24  empty
