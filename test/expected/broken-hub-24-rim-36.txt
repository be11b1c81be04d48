Hub:              24 holes, 12 on each flange
Rim:              36 holes, centre-drilled (if they face left and right, use --staggered)
Broken holes:     2 8
Flange offset:    1/24 turn (15 deg)
Spoke angles:     1/9 turn (40 deg) to 2/9 turn (80 deg)
Shared symmetry:  12-fold

These patterns are geometry only. Their strength and their spokes' clearance are
unknown: assess a wheel yourself before anyone rides on it.

Pattern  Spokes  Repeats  Groups  Gap  Same flange  Same lean  Degrees
      1      24        6       2    1            0          0  55 to 60

Gap          the most empty rim holes in a row
Same flange  spokes that go to the same flange as the one before them on the rim
Same lean    spokes that lean the same way as the one before them on their flange
Crosses      the cross number to give a spoke calculator, with the hub's hole count
~            rounded (a fraction of a turn is always exact)

Look at the wheel from its right side, and number all holes clockwise. Any left hub
hole can be hole 1, and right hub hole 1 is the flange offset clockwise from it.
A spoke leans forward if its rim hole is clockwise from its hub hole.

Pattern 1: 24 spokes, repeating 6 times (every 6 rim holes)
Once laced, left hub hole 1 is in line with rim hole 1.
Empty left hub holes:  none
Empty right hub holes: none

Group  Flange  Spokes   Turn  Degrees  Crosses  Rim holes
L1     left        12    1/6       60        2  1 4 7 10 13 16 19 22 25 28 31 34
R1     right       12  11/72       55   ~1.833  3 5 9 11 15 17 21 23 27 29 33 35

Rim hole  Flange  Hub hole  Lean       Turn  Group
       1  left           3  backward    1/6  L1
       2  broken
       3  right          3  backward  11/72  R1
       4  left          12  forward     1/6  L1
       5  right         12  forward   11/72  R1
       6  empty
       7  left           5  backward    1/6  L1
       8  broken
       9  right          5  backward  11/72  R1
      10  left           2  forward     1/6  L1
      11  right          2  forward   11/72  R1
      12  empty
      13  left           7  backward    1/6  L1
      14  empty
      15  right          7  backward  11/72  R1
      16  left           4  forward     1/6  L1
      17  right          4  forward   11/72  R1
      18  empty
      19  left           9  backward    1/6  L1
      20  empty
      21  right          9  backward  11/72  R1
      22  left           6  forward     1/6  L1
      23  right          6  forward   11/72  R1
      24  empty
      25  left          11  backward    1/6  L1
      26  empty
      27  right         11  backward  11/72  R1
      28  left           8  forward     1/6  L1
      29  right          8  forward   11/72  R1
      30  empty
      31  left           1  backward    1/6  L1
      32  empty
      33  right          1  backward  11/72  R1
      34  left          10  forward     1/6  L1
      35  right         10  forward   11/72  R1
      36  empty
