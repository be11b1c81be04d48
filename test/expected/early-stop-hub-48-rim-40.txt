Hub:              48 holes, 24 on each flange
Rim:              40 holes, centre-drilled (if they face left and right, use --staggered)
Flange offset:    1/48 turn (7.5 deg)
Spoke angles:     0 turn (0 deg) to 1/3 turn (120 deg)
Shared symmetry:  8-fold

These patterns are geometry only. Their strength and their spokes' clearance are
unknown: assess a wheel yourself before anyone rides on it.

No pattern has more spokes, but the search stopped early and may have missed a more even one.

Pattern  Spokes  Repeats  Groups  Gap  Same flange  Same lean  Degrees
      1      40        2      10    0            0          0  10.5 to 24

Gap          the most empty rim holes in a row
Same flange  spokes that go to the same flange as the one before them on the rim
Same lean    spokes that lean the same way as the one before them on their flange
Crosses      the cross number to give a spoke calculator, with the hub's hole count
~            rounded (a fraction of a turn is always exact)

Look at the wheel from its right side, and number all holes clockwise. Any left hub
hole can be hole 1, and right hub hole 1 is the flange offset clockwise from it.
A spoke leans forward if its rim hole is clockwise from its hub hole.

Pattern 1: 40 spokes, repeating 2 times (every 20 rim holes)
Once laced, left hub hole 1 is 1/240 turn (1.5 deg) clockwise from rim hole 1.
Empty left hub holes:  5 10 17 22
Empty right hub holes: 4 10 16 22

Group  Flange  Spokes    Turn  Degrees  Crosses  Rim holes
L1     left         4   7/240     10.5      0.7  5 19 25 39
L2     left         4    3/80     13.5      0.9  11 13 31 33
L3     left         4  11/240     16.5      1.1  1 3 21 23
L4     left         4  13/240     19.5      1.3  9 15 29 35
L5     left         4    1/16     22.5      1.5  7 17 27 37
R1     right        4    1/30       12      0.8  14 20 34 40
R2     right        4    1/24       15        1  2 12 22 32
R3     right        4    1/20       18      1.2  4 10 24 30
R4     right        4   7/120       21      1.4  16 18 36 38
R5     right        4    1/15       24      1.6  6 8 26 28

Rim hole  Flange  Hub hole  Lean        Turn  Group
       1  left           2  backward  11/240  L3
       2  right          2  backward    1/24  R2
       3  left           1  forward   11/240  L3
       4  right          1  forward     1/20  R3
       5  left           4  backward   7/240  L1
       6  right          5  backward    1/15  R5
       7  left           3  forward     1/16  L5
       8  right          3  forward     1/15  R5
       9  left           7  backward  13/240  L4
      10  right          7  backward    1/20  R3
      11  left           6  forward     3/80  L2
      12  right          6  forward     1/24  R2
      13  left           9  backward    3/80  L2
      14  right          9  backward    1/30  R1
      15  left           8  forward   13/240  L4
      16  right          8  forward    7/120  R4
      17  left          12  backward    1/16  L5
      18  right         12  backward   7/120  R4
      19  left          11  forward    7/240  L1
      20  right         11  forward     1/30  R1
      21  left          14  backward  11/240  L3
      22  right         14  backward    1/24  R2
      23  left          13  forward   11/240  L3
      24  right         13  forward     1/20  R3
      25  left          16  backward   7/240  L1
      26  right         17  backward    1/15  R5
      27  left          15  forward     1/16  L5
      28  right         15  forward     1/15  R5
      29  left          19  backward  13/240  L4
      30  right         19  backward    1/20  R3
      31  left          18  forward     3/80  L2
      32  right         18  forward     1/24  R2
      33  left          21  backward    3/80  L2
      34  right         21  backward    1/30  R1
      35  left          20  forward   13/240  L4
      36  right         20  forward    7/120  R4
      37  left          24  backward    1/16  L5
      38  right         24  backward   7/120  R4
      39  left          23  forward    7/240  L1
      40  right         23  forward     1/30  R1
