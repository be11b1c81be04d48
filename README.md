# lace

Finds repeating spoke patterns for a salvaged hub and rim whose hole counts differ. It prints a
comparison of the best few, and for each one its groups of equal-length spokes and a lacing table.

The patterns are geometry only. None is strength-tested, and spoke clearance isn't checked.

## Running it

    stet release -o out/lace
    out/lace --hub 36 --rim 24 --min-angle 40 --max-angle 80
    out/lace --hub 24 --rim 36 --offset 15deg --staggered --min-angle 1/8 --max-angle 72.5

| Option | Meaning |
|-|-|
| `--hub` | Holes in the hub, on both flanges together. |
| `--rim` | Holes in the rim, without the valve's. |
| `--offset` | How far the right flange's holes are clockwise from the left's, seen from the right. It's an angle, not a distance. The default is halfway between them, as on most hubs. |
| `--min-angle`, `--max-angle` | The spoke angles to accept, ends included. The angle is at the axle, between a spoke's hub hole and its rim hole: 0 is radial, and three-cross on 36 holes is 60. |
| `--staggered` | The rim's holes face left and right in turn. Without this, any hole may go to either flange. |
| `--patterns` | The most patterns to print, from 1 to 100. The default is 3. |

Write an angle in degrees (`22.5deg`) or as a fraction of a turn (`1/16`, with no `deg`). Both are
kept exactly. `--min-angle` and `--max-angle` read a bare number as degrees. The offset needs its
unit unless it's zero, so `--offset 25` and `--offset 25mm` are refused.

The first example's best pattern has these tables:

    Group  Flange  Spokes   Turn  Degrees  Crosses  Rim holes
    L1     left         6   5/36       50      2.5  3 7 11 15 19 23
    L2     left         6    1/6       60        3  1 5 9 13 17 21
    R1     right       12  11/72       55     2.75  2 4 6 8 10 12 14 16 18 20 22 24

    Rim hole  Flange  Hub hole  Lean       Turn  Group
           1  left           4  backward    1/6  L2
           2  right          4  backward  11/72  R1
           3  left           5  backward   5/36  L1
           4  right         18  forward   11/72  R1
         ...

For a group's length in millimetres, give its Crosses and the hub's hole count to a spoke calculator
that accepts a fractional cross number.

A pattern gets a note if a flange is radial or nearly so (every spoke under 10 degrees), if a spoke
is at a quarter turn or more, or if neighbouring spokes are more than 1/8 turn apart on the rim. It's
still listed, for you to judge, and a pattern with no note isn't known to be sound.

It exits with 0 if it printed patterns, 1 if it found none (and says why), 2 for a mistake in the
command line, and 3 if the output couldn't be written.

## How sure you can be

**Checked on every run,** over the whole wheel, before a pattern is printed. It's proved that no
pattern that breaks one of these gets past the check, which would stop the program:
- No hole takes two spokes, and every spoke joins holes that exist.
- The pattern repeats around the wheel at least twice.
- On each flange, as many spokes lean backward at an angle as lean forward at it.
- Every spoke's angle is within the limits.
- Both flanges have spokes, and the same number.
- On a staggered rim, every spoke goes to the flange that its hole faces.

**Proved,** for every run that isn't stopped by such a check:
- A spoke's angle is exactly the one between its two holes, for evenly spaced holes and the given
  offset. It's compared with the limits without rounding.
- A repeat turns both ends of a spoke by exactly one sector, which keeps its angle.
- Each spoke is in exactly one group. A group holds exactly the spokes with its flange and angle, and
  none is empty or listed twice.
- The lacing table has a row for each rim hole. Each spoke's row gives its rim hole, flange, hub hole
  and lean, and every other row says "empty". This stops at the table's cells: its Turn and Group
  columns, and laying it out as text, are only tested.
- The search's patterns are for the wheel and the limits that it was given. There are no more than
  were asked for, and they're in the order of their scores (spokes, Gap, Same flange, Same lean and
  range of angles). Working out a pattern's score is only tested.
- No answer is made from a list of more than 100 patterns.
- An offset other than zero is only accepted if it ends in `deg` or has a fraction's `/`, and the
  wheel gets the offset that was accepted. Reading its digits is only tested.
- A pattern gets each note exactly when that note's rule says so, without rounding, and the note on
  spacing has exactly the widest angle. The notes' order, wording and printing are only tested.

**Only tested:**
- That the patterns listed are the best, that there's none when it says so, that a tie goes to the
  most repeats, and that no two use the same set of spokes. A model that ranks every lacing gives the
  same lists, on small wheels and on ten pairs of parts with up to 36 holes. On the small ones, a
  second and plainer model agrees on the number of spokes. On larger wheels, nothing independent
  shows that a better pattern wasn't missed.
- That a search which stops early says what it may have missed. This is compared with the same model.
  It can happen on ordinary parts, with wide limits or a long list.
- That the search's time is bounded, on wheels of up to 480 holes.
- Reading the command line, and the printed text. For wheels of up to 1,000 holes, a separate script
  rechecks the heading, the comparison, the order, the notes and each pattern's tables from the hole
  numbers, and that equal tensions would neither pull the hub aside nor wind it up.
- That the help and the patterns exit with 3 when the disk is full.
- That every answer has its caution, and that none calls a pattern strength-tested.
