# lace

Finds repeating spoke patterns for a salvaged hub and rim whose hole counts differ. It prints a
comparison of the best few, and for each one its groups of equal-length spokes and a lacing table.

The patterns are geometry only. None is strength-tested, and spoke clearance isn't checked.

## Running it

    stet release -o out/lace
    out/lace --hub 36 --rim 24 --min-angle 40 --max-angle 80
    out/lace --hub 24 --rim 36 --offset 1/24 --staggered --min-angle 1/8 --max-angle 72.5

| Option | Meaning |
|-|-|
| `--hub` | Holes in the hub, on both flanges together. |
| `--rim` | Holes in the rim, without the valve's. |
| `--offset` | How far the right flange's holes are clockwise from the left's, seen from the right. It's an angle, not a distance. The default is halfway between them, as on most hubs. |
| `--min-angle`, `--max-angle` | The spoke angles to accept, ends included. The angle is at the axle, between a spoke's hub hole and its rim hole: 0 is radial, and three-cross on 36 holes is 60. |
| `--staggered` | The rim's holes face left and right in turn. Without this, any hole may go to either flange. |
| `--patterns` | The most patterns to print. The default is 3. |

Write an angle in degrees (`22.5`) or as a fraction of a turn (`1/16`). Both are kept exactly.

The first example's best pattern has these tables:

    Group  Flange  Spokes   Turn  Degrees  Crosses  Rim holes
    L1     left         6   5/36       50      2.5  3 7 11 15 19 23
    L2     left         6    1/6       60        3  1 5 9 13 17 21
    R1     right       12  11/72       55     2.75  2 4 6 8 10 12 14 16 18 20 22 24

    Rim hole  Flange  Hub hole  Lean       Turn  Group
           1  left           4  backward    1/6  L2
           2  right          4  backward  11/72  R1
           3  left           5  backward   5/36  L1
           4  right         18  forward   11/72  R1
         ...

For a group's length in millimetres, give its Crosses and the hub's hole count to a spoke calculator
that accepts a fractional cross number.

It exits with 0 if it printed patterns, 1 if it found none (and says why), 2 for a mistake in the
command line, and 3 if the output couldn't be written.

## How sure you can be

**Checked on every run,** over the whole wheel, before a pattern is printed. It's proved that no
pattern that breaks one of these gets past the check, which would stop the program:
- No hole takes two spokes, and every spoke joins holes that exist.
- The pattern repeats around the wheel at least twice.
- On each flange, as many spokes lean backward at an angle as lean forward at it.
- Every spoke's angle is within the limits.
- Both flanges have spokes, and the same number.
- On a staggered rim, every spoke goes to the flange that its hole faces.

**Proved:** angles are compared with the limits exactly, a spoke has the same angle in every repeat,
and a group holds exactly the spokes with its flange and angle. The search's patterns are for the
wheel and the limits that it was given.

**Only tested:**
- Reading the command line, working out a spoke's angle from its holes, and the printed text. A
  separate script rechecks the printed tables from their hole numbers, for wheels of up to 1,000
  holes, and that equal tensions would neither pull the hub aside nor wind it up.
- That no pattern has more spokes, and that there's none when it says so. Small wheels are compared
  with trying every lacing.
- The order of the patterns, and that no answer calls one strength-tested.
