# lace

`lace` finds ways to build a wheel from a salvaged hub and rim whose hole counts differ. You give it
the two counts and the spoke angles that you'll accept, and it prints the best repeating patterns, each
with a lacing table. It can also work out spoke lengths, list only what your stock of spokes can build,
and keep spokes out of a rim's broken holes.

The patterns are geometry only. None is strength-tested, and spoke clearance isn't checked.

## A first wheel

The first command builds the program. The second asks for the best way to lace a 36-hole hub into a
24-hole rim, with spokes at 40 to 80 degrees.

    stet release -o out/lace
    out/lace --hub 36 --rim 24 --min-angle 40 --max-angle 80 --patterns 1

It prints this:

    Hub:              36 holes, 18 on each flange
    Rim:              24 holes, centre-drilled (if they face left and right, use --staggered)
    Flange offset:    1/36 turn (10 deg)
    Spoke angles:     1/9 turn (40 deg) to 2/9 turn (80 deg)
    Shared symmetry:  6-fold

    These patterns are geometry only. Their strength and their spokes' clearance are
    unknown: assess a wheel yourself before anyone rides on it.

    Pattern  Spokes  Repeats  Groups  Gap  Same flange  Same lean  Degrees
          1      24        3       3    0            0          6  50 to 60

    Gap          the most empty rim holes in a row
    Same flange  spokes that go to the same flange as the one before them on the rim
    Same lean    spokes that lean the same way as the one before them on their flange
    Crosses      the cross number to give a spoke calculator, with the hub's hole count
    ~            rounded (a fraction of a turn is always exact)

    Look at the wheel from its right side, and number all holes clockwise. Any left hub
    hole can be hole 1, and right hub hole 1 is the flange offset clockwise from it.
    A spoke leans forward if its rim hole is clockwise from its hub hole.

    Pattern 1: 24 spokes, repeating 3 times (every 8 rim holes)
    Once laced, left hub hole 1 is in line with rim hole 1.
    Empty left hub holes:  2 6 8 12 14 18
    Empty right hub holes: 2 5 8 11 14 17

    Group  Flange  Spokes   Turn  Degrees  Crosses  Rim holes
    L1     left         6   5/36       50      2.5  3 7 11 15 19 23
    L2     left         6    1/6       60        3  1 5 9 13 17 21
    R1     right       12  11/72       55     2.75  2 4 6 8 10 12 14 16 18 20 22 24

    Rim hole  Flange  Hub hole  Lean       Turn  Group
           1  left           4  backward    1/6  L2
           2  right          4  backward  11/72  R1
           3  left           5  backward   5/36  L1
           4  right         18  forward   11/72  R1
           5  left           1  forward     1/6  L2
           6  right          7  backward  11/72  R1
           7  left           3  forward    5/36  L1
           8  right          3  forward   11/72  R1
           9  left          10  backward    1/6  L2
          10  right         10  backward  11/72  R1
          11  left          11  backward   5/36  L1
          12  right          6  forward   11/72  R1
          13  left           7  forward     1/6  L2
          14  right         13  backward  11/72  R1
          15  left           9  forward    5/36  L1
          16  right          9  forward   11/72  R1
          17  left          16  backward    1/6  L2
          18  right         16  backward  11/72  R1
          19  left          17  backward   5/36  L1
          20  right         12  forward   11/72  R1
          21  left          13  forward     1/6  L2
          22  right          1  backward  11/72  R1
          23  left          15  forward    5/36  L1
          24  right         15  forward   11/72  R1

To lace a wheel from that answer:

1. **Number the rim's holes** clockwise, as seen from the wheel's right side, and skip the valve's. Any
   hole can be hole 1, but on a staggered rim, whose holes face left and right in turn, hole 1 has to
   face left.
2. **Number each flange's holes** clockwise, still looking from the right. Any left hole can be hole 1.
   Right hole 1 is the flange offset clockwise from it, which is 10 degrees here.
3. **Get the spokes.** The spokes in a group are all the same length, and this wheel has groups of 6, 6
   and 12. [Spoke lengths](#spoke-lengths) says how to find their lengths.
4. **Follow the last table,** a row for each rim hole. The first row says to run a spoke of group L2
   from left hub hole 4 to rim hole 1. Some holes of either part may stay empty, as 12 of this hub's do.
5. **Check the hub's position** against the "Once laced" line, and assess the wheel yourself before
   anyone rides on it.

## Options

Every command needs `--hub`, `--rim`, `--min-angle` and `--max-angle`.

| Option | Meaning |
|-|-|
| `--hub` | This is the number of holes in the hub, on both flanges together. |
| `--rim` | This is the number of holes in the rim, without the valve's. |
| `--min-angle`, `--max-angle` | These are the spoke angles to accept, ends included. The angle is at the axle, between a spoke's hub hole and its rim hole: 0 is radial, and three-cross on 36 holes is 60. |
| `--offset` | This is how far the right flange's holes are clockwise from the left's, seen from the right. It's an angle, not a distance. The default is halfway between them, as on most hubs. |
| `--staggered` | Give this if the rim's holes face left and right in turn. Without it, the rim is taken to be centre-drilled, so any hole may go to either flange. The answer's heading says which was assumed. |
| `--patterns` | This is the most patterns to print, from 1 to 100. The default is 3. |
| `--broken` | These are the rim holes that can't take a spoke, with commas between them, as in `8,2`. |
| `--erd` | This is the effective rim diameter, from 100 to 1000 mm. |
| `--flange-diameter` | This is measured through the holes' centres, from 10 mm up to the ERD less 50. |
| `--flange-distance` | This is measured from the rim's centre line, from 0 to 200 mm. |
| `--stock` | This is one file that lists all the spokes on the shelf. It needs the three sizes above. |
| `--tolerance` | This is how far a stock length may be from a group's, from 0 to 5 mm, ends included. The default is 1, and it needs `--stock`. |

Write an angle in degrees (`22.5deg`) or as a fraction of a turn (`1/16`, with no `deg`).
`--min-angle` and `--max-angle` read a bare number as degrees. The offset needs its unit unless it's
zero, so `--offset 25` and `--offset 25mm` are refused.

If you repeat an option, its last value counts, and the earlier ones aren't looked at. But a second
`--broken` adds to the first, and a second `--stock` is refused, even of the same file.

The program exits with 0 if it printed patterns, and with 1 if it found none, in which case it says
why. It exits with 2 for a mistake in the command line or a stock file that's unreadable or has a bad
line, and with 3 if the output couldn't be written.

## Spoke lengths

Give the wheel's three sizes, and the group table gets a `Length mm` column:

    out/lace --hub 36 --rim 24 --min-angle 40 --max-angle 80 \
      --erd 530 --flange-diameter 50 --flange-distance 30,20

A size is in millimetres, with one decimal at most, and may end in `mm`. The three come together or not
at all, and the flanges' two take one size for both, or `LEFT,RIGHT`. With rim radius R, flange radius
r, distance w and spoke angle a, the length is √(R² + r² + w² − 2Rr cos a) − 1.2, to the nearest 0.1.

Write a decimal with a point. A flange distance that's digits, a comma and one digit, like `32,5` or
`32,5mm`, could be one size or two, so it's refused: write `32.5`, or `32mm,5mm`. Only that form is
caught. `32,5.0` and `32.0,5` are two sizes, and **`32,50` is left 32 and right 50.**

Without the sizes, give a group's Crosses and the hub's hole count to a spoke calculator that accepts
a fractional cross number.

## Building from stock

List your spokes in a file, with a length and a count on each line, and name it with `--stock`:

    printf '# top shelf\n250 12\n252mm 12\n' > shelf.txt
    out/lace --hub 36 --rim 24 --min-angle 40 --max-angle 80 \
      --erd 530 --flange-diameter 50 --flange-distance 30,20 --stock shelf.txt

The answer now says what to take from the shelf, and which length each group uses:

    Take from stock: 12 of 250 mm, 12 of 252 mm

    Group  Flange  Spokes    Turn  Degrees  Crosses  Length mm  Stock mm  Rim holes
    L1     left         6  19/144     47.5    2.375      249.4       250  6 7 14 15 22 23
    L2     left         6  23/144     57.5    2.875      253.0       252  1 4 9 12 17 20
    R1     right        6    7/48     52.5    2.625      250.2       250  5 8 13 16 21 24
    R2     right        6  23/144     57.5    2.875      252.0       252  2 3 10 11 18 19

A pattern is listed only if each group can take all its spokes from one length that's within the
tolerance of its `Length mm`, with no length overdrawn. Groups may share a length, across flanges too,
and each pattern has the whole stock to itself. L1 takes the nearest length that lets the rest be
built, the shorter on a tie, and so on down the table. If the stock costs the wheel some spokes, or
builds nothing, the answer says how many it takes without `--stock`.

The file has 100,000 bytes at most, and is never changed. A length is from 1 to 1000, and a count from
0 to 100000. Blank lines and lines that start with `#` are skipped, and repeated lengths add up. A line
ends at a line feed, a carriage return, or the two together, and a file may mix them.

## Broken rim holes

First number the rim's holes from 1, clockwise as seen from the right, with a staggered rim's hole 1
facing left. Mark hole 1, since the lacing table uses the same numbers. Then name the broken ones:

    out/lace --hub 24 --rim 36 --min-angle 40 --max-angle 80 --broken 8,2

Their order doesn't matter, and a repeated number counts once. Only patterns that leave them all empty
are listed, with a stock or without. The heading lists them, and their rows in each lacing table say
`broken`. If they leave no pattern, the message says so.

The hub may sit elsewhere in the rim than it would without them, so go by each pattern's "Once laced"
line. A pattern repeats, so a broken hole also keeps its repeats empty, and can cost several spokes.

## Notes on a pattern

A pattern gets a note if a flange is radial or nearly so (every spoke under 10 degrees), if a spoke
is at a quarter turn or more, or if neighbouring spokes are more than 1/8 turn apart on the rim. It's
still listed in the same place, for you to judge, and a pattern with no note isn't known to be sound.

If just one flange is radial or nearly so, another note says that the hub can go in the other way
round. The same lacing table then works with the hub turned end for end, which gives that flange's job
to the other. To get the spoke lengths for that, call the other flange left, and swap each pair of
sizes, so that `--flange-diameter 90,45` becomes `45,90`. With `--stock` the list may change, since
your stock has to have those lengths.

## If the search stops early

The search does a fixed amount of work at most, and says so if it stops early. That can happen on
ordinary parts with wide limits or a long list, and a short stock or broken holes make it likelier. If
it may have missed a pattern with more spokes, try narrower angle limits. With broken holes, it can
also help to number the rim from another hole.

**This example is slow, and takes about 15 seconds:**

    out/lace --hub 48 --rim 48 --offset 1/32 --min-angle 25 --max-angle 60 --broken 25,33,37

It lists 36 spokes, where angles of 30 to 45 find 40. On wheels with hundreds of holes, a search that
stops early may list far fewer spokes than would fit.

## How sure you can be

The proofs start once the command line and the stock file have been read, and stop before the answer is
written out. So for every rule below, reading what you gave and printing the answer are only tested.

**These rules are checked on every run,** before anything is printed. A pattern that broke one would
stop the program, and it's proved that the check can't miss it.
- Every spoke joins holes that exist, no hole takes two spokes, and none is in a broken hole. On a
  staggered rim, each goes to the flange that its hole faces.
- The pattern repeats around the wheel at least twice, and every spoke's angle is within the limits.
- Both flanges have spokes, and the same number. On each, as many lean backward at an angle as forward.
- With a stock, each group's length is within the tolerance of the one it needs, and no length is
  overdrawn. Working out the length that it needs is only tested.

**These are proved:**
- A spoke's angle is exactly the one between its two holes, if they're evenly spaced, and is compared
  with the limits without rounding. Each repeat is exactly one sector further round, at the same angle.
- Each spoke is in exactly one group, with all the others of its flange and angle. The lacing table has
  a row for each rim hole, with its spoke's flange, hub hole and lean, or else "broken" or "empty". Its
  other columns, the group table, the "Once laced" line and the stock totals are only tested.
- The list is for the wheel and the limits that the search was given, and is no longer than was asked.
  Its patterns have the same number of spokes, and are in order of Gap, Same flange, Same lean and
  range of angles. Working out those five figures is only tested.
- A pattern gets each note exactly when that note's rule says so. Their wording is only tested.
- An offset other than zero needs its unit, and a flange distance that's digits, a comma and one digit
  is never accepted. The wheel gets just the offset and the broken holes that were read.

**Everything else is only tested,** including these:
- The patterns listed are the best, there's none when the program says so, and a search that stops
  early says what it may have missed. A slow model that tries every lacing agrees, on small wheels and
  on some parts with up to 36 holes, with stocks and broken holes too. On larger wheels, nothing
  independent shows that a better pattern wasn't missed.
- The printed tables, notes and spoke lengths are right. Two separate scripts work them out again, on
  wheels of up to 1,000 holes.
- No line of stock is ignored without a word, and no answer calls a pattern strength-tested.
- A search's time is bounded, on wheels of up to 480 holes. The extra time for a stock or broken holes
  was only measured by hand.

`stet prove --thorough` runs the proofs, and `stet test --thorough --scripts` runs the tests.
