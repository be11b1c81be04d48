# lace

Finds repeating spoke patterns for a salvaged hub and rim whose hole counts differ. It prints a
comparison of the best few, and for each one its groups of equal-length spokes and a lacing table.
Given the wheel's sizes it works out spoke lengths, and given your stock it lists only what you can
build. It can also keep spokes out of a rim's broken holes.

The patterns are geometry only. None is strength-tested, and spoke clearance isn't checked.

## Running it

    stet release -o out/lace
    out/lace --hub 36 --rim 24 --min-angle 40 --max-angle 80
    out/lace --hub 24 --rim 36 --offset 15deg --staggered --min-angle 1/8 --max-angle 72.5

| Option | Meaning |
|-|-|
| `--hub` | Holes in the hub, on both flanges together. |
| `--rim` | Holes in the rim, without the valve's. |
| `--offset` | How far the right flange's holes are clockwise from the left's, seen from the right. It's an angle, not a distance. The default is halfway between them, as on most hubs. |
| `--min-angle`, `--max-angle` | The spoke angles to accept, ends included. The angle is at the axle, between a spoke's hub hole and its rim hole: 0 is radial, and three-cross on 36 holes is 60. |
| `--staggered` | The rim's holes face left and right in turn. Without this, any hole may go to either flange. |
| `--broken` | Rim holes that can't take a spoke, with commas between them, as in `8,2`. |
| `--patterns` | The most patterns to print, from 1 to 100. The default is 3. |
| `--erd` | The effective rim diameter, from 100 to 1000. |
| `--flange-diameter` | Through the holes' centres, from 10 up to the ERD less 50. |
| `--flange-distance` | From the rim's centre line, from 0 to 200. |
| `--stock` | One file that lists all the spokes on the shelf. It needs the three sizes. |
| `--tolerance` | How far a stock length may be from a group's, from 0 to 5, ends included. The default is 1. It needs `--stock`. |

If you repeat an option, its last value counts, and the earlier ones aren't looked at. But a second
`--broken` adds to the first, and a second `--stock` is refused, even of the same file.

Write an angle in degrees (`22.5deg`) or as a fraction of a turn (`1/16`, with no `deg`). Both are
kept exactly. `--min-angle` and `--max-angle` read a bare number as degrees. The offset needs its
unit unless it's zero, so `--offset 25` and `--offset 25mm` are refused.

The first example's best pattern has these tables:

    Group  Flange  Spokes   Turn  Degrees  Crosses  Rim holes
    L1     left         6   5/36       50      2.5  3 7 11 15 19 23
    L2     left         6    1/6       60        3  1 5 9 13 17 21
    R1     right       12  11/72       55     2.75  2 4 6 8 10 12 14 16 18 20 22 24

    Rim hole  Flange  Hub hole  Lean       Turn  Group
           1  left           4  backward    1/6  L2
           2  right          4  backward  11/72  R1
           3  left           5  backward   5/36  L1
           4  right         18  forward   11/72  R1
         ...

A pattern gets a note if a flange is radial or nearly so (every spoke under 10 degrees), if a spoke
is at a quarter turn or more, or if neighbouring spokes are more than 1/8 turn apart on the rim. It's
still listed, for you to judge, and a pattern with no note isn't known to be sound.

If just one flange is radial or nearly so, another note says that the hub can go in the other way
round. The same lacing table then works with the hub turned end for end, which gives that flange's job
to the other. To get the spoke lengths for that, call the other flange left, and swap each pair of
sizes, so that `--flange-diameter 90,45` becomes `45,90`. With `--stock` the list may change, since
your stock has to have those lengths.

It exits with 0 if it printed patterns, 1 if it found none (and says why), 2 for a mistake in the
command line or a stock file that's unreadable or has a bad line, and 3 if the output couldn't be
written.

## If the search stops early

The search does a fixed amount of work at most, and says so if it stops early. If it may have missed a
pattern with more spokes, try narrower angle limits. Spokes can be lost on 48-hole parts too, and not
only on huge wheels:

    out/lace --hub 48 --rim 48 --offset 1/32 --min-angle 25 --max-angle 60 --broken 25,33,37

That lists 36 spokes, and angles of 30 to 45 find 40. With broken holes, it can also help to number the
rim from another hole.

## Broken rim holes

    out/lace --hub 24 --rim 36 --min-angle 40 --max-angle 80 --broken 8,2

Number the rim's holes as the lacing table does, from 1 to the rim's count. Their order doesn't
matter, a repeated number counts once, and a second `--broken` adds to the first. Only patterns that
leave them all empty are listed, with a stock or without. The heading lists them, and their rows in
each lacing table say `broken`. If they leave no pattern, the message says so.

If the answer without `--broken` didn't stop early and leaves those holes empty, you get the same
lacings. Otherwise the hub may sit elsewhere in the rim, so go by each pattern's "Once laced" line. A
pattern repeats, so a broken hole also keeps its repeats empty, and can cost several spokes.

Broken holes can take a second search, which doubles the longest wait. It's also likelier to stop
early, which it always says. On wheels with hundreds of holes, it may then list far fewer spokes than
would fit.

## Spoke lengths

    out/lace --hub 36 --rim 24 --min-angle 40 --max-angle 80 \
      --erd 530 --flange-diameter 50 --flange-distance 30,20

A size is in millimetres, with one decimal at most, and may end in `mm`. The three sizes come together
or not at all, and the flanges' two take one size for both, or `LEFT,RIGHT`. The group table then has a
`Length mm` column. With rim radius R, flange radius r, distance w and spoke angle a, that's
√(R² + r² + w² − 2Rr cos a) − 1.2, to the nearest 0.1.

Write a decimal with a point. A flange distance that's digits, a comma and one digit, like `32,5` or
`32,5mm`, could be one size or two, so it's refused: write `32.5`, or `32mm,5mm`. Only that form is
caught. `32,5.0` and `32.0,5` are two sizes, and **`32,50` is left 32 and right 50.**

Without the sizes, give a group's Crosses and the hub's hole count to a spoke calculator that accepts
a fractional cross number.

## Building from stock

Add `--stock shelf.txt`. The file has 100,000 bytes at most, and is never changed. Each line has a
length (1 to 1000), blanks, and a count (0 to 100000). Blank lines and lines that start with `#` are
skipped, and repeated lengths add up. A line ends at a line feed, a carriage return, or a carriage
return and line feed together, and a file may mix them.

    # top shelf
    250 12
    252mm 12

A pattern is listed only if each group can take all its spokes from one length that's within the
tolerance of its `Length mm`, with no length overdrawn. Groups may share a length, across flanges too,
and each pattern has the whole stock to itself. L1 takes the nearest length that lets the rest be
built, the shorter on a tie, and so on down the table. That's the `Stock mm` column, and the totals
come before the pattern's notes:

    Take from stock: 12 of 250 mm, 12 of 252 mm

If the stock costs the wheel some spokes, or builds nothing, the answer says how many it takes without
`--stock`. A short stock makes the search likelier to stop early, which it always says. On wheels with
hundreds of holes, it may then list far fewer spokes than the stock could build.

## How sure you can be

The proofs start once the command line and the stock file have been read, and stop before the answer is
written out. So for every rule below, reading what you gave and printing the answer are only tested.
That includes the numbers in a `--broken` list, the group table, the "Once laced" line and the stock
totals.

**Checked on every run,** over the whole wheel, before anything is printed. A pattern that broke one of
these rules would stop the program, and it's proved that the check can't miss one:
- No hole takes two spokes, and every spoke joins holes that exist.
- No spoke is in a broken hole.
- The pattern repeats around the wheel at least twice.
- On each flange, as many spokes lean backward at an angle as lean forward at it.
- Every spoke's angle is within the limits.
- Both flanges have spokes, and the same number.
- On a staggered rim, every spoke goes to the flange that its hole faces.
- With a stock, each group gets a length that's within the tolerance of the one it needs, and no length
  is overdrawn. Working out the length that it needs is only tested.

**Proved:**
- A spoke's angle is exactly the one between its two holes, if the holes are evenly spaced. It's
  compared with the limits without rounding.
- Each repeat of a spoke is exactly one sector further round at both ends, and has the same angle.
- Each spoke is in exactly one group, with all the others of its flange and angle. No group is empty or
  appears twice.
- The lacing table has a row for each rim hole. A spoke's row has the right flange, hub hole and lean.
  Any other row says "broken" if its hole is, or else "empty". The Turn and Group columns are only
  tested.
- Every hole number that's read from `--broken` counts as broken, and no other does.
- The search lists no more patterns than it was asked for, and never more than 100. They're for the
  wheel and the limits that it was given.
- The patterns all have the same number of spokes, and are in order of Gap, Same flange, Same lean and
  range of angles. Working out those five figures is only tested.
- An offset other than zero is accepted only with `deg` or as a fraction, and the wheel gets the offset
  that was read.
- A flange distance that's digits, a comma and one digit, with or without `mm`, is never read as a size
  or a pair. Any other is read just as a flange diameter is. The message, and that the other sizes
  refuse a decimal comma, are only tested.
- A pattern gets each note exactly when that note's rule says so, without rounding, and the note on
  spacing has exactly the widest angle. The note on reversing the hub comes directly after the flange's.
  The rest of the notes' order, and their wording, are only tested.

**Only tested:**
- That the patterns listed are the best, that there's none when it says so, that a tie goes to the
  most repeats, and that no two use the same set of spokes. A model that ranks every lacing gives the
  same lists, on small wheels and on ten pairs of parts with up to 36 holes. On the small ones, a
  second and plainer model agrees on the number of spokes. On larger wheels, nothing independent
  shows that a better pattern wasn't missed.
- That the same holds among the patterns that a stock can build, and that each group gets the nearest
  length that the rest allow. The model tries every way to share out the stock, and agrees on small
  wheels and on six pairs of parts with up to 36 holes.
- That the same holds among the patterns that leave the broken holes empty. The model tries every
  position of the hub, and agrees on small wheels, with a stock or without, and on six pairs of parts
  with up to 36 holes.
- That a stock which can build everything changes no lacing, and nor do broken holes that the list
  leaves empty already.
- That a search which stops early says what it may have missed. This is compared with the same model.
  It can happen on ordinary parts, with wide limits or a long list. Its advice to narrow the limits is
  tested too, but following it needn't find more.
- That the search's time is bounded, on wheels of up to 480 holes, and that sharing out a stock stops
  when its effort runs out. That a stock at most doubles the longest time was only measured by hand,
  and so was the time with broken holes.
- Reading the command line, and the printed text. For wheels of up to 1,000 holes, a separate script
  rechecks the heading, the comparison, the order, the notes and each pattern's tables from the hole
  numbers, and that equal tensions would neither pull the hub aside nor wind it up.
- Spoke lengths and the stock file. Another script rechecks the lengths, the stock that's taken and the
  sentence about `--stock`, on wheels of up to 1,000 holes.
- That no line of stock is ignored without a word, on drawn mixes of line ends and of `--stock` options.
- That the help and the patterns exit with 3 when the disk is full.
- That every answer has its caution, and that none calls a pattern strength-tested.
