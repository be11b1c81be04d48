# Notes

## Open questions about the spec
None.

## Rules that must always hold
1. No hole takes two spokes.
2. Every pattern repeats exactly around the wheel, at least twice.
3. On each flange, every forward-leaning spoke is matched by a backward-leaning one at the same angle.
4. No spoke's angle is outside the limits that I gave, by however little.
5. Both flanges have spokes, and the same number of them.
6. The tables show the pattern that was checked, and the spokes in a group are all the same length.
7. No pattern is described as strength-tested.
8. A pattern gets each note exactly when that note's rule says so, judged without rounding.
9. An offset other than zero is never used unless I gave its unit.
10. I can build every listed pattern from my stock: each spoke is within the tolerance, and no length
    is overdrawn.
11. No better buildable pattern is left out, unless the answer says that the search stopped early.
12. The stock file is never changed.
13. No listed pattern puts a spoke in a hole that I said is broken.
14. A size that could be one number with a decimal comma is never read as two.
15. No line of stock that I gave is ignored without a word.

## Other rules that a user would notice
- The offset is an angle, and a spoke's angle is measured at the axle.
- A rim is centre-drilled unless `--staggered` is given, and the heading says which was assumed.
- Holes may stay empty in both parts.
- A part has at most 1,000 holes, which is far beyond any real wheel. A hub's count is even, and so is
  a staggered rim's. The two counts may be equal.
- The offset is less than the angle between a flange's holes. A spoke angle is less than half a turn.
- An angle in degrees has at most 16 decimals. A longer one is refused, and not rounded.
- An offset is never rounded. If it allows no exact balance, the message gives the step that it has to
  be a multiple of.
- A pattern may repeat by any common divisor of a flange's hole count and the rim's, and not only the
  greatest. On a staggered rim, it's the count of one side's holes.
- A radial spoke needs no partner. It's allowed only if `--min-angle` is 0.
- With `--stock`, only patterns that can be built count, so the rules below on most spokes, order and
  duplicates apply among those. With unlike flanges, a pattern may be buildable only one way round.
- With `--broken`, only patterns that leave those holes empty count, in the same way. The hub may sit
  at any position in the rim, so which hole I call number 1 doesn't change how good the best patterns
  are. But if the search stops early, that choice can change which it finds, and their number of spokes.
- If the search without `--broken` doesn't stop early, and its whole list leaves those holes empty, the
  same lacings are listed. That holds with a stock too.
- A broken hole counts as an empty one for Gap and for the note on spacing. The shared symmetry
  ignores it.
- A hole number in `--broken` is digits alone, with no sign or blanks. Leading zeros are allowed.
- The message that there's no pattern speaks of the broken holes only if they may be the cause.
  Otherwise it's the one without `--broken`.
- Only the patterns with the most spokes are listed, however few that is.
- They're ordered by the shortest run of empty rim holes, then the fewest neighbours that go to the
  same flange, the fewest that lean the same way, the narrowest range of angles, and the most repeats.
- An all-radial pattern ranks like any other, since many push-rim wheels are radial.
- Patterns that use the same set of spokes count as one, even with the flanges swapped.
- The two flanges never share a group, since a hub's sides can differ in size.
- Sizes alone change nothing but the heading and the `Length mm` column. A length that's exactly
  halfway between two tenths may be rounded either way.
- L1 takes the nearest stock length that lets the rest be built, the shorter on a tie. Then the next
  group does, down the table.
- If the stock can build every pattern that's listed without it, the same lacings are listed. Where
  this and the like rule for `--broken` pick different lacings that tie, the one for `--broken` wins.
- If the same command without stock would list more spokes, the answer says how many. So does the
  message that the stock builds nothing. If there's no pattern even without stock, the message is the
  one without stock.
- In the stock file, blanks are spaces or tabs, and may also begin or end a line, or come before a `#`.
  A comment can't follow a count. Skipped lines count toward a bad line's number.
- A note never changes which patterns are listed, or their order. A pattern's notes are, in order:
  - For the left flange and then the right, that it's radial if every spoke is. Otherwise, that it's
    nearly radial if every spoke is at less than 10 degrees.
  - That the hub can go in the other way round, if exactly one flange has one of those two notes. That's
    with or without sizes, a stock, broken holes or a staggered rim.
  - That a spoke is at a quarter turn or more.
  - The widest angle between spokes that are neighbours on the rim, if it's more than 1/8 turn. They
    may be of either flange, or on each side of hole 1, and no hole between them need be empty.
- A search may stop early, so long as the answer says whether it may have missed more spokes, or only
  a more even pattern. It does a fixed amount of work for each question at most: a few seconds' worth
  for real parts, and about half a minute's for the largest.
  With `--stock` it does at most about twice that, and if it stops early, it never says that nothing can
  be built. `--broken` can double either again, since the search without it comes first.
- If it may have missed more spokes, or stopped before it had found a pattern, the message ends by
  suggesting narrower angle limits. That comes after any sentence about `--stock` in the same message.
