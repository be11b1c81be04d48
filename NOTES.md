# Notes

## Open questions about the spec
None.

## Rules that must always hold
1. No hole takes two spokes.
2. Every pattern repeats exactly around the wheel, at least twice.
3. On each flange, every forward-leaning spoke is matched by a backward-leaning one at the same angle.
4. No spoke's angle is outside the limits that I gave, by however little.
5. Both flanges have spokes, and the same number of them.
6. The tables show the pattern that was checked, and the spokes in a group are all the same length.
7. No pattern is described as strength-tested.
8. A pattern gets each note exactly when that note's rule says so, judged without rounding.
9. An offset other than zero is never used unless I gave its unit.
10. I can build every listed pattern from my stock: each spoke is within the tolerance, and no length
    is overdrawn.
11. No better buildable pattern is left out, unless the answer says that the search stopped early.
12. The stock file is never changed.
13. No listed pattern puts a spoke in a hole that I said is broken.
14. A size that could be one number with a decimal comma is never read as two.
15. No line of stock that I gave is ignored without a word.

## Other rules that a user would notice

### The parts and the angles
- A part has at most 1,000 holes, which is far beyond any real wheel. A hub's count is even, and so is
  a staggered rim's. The two counts may be equal.
- The offset is less than the angle between a flange's holes. A spoke angle is less than half a turn.
- An angle is never rounded. One in degrees with more than 16 decimals is refused. If an offset allows
  no exact balance, the message gives the step that it has to be a multiple of.
- A hole number in `--broken` is digits alone, with no sign or blanks. Leading zeros are allowed.

### Which patterns are listed
- A pattern may repeat by any common divisor of a flange's hole count and the rim's, and not only the
  greatest. On a staggered rim, it's the count of one side's holes. Broken holes don't change that.
- A radial spoke needs no partner, and an all-radial pattern ranks like any other, since many push-rim
  wheels are radial.
- Only the patterns with the most spokes are listed, however few that is. They're ordered by the
  shortest run of empty rim holes, then the fewest neighbours that go to the same flange, the fewest
  that lean the same way, the narrowest range of angles, and the most repeats. A broken hole counts as
  an empty one.
- Patterns that use the same set of spokes count as one, even with the flanges swapped.
- Those rules apply among the patterns that the stock can build and that leave the broken holes empty.
  With unlike flanges, a pattern may be buildable only one way round. The hub may sit at any position
  in the rim, so if the search finishes, the best patterns are as good whichever hole I call number 1.
- A stock or broken holes that rule out nothing on the list change none of its lacings. For broken
  holes, that's only if the search without them didn't stop early. If the two would keep different
  lacings that tie, the list without `--broken` is the one that's kept.
- If there's no pattern even without the stock, the message is the one without it. The message speaks
  of the broken holes only if they may be the cause.

### Stopping early
- A search does a few seconds' work at most for real parts, and about half a minute's for the largest.
  A stock can double that, and broken holes can double it again. If it stops early, the answer says
  whether it may have missed more spokes or only a more even pattern, and never that nothing can be
  built. If it may have missed more spokes, or had found no pattern, the message ends by suggesting
  narrower angle limits, after any sentence about `--stock`.

### Groups, lengths and notes
- The two flanges never share a group, since a hub's sides can differ in size.
- The sizes affect which patterns are listed only through a stock. A length that's exactly halfway
  between two tenths may be rounded either way.
- In the stock file, blanks are spaces or tabs, and may also begin or end a line, or come before a `#`.
  A comment can't follow a count. Skipped lines count toward a bad line's number.
- A pattern's notes come in this order: the left flange's, the right's, reversing the hub, a quarter
  turn, and spacing. A flange that's radial isn't also called nearly radial.
- The note on spacing gives the widest angle between neighbouring spokes. They may be of either flange,
  or on each side of hole 1, and no hole between them need be empty.
