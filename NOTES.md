# Notes

## Open questions about the spec
- **What is the flange offset?** It's taken as an angle: how far the right flange's holes are turned
  from the left's. Spoke calculators use the same words for a distance along the axle, but the spec
  gives no other size, and a distance doesn't affect which holes match. A small distance can pass for
  an angle: on a 24-hole hub, `--offset 25` meant as millimetres gives tables for a hub that doesn't
  exist. Only the heading shows it. The alternative is to require a unit.
- **Where is a spoke's angle measured?** At the axle, between the spoke's hub hole and its rim hole.
  That's the only spoke angle that is an exact fraction of a turn, whatever the parts' sizes.
- **Must the flanges take the same number of spokes?** The spec only says to keep the wheel
  symmetric. It's taken as yes.
- **May holes stay empty in both parts?** Yes, when the rules leave no way to fill either one.
- **May any rim hole go to either flange?** The spec doesn't mention drilling. It's taken as yes,
  unless `--staggered` is given, and the answer's heading says which was assumed.
- **Should a sparse or nearly radial pattern be refused, or get a note?** It's taken as no, since the
  mechanic assesses it. A 36-hole hub and a 32-hole rim get 8 spokes at 59 to 61 degrees, with no
  note. At 0 to 1 degree the spokes lean 0.625 degrees, and don't get the note on radial flanges.
- **Should an all-radial pattern come last?** It's ranked like any other, so with `--min-angle 0` it
  can be first, with its note.
- **Is a prompt answer worth a less even pattern?** It's taken as yes. With wide limits or a long
  list, the search can stop early on ordinary parts, and says so. A 40-hole hub and a staggered
  48-hole rim at 0 to 90 degrees get a best pattern that spans 66 degrees, though one spans 25.5.

## Rules that must always hold
1. No hole takes two spokes.
2. Every pattern repeats exactly around the wheel, at least twice.
3. On each flange, every forward-leaning spoke is matched by a backward-leaning one at the same angle.
4. No spoke's angle is outside the limits that I gave, by however little.
5. Both flanges have spokes, and the same number of them.
6. The tables show the pattern that was checked, and the spokes in a group are all the same length.
7. No pattern is described as strength-tested.

## Other rules that a user would notice
- A part has at most 1,000 holes, which is far beyond any real wheel. A hub's count is even, and so is
  a staggered rim's. The two counts may be equal.
- The offset is less than the angle between a flange's holes, which also catches the larger
  distances that are typed by mistake. A spoke angle is less than half a turn.
- An angle in degrees has at most 16 decimals. A longer one is refused, and not rounded.
- An offset is never rounded. If it allows no exact balance, the message gives the step that it has to
  be a multiple of.
- A pattern may repeat by any common divisor of a flange's hole count and the rim's, and not only the
  greatest. On a staggered rim, it's the count of one side's holes.
- A radial spoke needs no partner. It's allowed only if `--min-angle` is 0.
- Only the patterns with the most spokes are listed, however few that is.
- They're ordered by the shortest run of empty rim holes, then the fewest neighbours that go to the
  same flange, the fewest that lean the same way, the narrowest range of angles, and the most repeats.
- Patterns that use the same set of spokes count as one, even with the flanges swapped.
- The two flanges never share a group, since a hub's sides can differ in size.
- A pattern gets a note if a flange is all radial, or a spoke is at a quarter turn or more.
- The search does a fixed amount of work for each question at most: a few seconds' worth for real
  parts, and about half a minute's for the largest. If it stops early, the answer says whether it may
  have missed more spokes, or only a more even pattern.
