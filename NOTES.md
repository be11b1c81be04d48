# Notes

## Open questions about the spec
- **What is the flange offset?** It's taken as an angle: how far the right flange's holes are turned
  from the left's. Spoke calculators use the same words for a distance along the axle, but the spec
  gives no other size, and a distance doesn't affect which holes match.
- **Where is a spoke's angle measured?** At the axle, between the spoke's hub hole and its rim hole.
  That's the only spoke angle that is an exact fraction of a turn, whatever the parts' sizes.
- **Must the flanges take the same number of spokes?** The spec only says to keep the wheel
  symmetric. It's taken as yes.
- **May holes stay empty in both parts?** Yes, when the rules leave no way to fill either one.

## Rules that must always hold
1. No hole takes two spokes.
2. Every pattern repeats exactly around the wheel, at least twice.
3. On each flange, every forward-leaning spoke is matched by a backward-leaning one at the same angle.
4. No spoke's angle is outside the limits that I gave, by however little.
5. Both flanges have spokes, and the same number of them.
6. The tables show the pattern that was checked, and the spokes in a group are all the same length.
7. No pattern is described as strength-tested.
