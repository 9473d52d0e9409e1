# Reviews

## 2027-01-08, of fc064a9
**No bug found.** I called the package from a separate program, and checked its answers with code of
my own.

### What I tried
- 6,750 solids whose box was known (bricks, cut and rounded bricks, prisms, cones, chairs), each at
  five tilts. None got a box over 0.1% larger than the one that it was built in.
- 20,000 lines, cards, slivers and solids, from 1e-60 to 1e90 across, with ties, and some far from
  zero. I checked labels, containment, faces, snapping, and standing footprints against an exact hull,
  and that `fit_box`, `compare` and `measure_scan` agree.
- 1,200 scans on a grid, against trying every pair. They had exact ties at the gap and the margin,
  gaps from 1e-319 to 1e90, and an up from 1e-320 to 1e308 long.
- Repeats and reordering, noisy points with a tolerance, and snap angles at the limit and out of range.
- `stet add` in a new project, with README's first example and its snapping example.
- Some 30 scans of a million points, for time.

### For the owner to decide
These break no rule, but could hurt a user. Times are from a busy machine with four cores.

1. **A scan with thousands of things takes minutes.** Each thing gets the whole search. A million
   points took 5 s as 36 balls, and 105 s as 2,000 balls. A bare belt of 1,000 by 1,000 points, 1 apart
   with noise of 0.5 in height (gap 1.5, margin 0.5), took 3 s with a `fewest` of 10. With 4, the noise
   made 10,576 things, and it took 36 s. Is that acceptable?
2. **Two things can take minutes too,** though only in a scan that's made for it. Put 500,000 points
   evenly on a ring of radius 1.000001, and 500,000 on its axis from -0.01 to 0.01, and tilt it all.
   With a gap of 1 that took 61 s, and with a gap of 0.9, 3 s. A radius of 1.000000001 took 192 s.
3. **An upright can seldom snaps.** At 2 degrees, 100 of 100 noisy cartons snapped, but only 8 of 100
   noisy cans (radius 5, height 12), since the noise decides how a can's box is rolled. That's the
   ticket's rule. Should an axis that the points don't settle count?
4. **A snap can cost a great deal of room, with no warning.** A rod of 200 by 1 by 1, turned 1.9 degrees
   about (0, 1, 1), snaps at 2 degrees to 32 times its volume. Should there be a limit?
5. **Up has to be exactly along an axis for a standing box to snap.** An up that comes from a quarter
   turn, such as (0, cos 90°, 1) = (0, 6e-17, 1), counts as a slope. The ticket's brick, turned 1 degree
   about z, then has a parcel size of 40 by 30, where (0, 0, 1) gives 40.517 by 30.694. Should an up
   that's off only by rounding count as level?

One thin cloud's box was 13% larger at one tilt than at another, a little over the 10% that README
measured, and one flat ring's rectangle was 0.003% larger than the smallest. NOTES.md already settles
that there's no bound.
