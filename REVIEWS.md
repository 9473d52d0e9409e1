# Reviews

## 2027-01-08, of fc064a9
**No bug found.** I called the package from a separate program, and checked its answers with code of
my own.

### What I tried
- 6,750 solids whose box was known (bricks, cut and rounded bricks, prisms, cones, chairs), each at
  five tilts. None got a box over 0.1% larger than the one that it was built in.
- 20,000 lines, cards, slivers and solids, from 1e-60 to 1e90 across, with ties, and some far from
  zero. I checked labels, containment, faces, snapping, and standing footprints against an exact hull,
  and that `fit_box`, `compare` and `measure_scan` agree.
- 1,200 scans on a grid, against trying every pair. They had exact ties at the gap and the margin,
  gaps from 1e-319 to 1e90, and an up from 1e-320 to 1e308 long.
- Repeats and reordering, noisy points with a tolerance, and snap angles at the limit and out of range.
- `stet add` in a new project, with README's first example and its snapping example.
- Some 30 scans of a million points, for time.

### For the owner to decide
These break no rule, but could hurt a user. Times are from a busy machine with four cores.

1. **A scan with thousands of things takes minutes.** Each thing gets the whole search. A million
   points took 5 s as 36 balls, and 105 s as 2,000 balls. A bare belt of 1,000 by 1,000 points, 1 apart
   with noise of 0.5 in height (gap 1.5, margin 0.5), took 3 s with a `fewest` of 10. With 4, the noise
   made 10,576 things, and it took 36 s. Is that acceptable?
2. **Two things can take minutes too,** though only in a scan that's made for it. Put 500,000 points
   evenly on a ring of radius 1.000001, and 500,000 on its axis from -0.01 to 0.01, and tilt it all.
   With a gap of 1 that took 61 s, and with a gap of 0.9, 3 s. A radius of 1.000000001 took 192 s.
3. **An upright can seldom snaps.** At 2 degrees, 100 of 100 noisy cartons snapped, but only 8 of 100
   noisy cans (radius 5, height 12), since the noise decides how a can's box is rolled. That's the
   ticket's rule. Should an axis that the points don't settle count?
4. **A snap can cost a great deal of room, with no warning.** A rod of 200 by 1 by 1, turned 1.9 degrees
   about (0, 1, 1), snaps at 2 degrees to 32 times its volume. Should there be a limit?
5. **Up has to be exactly along an axis for a standing box to snap.** An up that comes from a quarter
   turn, such as (0, cos 90°, 1) = (0, 6e-17, 1), counts as a slope. The ticket's brick, turned 1 degree
   about z, then has a parcel size of 40 by 30, where (0, 0, 1) gives 40.517 by 30.694. Should an up
   that's off only by rounding count as level?

One thin cloud's box was 13% larger at one tilt than at another, a little over the 10% that README
measured, and one flat ring's rectangle was 0.003% larger than the smallest. NOTES.md already settles
that there's no bound.

## 2027-01-08, of 9df77ce
**No bug found.** This second review looked where the first didn't: at capsules, at the winner, and at
the gaps that NOTES.md names. I called the package from separate programs.

### What I tried
- 3,400 shapes of 17 kinds (hammers, bent pipes, tables, cones) and 30,000 small whole-number clouds,
  against a box search and a capsule search of my own. No capsule was over 1% larger than mine. For the
  boxes, see 1 below. The 30,000 all had the label that exact arithmetic gives.
- 336 known capsules, from a ball to 1e12 times as long as its radius, and 150 clouds scaled from 1e-97
  up to 1e100. Also regular solids at 300 tilts each, and cartons at map coordinates.
- 15,000 cards, discs, ribbons and rods, rounded to F32 or to between 3 and 15 places, with a tolerance.
- 12,000 things on a floor, with up along each axis either way or on a slope, and the floor's spot far
  off. The parcel sizes agreed with the standing boxes, and with the known heights.
- In a new project: mesh indexes, lines of text and a `unique` type as points, the extreme values of
  `fewest`, an infinite tolerance, 16 tasks at once, and `stet prove`.
- 13 inputs of a million points, such as nested pipes and shells, and stacked sheets just over a gap
  apart. Ten took under 4 s. Two with coordinates near 1e-310 took 4 and 8 s. A million things of one
  point each took 17 s and 1 GB.

### For the owner to decide
These break no rule, but could hurt a user. The first review's five questions are still open.

1. **A regular octahedron's box is 12.5% larger than it need be.** The six points (±1, 0, 0), (0, ±1, 0)
   and (0, 0, ±1) get 1.633 by 1.414 by 1.155, a volume of 2.667. A cube of side 4/3 along (1, 2, 2),
   (2, 1, -2) and (-2, 2, -1) holds them in 2.370, and the package finds it at 271 of 300 random tilts.
   NOTES.md gives no bound, but this simple solid is past the worst case that README measured, of 10%.
   It was the worst that I found. Of 27,491 whole-number solids, 107 got a box over 1% larger than mine.
2. **A right-angled triangle has two sizes, and noise picks one.** Take the prism with corners (0, 0),
   (40, 0) and (0, 30), and z of 1 or 21. Its footprints of 40 by 30 and 50 by 24 tie. In 200 scans with
   noise of 0.01, the parcel was 40 by 30 in 83, and 50 by 24 in 117, though it stood square to the axes
   and the snap angle was 2. With no noise, a turn of 1 degree about z snaps its fitted box, and one of
   -1 gives 50 by 24 by 20, which doesn't snap. A length limit or a price could go either way. Should a
   tie or a near tie go to the shorter box, or to the one that's nearer upright?
3. **The same tie decides a label.** A bar 100 long, whose ends are right-angled triangles with legs of
   4, fits in a slab 2.83 thick. With a tolerance of 3, it was flat at 102 of 200 tilts, and solid at the
   rest. NOTES.md says that a tolerance goes by the fitted box. Should it go by the thinnest slab?
4. **A box seldom contains all of its own corners.** For 198 of 200 tilted bricks, one of `corners()`
   was outside by a rounding error. README warns of it, and its remedy, `clearance(point) >= -rounding`,
   held for all 12,000 standing boxes. Should there be a call that allows for the rounding?
