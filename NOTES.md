# Notes

## Open questions
1. Where turned footprints tie in both area and length, should the one that's nearest upright win?
   Today rounding decides. A regular hexagon that's turned 1 degree, with a snap angle of 2, snaps at
   40 of 100 places along the belt, so its size still changes there. Rule 13 allows that.

## Rules that must always hold
1. Every one of my points is inside the box or the capsule that I get.
2. A fitted box never takes more room than the upright one, apart from rounding. Only a standing box
   on a sloping floor may.
3. Repeating points changes nothing.
4. Flat, straight and single-point inputs are labeled as such, and solid ones aren't.
5. Each face of a box names one of my points, and that point touches it.
6. The wrapper that's reported as the tightest is the one that takes the least room.
7. Points that can't be measured are refused, and never give a wrong answer or a crash.
8. Every position in my scan is in exactly one place: the floor, the strays or one thing. Points
   share a thing only through links, and linked points are never parted.
9. Every point of a thing is inside each of that thing's wrappers.
10. Reordering a scan's points moves no position to another group.
11. With no snap angle, or one of 0, nothing snaps, and the option changes no answer.
12. A box that I get is exactly the upright box, or exactly the box that I'd get with no snap angle.
13. Of the smallest footprints, I get the shortest, wherever my parcel stands and however it's turned
    about up, unless its box snaps.
14. An up whose other two numbers are each no more than 1e-14 times the third in size gives exactly
    that axis's answer.

## Other rules
- Of points at the same position, only the first is named, even as touching. 0 and -0 are the same
  position.
- `rounding` is 8 epsilons of the largest coordinate plus 32 of the upright box's diagonal, and at
  least 1e-100. So a cloud that's smaller than that is labeled a single point.
- One rounding serves all three axes, so a unit cube at x = 1e15 is labeled a single point.
- The layout is how many sides of the fitted box, before any snap, are longer than the rounding and
  the tolerance. So a tilted card is still flat when it snaps to a box with some thickness (rule 4).
- A tolerance goes by the fitted box, even where a thinner slab would hold the points.
- Around flat or straight points the box is chosen by its area or its length. It's the tightest,
  unless a snap gives it a volume and the capsule has less.
- The tightest is judged after any snap, so a capsule that lost to the tilted box may win (rule 6).
- A snap angle never changes the capsule.
- A snap goes by the box's axes alone, however much room it costs. That includes axes that the points
  don't settle, such as those across a line or a drum.
- A fitted box is the best that the search finds, with no bound on how near the smallest it is.
- A search that goes wrong gives the upright box or a ball, with no warning.
- `contains` doesn't allow for the rounding.
- `fit_upright_box` returns no label and no rounding.
- A point touches a shape if it's within the rounding, the tolerance, or a millionth of the shape's
  thickness, which is a box's shortest side or a capsule's diameter. Every point of a flat cloud
  touches its fitted box, unless that has snapped.
- A fitted box stays upright unless tilting saves more than one part in 10^12, or leaves it with fewer
  sides that are longer than the rounding.
- A box's axes are right-handed, and ordered to be as near to x, y and z as they can.
- The tolerance doesn't affect which wrapper is the tightest. A negative or NaN one is a caller's
  bug, and panics. So does a snap angle that's NaN or outside 0 to 45. One of -0 counts as 0.
- A point that isn't finite is in no shape, and its `clearance` may be NaN.
- A refusal names the first point at fault. One that has both faults is called not finite.
- The tolerance widens neither a scan's gap nor its floor's margin.
- A floor's margin may be 0, and any gap that's finite and above zero will do, however large or small.
- A footprint ties with the smallest if it's larger by no more than one part in 10^12, or than the
  rounding times the smallest's length. Lengths tie within one part in 10^12, or the rounding.
- A standing box's axes are ordered like any box's, so the one along up may be any of the three, and
  may point down.
- Where turned footprints tie in both area and length, as a regular hexagon's do, rounding decides
  which way the standing box faces, and so whether it snaps.
