# Notes

## Rules that must always hold
1. Every one of my points is inside the box or the capsule that I get. In a scan, every point of a
   thing is inside each of that thing's wrappers.
2. A box never takes more room than the upright one, apart from rounding. Only a standing box on a
   sloping floor may.
3. Repeating points changes nothing.
4. Flat, straight and single-point inputs are labeled as such, and solid ones aren't.
5. Each face of a box names one of my points, and that point touches it.
6. The wrapper that's reported as the tightest is the one that takes the least room.
7. Points that can't be measured are refused, and never give a wrong answer or a crash.
8. Every position in my scan is in exactly one place: the floor, the strays or one thing. Points
   share a thing only through links, and linked points are never parted. Reordering the points
   moves no position to another group.
9. A box that I get is exactly the upright box, or exactly the box that I'd get with no snap angle.
   With no snap angle, or one of 0, nothing snaps.
10. Of the smallest footprints, I get the shortest, wherever my parcel stands and however it's turned
    about up, unless its box snaps.
11. An up whose other two numbers are each no more than 1e-14 times the third in size gives exactly
    that axis's answer.

## Other rules
- Of points at the same position, only the first is named, even as touching. 0 and -0 are the same
  position, and the same snap angle.
- `rounding` is 8 epsilons of the largest coordinate plus 32 of the upright box's diagonal, and at
  least 1e-100. One rounding serves all three axes, and a cloud that's smaller than it is labeled a
  single point, as a unit cube at x = 1e15 is.
- A point touches a shape if it's within the rounding, the tolerance, or a millionth of the shape's
  thickness, which is a box's shortest side or a capsule's diameter. So every point of a flat cloud
  touches its fitted box.
- Around flat or straight points, the fitted box is chosen by its area or its length.
- A fitted box stays upright unless tilting saves more than one part in 10^12, or leaves it with fewer
  sides that are longer than the rounding.
- A box's axes are ordered to be as near to x, y and z as they can. So a standing box's axis along up
  may be any of the three, and may point down.
- A footprint ties with the smallest if it's larger by no more than one part in 10^12, or than the
  rounding times the smallest's length. Lengths tie within one part in 10^12, or the rounding.
- The tolerance doesn't affect which wrapper is the tightest, and widens neither a scan's gap nor its
  floor's margin.
- A point that isn't finite is in no shape, and its `clearance` may be NaN.
- A point with one coordinate that isn't finite and another that's too large is refused as not finite.
