# Notes

## Open questions
- **Does a repeat of a touching point touch too?** The spec wants the points that touch, and also
  says that repeats change nothing. Of the points at one position, only the first is named.
- **How thin is flat?** Tilted points are almost never exactly in one plane once they're rounded.
  They count as flat, straight or a single point to within that rounding, or within a tolerance that
  the caller gives.
- **What wastes least around flat or straight points?** Several wrappers may have no volume. The box
  wins, and it's chosen by its area or its length.
- **How near the smallest must a box be?** The spec names a search, and no bound. Some boxes are 10%
  larger than they could be. More starts or an exact method would take longer.
- **Should a tolerance go by the thinnest slab that holds the points?** It goes by the fitted box,
  which can be thicker. (4, 4, 1), (4, 3, 0), (0, 0, 1) and (6, 3, 1) are 1 thick in z, but their box
  is 1.3 thick, so they're solid at a tolerance of 1.1. The slab would need a search of its own.
- **Should a search that goes wrong be reported?** Only a bug here can cause that. The call then
  returns the upright box or a ball with no warning, so that it never panics. It could fail instead.
- **Should `contains` allow for the rounding?** It doesn't, so about half of all tilted flat boxes
  don't contain their own center.
- **Should `fit_upright_box` return a label and the rounding too?** It doesn't, since the label takes
  a search. `compare` has both.
- **Should each axis have its own rounding?** There's one for all three, so a unit cube at x = 1e15
  is labeled a single point.

## Rules that must always hold
1. Every one of my points is inside the box or the capsule that I get.
2. A fitted box never takes more room than the upright one, apart from rounding.
3. Repeating points changes nothing.
4. Flat, straight and single-point inputs are labeled as such, and solid ones aren't.
5. Each face of a box names one of my points, and that point touches it.
6. The wrapper that's reported as the tightest is the one that takes the least room.
7. Points that can't be measured are refused, and never give a wrong answer or a crash.

## Other rules
- Of points at the same position, the first is the one that's named. 0 and -0 are the same position.
- `rounding` is 8 epsilons of the largest coordinate plus 32 of the upright box's diagonal, and at
  least 1e-100. So a cloud that's smaller than that is labeled a single point.
- The layout is how many sides of the fitted box are longer than the rounding and the tolerance.
- A point touches a shape if it's within the rounding, the tolerance, or a millionth of the shape's
  thickness, which is a box's shortest side or a capsule's diameter. Every point of a flat cloud
  touches its fitted box.
- A box stays upright unless tilting saves more than one part in 10^12, or leaves it with fewer
  sides that are longer than the rounding.
- A box's axes are right-handed, and ordered to be as near to x, y and z as they can.
- The tolerance doesn't affect which wrapper is the tightest. A negative or NaN one is a caller's
  bug, and panics.
- A point that isn't finite is in no shape, and its `clearance` may be NaN.
- A refusal names the first point at fault. One that has both faults is called not finite.
