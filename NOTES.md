# Notes

## Open questions
- **Does a repeat of a touching point touch too?** The spec wants the points that touch, and also
  says that repeats change nothing. Of the points at one position, only the first is named.
- **How thin is flat?** Tilted points are almost never exactly in one plane once they're rounded.
  They count as flat, straight or a single point to within that rounding, or within a tolerance that
  the caller gives.

## Rules that must always hold
1. Every one of my points is inside the box or the capsule that I get.
2. A fitted box never takes more room than the upright one, apart from rounding.
3. Repeating points changes nothing.
4. Flat, straight and single-point inputs are labeled as such, and solid ones aren't.
5. Each face of a box names one of my points, and that point touches it.
6. The wrapper that's reported as the tightest is the one that takes the least room.
7. Points that can't be measured are refused, and never give a wrong answer or a crash.
