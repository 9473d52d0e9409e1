# snug
Fits a tilted box or a capsule around points in three dimensions, and says which wastes the least
room. It's for collision shapes, parcel sizes and the like.

Add it to your project with `stet add PATH/TO/THIS/FOLDER boxes/snug`, which takes a few minutes
to prove that the package can't panic. Your points can be of any type, with a function that gives
their coordinates:

```stet
import boxes/snug
import vectors { vec3 }

data Pin { name: Text, x: F64, y: F64, z: F64 }

fn main() {
  pins = [
    Pin { name: "north", x: 0.0, y: 5.0, z: 0.0 },
    Pin { name: "east", x: 4.0, y: 3.0, z: 0.0 },
    Pin { name: "south", x: 2.5, y: 0.0, z: 0.0 },
    Pin { name: "west", x: -1.5, y: 2.0, z: 0.0 },
    Pin { name: "middle", x: 1.0, y: 2.5, z: 0.0 },
  ]

  fit = snug.fit_box(pins, pin => vec3(pin.x, pin.y, pin.z))
  [length, width, _] = fit.shape.dimensions()
  Console.print("{fit.layout.name}, {length.to_fixed(2)} by {width.to_fixed(2)}")  // flat, 4.47 by 3.35

  fits = snug.compare(pins, pin => vec3(pin.x, pin.y, pin.z))
  Console.print(fits.tightest.name)  // tilted_box
  Console.print(fits.capsule.touching.map(index => pins[index].name).join(" "))  // north east south west
}
```

demo/main.stet is a longer example.

| Call | What it returns |
|-|-|
| `fit_box(points, position)` | A `Fit<Cuboid>`, tilted if that makes it smaller |
| `fit_capsule(points, position)` | A `Fit<Capsule>` |
| `compare(points, position)` | The fits `upright_box`, `tilted_box` and `capsule`, and which is `tightest` |
| `fit_upright_box(points, position)` | Just the `Cuboid` along x, y and z, with no search |
| `measure_scan(points, position, gap, fewest)` | A `Scan`, with each thing in it measured (see below) |

- A **Fit** has the `shape`, the `layout` of the points (`:single_point`, `:straight`, `:flat` or
  `:solid`), the indexes of the points `touching` it, and the `rounding`, a length that's too short
  to mean anything at the size of your coordinates.
- A **Cuboid** has `center()`, `axes()`, `size()` along each axis, `dimensions()` with the longest
  first, `corners()`, and `faces()`, each with the index of a `point` that touches it.
- A **Capsule** has `start`, `end`, `radius`, `center()`, `axis()`, `segment_length()` and
  `full_length()`.
- Both have `volume()`, `contains(point)` and `clearance(point)`, which is how deep inside a point
  is. It's negative outside, and beyond a box's edge or corner it understates how far.
- `contains` accepts all of your points, but has no margin. Any other point on the surface may go
  either way, even a box's own corner or a flat box's center. For those, test
  `clearance(point) >= -rounding`. If you rebuild a shape elsewhere from its numbers, grow it by
  `rounding` on every side.

All but `fit_upright_box` take an optional `tolerance`, for points that were measured or came from F32s.
Points whose fitted box is no thicker than that count as flat or straight, and a point that near the
surface touches it. The shape itself doesn't change. A negative or NaN tolerance panics.

A call fails if there are no points, or a coordinate is NaN, infinite or beyond 1e100, where volumes
begin to overflow.

## Snapping a box upright
Noise can tilt the box around a crate that stands square to the axes. To get the upright box in that
case, pass a `snap_angle` in degrees to `fit_box`, `compare` or `measure_scan`:

```stet
fit = snug.fit_box(pins, pin => vec3(pin.x, pin.y, pin.z), snap_angle: 2.0)
```

If each of the fitted box's three axes is within that angle of x, y or z, pointing either way, you get
the upright box in its place, with the upright box's faces and touching points. Otherwise nothing
changes, so a box is never partly straightened. An angle that misses the limit only by rounding may
go either way.

- The angle is from 0 to 45, and any other value panics. The default is 0, which snaps nothing.
- The `layout` and the capsule don't change. A tilted card is still `:flat`, though its upright box
  may have some thickness.
- `tightest` is judged after the snap, so a capsule that lost to the tilted box may now win.
- A snap goes by angles alone. Around something long or thin, it can cost many times the room.
- All three axes count, even those that the points don't settle. A line or a drum that's nearly along
  z doesn't snap if its box happens to be rolled about that axis.

## A whole scan
`measure_scan` takes a raw scan, with the belt, several parcels and some specks in it, and measures
each parcel. This is from demo/belt/main.stet:

```stet
belt = snug.Floor { spot: vec3(0.0, 0.0, 0.0), up: vec3(0.0, 0.0, 1.0), margin: 0.5 }
scan = snug.measure_scan(raw_scan(), point => point, gap: 2.0, fewest: 10, floor: belt)

for thing in scan.things {
  size = thing.parcel_size else panic("with a floor, every thing has a parcel size")
  sides = [size.length, size.width, size.height].map(side => side.to_fixed(1)).join(" x ")
  Console.print("a parcel of {sides} cm, from {thing.indexes.size} points")
}
// a parcel of 40.0 x 30.0 x 20.0 cm, from 1215 points
// a parcel of 25.0 x 18.0 x 12.0 cm, from 494 points
```

Each position ends up in one of the **Scan**'s three lists:
- `floor_points` are below the floor, or no more than its `margin` above it, along `up`. They link
  nothing. The floor is optional, and `up` can have any length.
- `things` are the groups with at least `fewest` different positions. Two points are linked if
  they're no farther apart than the `gap`, and a chain of links makes a group. Things with more
  positions come first, and a tie goes to the one whose first point comes earlier. There may be none.
- `strays` are the points of the smaller groups.

Every index is into the whole scan, in faces and touching lists too. Lists of indexes rise, and name
only the first point at each position. A distance or a height that misses its limit only by rounding
may go either way, but the order of the points never decides it.

If two of `up`'s three numbers are each no more than 1e-14 times the third in size, it counts as along
x, y or z. The whole answer is then the one for an up that's exactly along that axis, pointing the
same way, so (0, 6e-17, 1) from a quarter turn is level. An up that misses this limit only by rounding
may go either way. Any other up is a slope.

A **Thing** has its `indexes`, and the `comparison` that `compare` gives for its points alone. With a
floor it also has these, which are otherwise none:
- `standing_box` is a `Fit<Cuboid>` with one axis along up, and the smallest footprint of any such
  box. It rests on the thing's points, so it needn't reach the floor. If up is along x, y or z, it's
  the upright box unless turning makes the footprint smaller, or as small and shorter. On a slope it
  may be larger than the upright box. It never competes for `tightest`. With a `snap_angle`, it then
  snaps by its own axes if up is along x, y or z, and never on any other floor.
- `parcel_size` has the `length` and `width` of that box's footprint, after any snap and longer
  first, and the `height` of the highest point above the floor.

Where footprints tie for the smallest area, apart from rounding, the standing box takes the shortest,
on any floor. So a wedge that fits both 40 by 30 and 50 by 24 measures 40 by 30, wherever it stands
and however it's turned. That rule has limits:
- A footprint that's really smaller still wins, however long it is. So **noise can break a tie either
  way,** and a `tolerance` doesn't prevent that.
- If turned footprints tie in length too, as a regular hexagon's do, the box may face any of those
  ways. Its size is the same, but it may snap at one place and not at another.
- It's for standing boxes alone. A fitted box may be any of those that tie in volume, which can change
  a label under a tolerance. A triangular bar may be `:flat` at one tilt and `:solid` at another.

Points are refused with the same `Problem` as in the other calls, even those that would have been
floor or strays. After that, the call fails with the first **BadSetting** of these:

| BadSetting | When |
|-|-|
| `:gap` | It isn't finite and above zero |
| `:fewest` | It's below 1 |
| `:floor_spot` | It would be refused as a point |
| `:floor_up` | It's zero or not finite |
| `:floor_margin` | It's negative or not finite |

## How snug, and how fast
Boxes start from the coordinate axes, the directions of greatest spread and frames made from extreme
points, and are refined by turning. A capsule is refined by moving its ends. That's a search, so
**a smaller wrapper may exist.** On 60,000 small clouds and simple solids, the box was within 0.1% of
the best of 60 random starts 99.6% of the time, and the worst was 3.4% larger. The worst of their
capsules was 1.9% larger than the best of 30 random starts. Those are measurements, and not limits.

A fit takes a few milliseconds for a small cloud, and some 50 ms for a thousand points on a
ball. Comparing all the wrappers for a million points takes about a second and 110 MB.

A standing box's footprint isn't a search of that kind: unless it snaps, it's the smallest, apart
from rounding.

A scan of a million points with a few dozen things takes up to about 3 seconds and 190 MB, with a narrow
gap or a wide one. Each thing takes a fit of its own, so thousands of things can take minutes. So can
dense surfaces that face each other from barely more than the gap, such as a ring around a short rod
that's a millionth too far from it to be linked.

## What's proved
These rules hold in floating-point arithmetic as it really runs, and for any snap angle.

Four terms in the tables mean whatever the package's code says that they do: a box that's **near
upright**, an up that's **along x, y or z**, a **floor point**, and a **link**. Apart from the row on
level floors, it's only tested that the code judges these as described above, such as that a floor
point is at most the margin high.

The first table is for `fit_box`, `fit_capsule`, `compare` and `fit_upright_box`. Their claims are in
snug.stet, survey.stet and proofs/.

| Rule | What's proved | What's only tested |
|-|-|-|
| Inside | Every point is inside every box and capsule, as its `contains` judges it. | That `contains` turns away outside points. That a capsule's distances and dimensions agree with ordinary geometry. |
| A box's numbers | Its axes are right-handed unit vectors at right angles, to 1e-13. Rebuild it from its axes and size about its center, any corner or any face's center: it holds every point, and each face meets the point that it names. The error is at most 1e-10 times the largest coordinate (or 1e-30 if that's more), for coordinates up to 1e20. | Larger coordinates, and the much tighter margin of `rounding`. The order of `dimensions()`. |
| Faces | Each face names the first point that's exactly level with it. The fitted box lists that point as touching. | That the upright box lists it too. |
| No larger than upright | The fitted box is the upright box itself, or has less volume. A side of the upright box that's shorter than `rounding` counts as that long. | How much a tilt has to save. |
| Repeats | Repeats added at the end of the list change nothing at all. Repeats elsewhere, and reordering, don't change a box's shape, label or rounding. | That they don't change the capsule, the winner or the touching positions either. |
| Labels | Every fit's label says how many sides of the fitted box, before any snap, are longer than the rounding and the tolerance. | That flat or straight points get a flat or straight box, and so the right label. |
| Touching | Each fit lists, in rising order, exactly the points whose `clearance` from its own shape is within the margin in NOTES.md, without repeats. | That `clearance` is an inside point's distance to the surface, and that a capsule's list is never empty. |
| Rounding | It's the formula in NOTES.md. | That it's enough to cover the arithmetic. |
| Tightest | The capsule wins exactly when it has less volume than the fitted box, and every side of that box is longer than `rounding`. Otherwise the fitted box does. Where all sides of both boxes are longer than `rounding`, no wrapper has less volume than the winner. | The formulas for volume. |
| Snapping | A box is exactly the upright box, or exactly the one with no snap angle. It snaps exactly when the angle isn't 0 and the box is near upright. It then has the upright box's faces and touching list, and the label and the other wrappers stay the same. Otherwise nothing changes. | |
| Refusals | Points are refused for the reasons above and no others. A refusal names the first point at fault, and the right fault. | Its message. |
| No crashes | Every call ends and doesn't panic, unless memory runs out or you pass a bad `tolerance` or `snap_angle`. | That a million points can be wrapped, in test/large.stet. |

That the shapes are snug is only tested, and the proofs would allow a box that never tilts. In the
tests, bricks, capsules, whole or cut tetrahedra, octahedra and other symmetric solids get their known
answers, flat points get the smallest rectangle, and random tilts and moves find nothing smaller.

The second table is for `measure_scan`. Its claims are in scans.stet, scan_rules.stet and
proofs/leveling.stet.

| Rule | What's proved | What's only tested |
|-|-|-|
| One place | The first point at each position is in exactly one place: the floor, the strays or one thing. Those lists rise, and have nothing else. | |
| Floor | `floor_points` lists all of the floor points, and no others. | |
| Level floors | Any two ups that are within the limit of one axis, pointing the same way, give the same scan, bit for bit. Such an up counts as along x, y or z, and is replaced by the axis itself. | That any other up is a slope. |
| Links | No link leads from a thing to a stray or another thing, and a thing can't be split without cutting a link. Floor points link nothing. | |
| Things and strays | Each thing has at least `fewest` positions, and each stray's group has fewer. Things are in the order given above. | |
| Measurements | A thing's comparison is the one that `compare` gives for the points at its `indexes`, bit for bit, with indexes into the whole scan. | |
| Inside | The point at each of a thing's `indexes` is inside all of its wrappers, including the standing box, as their `contains` judges it. | |
| Standing | There's a standing box and a parcel size exactly when there's a floor. The box has the thing's label and rounding, and each face names a point of the thing that's on the box's surface. | That it's along up, has the shortest of the smallest footprints, and stays upright if that's as good. That a face's point is on that very face. The box's numbers and touching list, and the parcel size's numbers. |
| Snapping | Where up is along x, y or z, a standing box that's near upright becomes the thing's upright box, with its faces and touching list, unless the angle is 0. Any other standing box has the shape and faces that it has with no snap angle. | That the parcel size follows the box. |
| Repeats and order | Nothing, beyond what follows from the rows above. | That repeats change nothing, and that reordering moves no position to another group. |
| Refusals | A scan is refused for the reasons above and no others, and for the first of them. | Its message. |
| No crashes | As in the first table. | That a million points can be measured, in test/large_scans.stet. |

These proofs take some claims of Stet's own library on trust, as `stet prove` reports. `stet add`
mentions two loops that may not end, since it's the claims that prove that they do.

**Checked on every call.** The searches aren't proved to give sensible answers, so the proofs rest on
two checks. If a box's axes weren't square, you'd get the upright box and its label, and a standing
box would be upright even on a slope. If a capsule's ends were beyond 1e104, you'd get a ball about
the upright box's lowest corner. Neither comes with a warning. No input is known to fail either
check, and tests look for one.

The prover checks the generic calls with the points that this project passes them: Ints, vectors and
the demo's records. The laws in proofs/ are for vectors. A call only uses a point to ask for its
coordinates.
