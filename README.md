# snug
This package fits a tilted box or a capsule around points in three dimensions, and says which of
those wrappers wastes the least room. It can also find and measure the parcels in a raw scan of a
conveyor belt. It's for collision shapes, parcel sizes and the like.

Add it to your project with `stet add PATH/TO/THIS/FOLDER boxes/snug`. That takes a few minutes,
since it proves that the package can't panic.

## Fitting a box or a capsule
Your points can be of any type. You pass them with a function that gives their coordinates.

```stet
import boxes/snug
import vectors { vec3 }

data Pin { name: Text, x: F64, y: F64, z: F64 }

fn main() {
  pins = [
    Pin { name: "north", x: 0.0, y: 5.0, z: 0.0 },
    Pin { name: "east", x: 4.0, y: 3.0, z: 0.0 },
    Pin { name: "south", x: 2.5, y: 0.0, z: 0.0 },
    Pin { name: "west", x: -1.5, y: 2.0, z: 0.0 },
    Pin { name: "middle", x: 1.0, y: 2.5, z: 0.0 },
  ]

  fit = snug.fit_box(pins, pin => vec3(pin.x, pin.y, pin.z))
  [length, width, _] = fit.shape.dimensions()
  Console.print("{fit.layout.name}, {length.to_fixed(2)} by {width.to_fixed(2)}")

  fits = snug.compare(pins, pin => vec3(pin.x, pin.y, pin.z))
  Console.print(fits.tightest.name)
  Console.print(fits.capsule.touching.map(index => pins[index].name).join(" "))
}
```

That program prints these lines, and demo/main.stet is a longer example.

```text
flat, 4.47 by 3.35
tilted_box
north east south west
```

This page names three boxes around the same points. The **upright box** has its edges along x, y and
z. The **fitted box** is the smallest that the package finds, and is the upright box if no tilt
helps. The **tilted box** is the one that you get. It's the fitted box, unless you ask for a nearly
upright box to be snapped upright, as described below.

- `fit_box(points, position)` returns the tilted box, as a `Fit<Cuboid>`.
- `fit_capsule(points, position)` returns a `Fit<Capsule>`.
- `compare(points, position)` returns the three fits `upright_box`, `tilted_box` and `capsule`, and
  says which is `tightest`.
- `fit_upright_box(points, position)` does no search, and returns the upright box as a bare
  `Cuboid`.

A call fails with a **Problem** if there are no points, or if a coordinate is NaN, infinite or
beyond 1e100, where volumes begin to overflow. The problem names the first point at fault.

### What you get
- A **Fit** has the `shape`, and the indexes of the points that are `touching` it. Its `layout`
  labels the points as `:single_point`, `:straight`, `:flat` or `:solid`. Its `rounding` is a length
  that's too short to mean anything at the size of your coordinates. NOTES.md gives the formula for
  the rounding, and says how near a point has to be to touch.
- A **Cuboid** has `center()`, `axes()`, `size()` along each axis, `dimensions()` with the longest
  first, `corners()` and `faces()`. Each face has the index of a `point` that touches it.
- A **Capsule** has `start`, `end`, `radius`, `center()`, `axis()`, `segment_length()` and
  `full_length()`.
- Both shapes have `volume()`, `contains(point)` and `clearance(point)`. The clearance is how deep
  inside a point is. It's negative outside, and beyond a box's edge or corner it understates how
  far.

`contains` accepts all of your points, but it has no margin. Any other point on the surface may go
either way, even a box's own corner or a flat box's center. For those, test
`clearance(point) >= -rounding`. If you rebuild a shape elsewhere from its numbers, grow it by
`rounding` on every side.

### Allowing for noise
Every call but `fit_upright_box` takes an optional `tolerance`, for points that were measured or
came from F32s. A point that's that near the surface touches it. Points whose fitted box is no
thicker than the tolerance count as flat or straight. That goes by the fitted box, even where a
thinner slab would hold the points. The shape itself doesn't change. A negative or NaN tolerance
panics.

### Snapping a box upright
Noise can tilt the box around a crate that stands square to the axes. To get the upright box in that
case, pass an angle in degrees, such as `snap_angle: 2.0`, to `fit_box`, `compare` or
`measure_scan`.

A box is **near upright** if each of its three axes is within that angle of x, y or z, pointing
either way. If the fitted box is near upright, it **snaps**: you get the upright box in its place,
with the upright box's faces and touching points. Otherwise nothing changes, so a box is never
partly straightened. An angle that misses the limit only by rounding may go either way.

- The angle is from 0 to 45, and any other value panics. The default is 0, which snaps nothing.
- The `layout` and the capsule don't change. A tilted card is still `:flat`, though its upright box
  may have some thickness.
- `tightest` is judged after the snap, so a capsule that lost to the fitted box may now win.
- A snap goes by angles alone. Around something long or thin, it can cost many times the room.
- All three axes count, even those that the points don't settle. A line or a drum that's nearly
  along z doesn't snap if its box happens to be rolled about that axis.

## Measuring a scan
`measure_scan` takes a raw scan, with the belt, several parcels and some specks in it, and measures
each parcel.

```stet
import boxes/snug { Floor }
import vectors { Vec3, vec3 }

// A scanner above the belt sees the lids of two cartons. Lengths are in centimeters.
fn height_at(x: Int, y: Int) -> F64 {
  if 10 <= x <= 50 and 10 <= y <= 40 { return 20.0 }
  if 70 <= x <= 95 and 20 <= y <= 38 { return 12.0 }
  0.0
}

fn main() {
  var points: List<Vec3<F64>> = [vec3(60.0, 5.0, 31.0)]  // This one is a speck of dust.
  for x in 0..100 {
    for y in 0..50 { points.push(vec3(F64(x), F64(y), height_at(x, y))) }
  }

  belt = Floor { spot: vec3(0.0, 0.0, 0.0), up: vec3(0.0, 0.0, 1.0), margin: 0.5 }
  scan = snug.measure_scan(points, point => point, gap: 2.0, fewest: 10, floor: belt)
  for thing in scan.things {
    size = thing.parcel_size else panic("with a floor, every thing has a parcel size")
    sides = [size.length, size.width, size.height].map(side => side.to_fixed(1)).join(" x ")
    Console.print("a parcel of {sides} cm, from {thing.indexes.size} points")
  }

  Console.print("left out: {scan.strays.size} speck, and {scan.floor_points.size} points of belt")
}
```

That program prints these lines, and demo/belt/main.stet has a carton that lies askew.

```text
a parcel of 40.0 x 30.0 x 20.0 cm, from 1271 points
a parcel of 25.0 x 18.0 x 12.0 cm, from 494 points
left out: 1 speck, and 3235 points of belt
```

### How the points are sorted
The floor is optional. It's the plane through `spot`, and heights are measured along `up`, which can
have any length. A **floor point** is below the floor, or no more than `margin` above it. Two other
points are **linked** if they're no farther apart than the `gap`, and a chain of links makes a
group. Floor points link nothing.

Each position ends up in one of the **Scan**'s three lists:
- `floor_points` has the floor points.
- `things` has the groups with at least `fewest` different positions. Things with more positions
  come first, and a tie goes to the one whose first point comes earlier. There may be no things.
- `strays` has the points of the smaller groups.

Every index is into the whole scan, in faces and touching lists too. Lists of indexes rise, and name
only the first point at each position. A distance or a height that misses its limit only by rounding
may go either way, but the order of the points never decides it.

A floor is **level** if its up is along x, y or z, pointing either way, and any other floor is a
**slope**. Up counts as along an axis if two of its three numbers are each no more than 1e-14 times
the third in size. The whole answer is then the one for an up that's exactly along that axis, so
(0, 6e-17, 1) from a quarter turn is level. An up that misses this limit only by rounding may go
either way.

### What you get for each thing
A **Thing** has its `indexes`, and the `comparison` that `compare` gives for its points alone. It
has two more fields, which are none if the scan has no floor:
- `standing_box` is a `Fit<Cuboid>` with one axis along up. Its **footprint**, the rectangle that it
  covers on the floor, is the smallest of any such box. It rests on the thing's points, so it
  needn't reach the floor, and it never competes for `tightest`.
- `parcel_size` has the `length` and `width` of that footprint, after any snap and with the longer
  first. Its `height` is that of the highest point above the floor.

On a level floor, the standing box is the upright box unless turning makes the footprint smaller, or
as small and shorter. With a `snap_angle`, it then snaps if its own axes are near upright. On a
slope it never snaps, and it may be larger than the upright box.

Where footprints tie for the smallest area, apart from rounding, the standing box takes the
shortest, on any floor. So a wedge that fits both 40 by 30 and 50 by 24 measures 40 by 30, wherever
it stands and however it's turned. That rule has limits:
- A footprint that's really smaller still wins, however long it is. So **noise can break a tie
  either way,** and a `tolerance` doesn't prevent that.
- If turned footprints tie in both area and length, as a regular hexagon's do, the box may face any
  of those ways. They all have the same size, but the box may snap at one place and not at another.
- The rule is for standing boxes alone. A fitted box may be any of those that tie in volume, which
  can change a label under a tolerance. A triangular bar may be `:flat` at one tilt and `:solid` at
  another.

### When a scan is refused
Points are refused with the same `Problem` as in the other calls, even those that would have been
floor or strays. After that, the call fails with the first **BadSetting** of these that applies:
1. `:gap` means that the gap isn't finite and above zero.
2. `:fewest` means that `fewest` is below 1.
3. `:floor_spot` means that the spot would be refused as a point.
4. `:floor_up` means that up is zero or not finite.
5. `:floor_margin` means that the margin is negative or not finite.

## How snug, and how fast
Boxes start from the coordinate axes, the directions of greatest spread and frames made from extreme
points, and are refined by turning. A capsule is refined by moving its ends. That's a search, so **a
smaller wrapper may exist.** On 60,000 small clouds and simple solids, the box was within 0.1% of
the best of 60 random starts 99.6% of the time, and the worst was 3.4% larger. The worst of their
capsules was 1.9% larger than the best of 30 random starts. Those are measurements, and not limits.

A standing box's footprint isn't a search of that kind. Unless it snaps, it's the smallest, apart
from rounding.

A fit takes a few milliseconds for a small cloud, and some 50 ms for a thousand points on a
ball. Comparing all the wrappers for a million points takes about a second and 110 MB.

A scan of a million points with a few dozen things takes up to about 3 seconds and 190 MB, with a
narrow gap or a wide one. Each thing takes a fit of its own, so thousands of things can take
minutes. So can dense surfaces that face each other from barely more than the gap, such as a ring
around a short rod that's a millionth too far from it to be linked.

## What's proved, and what's only tested
You can rely on each wrapper's `contains` accepting every point that it was fitted around, and on
the tilted box being no larger than the upright one, apart from rounding. Each position of a scan
ends up in exactly one place. Bad points are refused, and no call panics unless memory runs out or
you pass a bad `tolerance` or `snap_angle`. All of that is proved. That the wrappers are snug, that
flat or straight points get the right label, and that a parcel's size is right are only tested.

The proofs hold in floating-point arithmetic as it really runs, and for any snap angle. They take
the code's word for four things: whether a box is near upright, whether a floor is level, whether a
point is a floor point, and whether two points are linked. It's only tested that the code judges
those as this page describes, apart from what's said under "Level floors" below.

### Boxes and capsules
These rules are for `fit_box`, `fit_capsule`, `compare` and `fit_upright_box`. Their claims are in
snug.stet, survey.stet and proofs/, in terms that fit_rules.stet defines. Each item is proved,
except where it says that something is only tested.

- **Points are inside.** Every point is inside every box and capsule, as its `contains` judges it.
  It's only tested that `contains` turns away outside points, and that a capsule's distances and
  dimensions agree with ordinary geometry.
- **A box can be rebuilt.** Its axes are right-handed unit vectors at right angles, to within 1e-13.
  If you rebuild it from its axes and size, about its center, any corner or any face's center, then
  it holds every point, and each face meets the point that it names. For coordinates up to 1e20, the
  error is at most 1e-10 times the largest coordinate, or 1e-30 if that's more. Larger coordinates,
  the much tighter margin of `rounding` and the order of `dimensions()` are only tested.
- **Faces name points.** Each face names the first point that lies exactly in its plane, and the
  tilted box lists that point as touching. It's only tested that the upright box lists it too.
- **Tilting costs no room.** The tilted box is the upright box itself, or has less volume. For this,
  a side of the upright box that's shorter than `rounding` counts as that long. How much a tilt has
  to save is only tested.
- **Repeats don't matter.** Repeats that are added at the end of the list change nothing at all.
  Repeats elsewhere, and reordering, don't change a box's shape, label or rounding. It's only tested
  that they don't change the capsule, the tightest wrapper or the touching positions either.
- **Labels follow the fitted box.** Every fit's label says how many sides of the fitted box are
  longer than both the rounding and the tolerance. It's only tested that flat or straight points get
  a flat or straight box, and so the right label.
- **Touching lists are exact.** Each fit lists exactly the points whose `clearance` from its own
  shape is within the distance that NOTES.md gives, in rising order and without repeats. It's only
  tested that `clearance` is an inside point's distance to the surface, and that a capsule's list is
  never empty.
- **The rounding follows its formula,** which is in NOTES.md. It's only tested that the rounding is
  enough to cover the arithmetic.
- **The tightest goes by volume.** The capsule wins exactly when it has less volume than the tilted
  box, and every side of that box is longer than `rounding`. Otherwise the tilted box wins, and is
  reported as `:upright_box` if it's that box. Where all sides of both boxes are longer than
  `rounding`, no wrapper has less volume than the winner. The formulas for volume are only tested.
- **A snap is all or nothing.** The tilted box is exactly the upright box, or exactly the fitted
  box. It snaps exactly when the angle isn't 0 and the fitted box is near upright. It then has the
  upright box's faces and touching list, and the label and the other wrappers stay the same. If it
  doesn't snap, the angle changes nothing.
- **Refusals are right.** Points are refused for the reasons above and no others. A refusal names
  the first point at fault, and the right fault. The wording of its message is only tested.
- **Nothing crashes.** Every call ends and doesn't panic, unless memory runs out or you pass a bad
  `tolerance` or `snap_angle`. It's only tested, in test/large.stet, that a million points can be
  wrapped.

That the shapes are snug is only tested, and the proofs would allow a box that never tilts. In the
tests, bricks, capsules, whole or cut tetrahedra, octahedra and other symmetric solids get their
known answers. Flat points get the smallest rectangle, and random tilts and moves find nothing
smaller.

### Scans
These rules are for `measure_scan`. Their claims are in scans.stet and proofs/leveling.stet, in
terms that scan_rules.stet defines. Again, each item is proved, except where it says otherwise.

- **Each position has one place.** The first point at each position is in exactly one of the floor,
  the strays and the things. Those lists rise, and have nothing else in them. `floor_points` lists
  all of the floor points, and no others.
- **Level floors agree.** An up that's within the limit of 1e-14 of an axis makes a level floor, and
  is replaced by the axis itself. Any two such ups give the same scan, bit for bit, if they're near
  the same axis and point the same way. It's only tested that any other up makes a slope.
- **Things follow the links.** No link leads from a thing to a stray or to another thing, and a
  thing can't be split without cutting a link. Floor points link nothing.
- **Things are large enough.** Each thing has at least `fewest` positions, and each stray's group
  has fewer. Things come in the order that's given above.
- **A thing is measured alone.** Its comparison is the one that `compare` gives for the points at
  its `indexes`, bit for bit, but with indexes into the whole scan.
- **A thing's points are inside.** The point at each of its `indexes` is inside all of its wrappers,
  including the standing box, as their `contains` judges it.
- **With a floor, every thing stands.** There's a standing box and a parcel size exactly when
  there's a floor. The box has the thing's label and rounding, and each face names a point of the
  thing that's on the box's surface. It's only tested that the box is along up, has the shortest of
  the smallest footprints, and stays upright if that's as good. It's also only tested that a face's
  point is on that very face, and that the box's numbers, its touching list and the parcel size are
  right.
- **A standing box snaps by the rule.** On a level floor, one that's near upright becomes the
  thing's upright box, with its faces and touching list, unless the angle is 0. Any other standing
  box has the shape and faces that it has with no snap angle. It's only tested that the parcel size
  follows the box.
- **Refusals are right.** A scan is refused for the reasons above and no others, and for the first
  of them that applies. The wording of its message is only tested.
- **Nothing crashes,** with the same exceptions as for the other calls. It's only tested, in
  test/large_scans.stet, that a million points can be measured.

Beyond what follows from those rules, it's only tested that repeats change nothing in a scan, and
that reordering moves no position to another group.

### What the proofs rest on
The searches aren't proved to give sensible answers, so two things are **checked on every call.** If
a box's axes weren't unit vectors at right angles, you'd get the upright box and its label, and a
standing box would be upright even on a slope. If a capsule's ends were beyond 1e104, you'd get a
ball about the upright box's lowest corner. Neither comes with a warning. No input is known to fail
either check, and tests look for one.

The proofs take some claims of Stet's own library on trust, as `stet prove` reports. `stet add`
mentions two loops that may not end, but the package's claims prove that they do.

The calls accept points of any type, but the prover checks them only with the types that this
project passes: Ints, vectors and the demo's records. The claims in proofs/, which compare one call
with another, are for vectors. A call only uses a point to ask for its coordinates.
