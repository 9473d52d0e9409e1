# snug
Fits a tilted box or a capsule around points in three dimensions, and says which wastes the least
room. It's for collision shapes, parcel sizes and the like.

Add it to your project with `stet add PATH/TO/THIS/FOLDER boxes/snug`. Your points can be of any
type, with a function that gives their coordinates:

```stet
import boxes/snug
import vectors { vec3 }

data Pin { name: Text, x: F64, y: F64, z: F64 }

fn main() {
  pins = [
    Pin { name: "north", x: 0.0, y: 5.0, z: 0.0 },
    Pin { name: "east", x: 4.0, y: 3.0, z: 0.0 },
    Pin { name: "south", x: 2.5, y: 0.0, z: 0.0 },
    Pin { name: "west", x: -1.5, y: 2.0, z: 0.0 },
    Pin { name: "middle", x: 1.0, y: 2.5, z: 0.0 },
  ]

  fit = snug.fit_box(pins, pin => vec3(pin.x, pin.y, pin.z))
  [length, width, _] = fit.shape.dimensions()
  Console.print("{fit.layout.name}, {length.to_fixed(2)} by {width.to_fixed(2)}")  // flat, 4.47 by 3.35

  fits = snug.compare(pins, pin => vec3(pin.x, pin.y, pin.z))
  Console.print(fits.tightest.name)  // tilted_box
  Console.print(fits.capsule.touching.map(index => pins[index].name).join(" "))  // north east south west
}
```

demo/main.stet is a longer example.

| Call | What it returns |
|-|-|
| `fit_box(points, position)` | A `Fit<Cuboid>`, tilted if that makes it smaller |
| `fit_capsule(points, position)` | A `Fit<Capsule>` |
| `compare(points, position)` | The fits `upright_box`, `tilted_box` and `capsule`, and which is `tightest` |
| `fit_upright_box(points, position)` | Just the `Cuboid` along x, y and z, with no search |

- A **Fit** has the `shape`, the `layout` of the points (`:single_point`, `:straight`, `:flat` or
  `:solid`), the indexes of the points `touching` it, and the `rounding`, a length that's too short
  to mean anything at the size of your coordinates.
- A **Cuboid** has `center()`, `axes()`, `size()` along each axis, `dimensions()` with the longest
  first, `corners()`, and `faces()`, each with the index of a `point` that touches it.
- A **Capsule** has `start`, `end`, `radius`, `center()`, `axis()`, `segment_length()` and
  `full_length()`.
- Both have `volume()`, `contains(point)` and `clearance(point)`. `contains` is exact. If you rebuild a
  shape elsewhere from its numbers, grow it by `rounding` on every side.

The first three calls take an optional `tolerance`, for points that were measured or came from F32s.
Points that are no thicker than that count as flat or straight, and a point that near the surface
touches it. The shape itself doesn't change.

A call fails if there are no points, or a coordinate is NaN, infinite or beyond 1e100, where volumes
begin to overflow.

## How snug, and how fast
Boxes start from the coordinate axes, the directions of greatest spread and frames made from extreme
points, and are refined by turning. A capsule is refined by moving its ends. That's a search, so
**a smaller wrapper may exist.** On 720 random clouds, the box matched the best of 400 more random
starts 98% of the time, and was 5% larger at worst.

A fit takes a few milliseconds for a small cloud, and up to some 50 ms for a thousand points on a
ball. Comparing all the wrappers for a million points takes about a second and 110 MB.

## What's proved
These hold for every call that returns, in real floating-point arithmetic:
- Every point is inside every box and capsule, as that shape's `contains` judges it.
- Each face of a box names one of the points, and that point is exactly level with the face.
- The fitted box is the upright box itself, or has less volume. In that comparison, a side that's
  shorter than `rounding` counts as that long.
- The capsule is called the tightest exactly when it has less volume than the fitted box, and every
  side of that box is longer than `rounding`. Otherwise the fitted box is.
- Points are refused for the reasons above, and for no others.

The prover checks the generic calls with one type of point, Int. They only use a point to ask for its
coordinates.

## What's only tested
- Repeating or reordering points doesn't change a shape, and repeats at the end change nothing at all.
- The layout labels, against exact arithmetic, and the list of touching points.
- A box's axes are unit vectors at right angles, `contains` and the dimensions agree with ordinary
  geometry, and `rounding` is small.
- The shapes are snug: bricks, capsules and a tetrahedron get their known answers, flat points get
  the smallest rectangle, and random tilts and moves find nothing smaller.
- No input causes a panic. That no measurement is NaN is checked on every call.
