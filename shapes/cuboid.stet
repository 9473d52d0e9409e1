// A box at any tilt, which is shrunk onto some points until each face touches one.

import ./frame { Frame, Vector, per_axis }
import ./ranges { is_within }
import ./zeros { have_same_positions }

part proofs/collider, proofs/heights

// A box is stored as the very numbers that its points were measured by, and not as a center and a
// size, which would have to be rounded. So `contains` needs no margin.
pub type Cuboid { origin: Vector, slabs: [Slab; 3] }

pub Cuboid is Equal

// The space between two opposite faces, which are at the heights `low` and `high` along the axis.
// `lowest` and `highest` are the indexes of the points that they rest on.
data Slab { axis: Vector, low: F64, high: F64, lowest: Int, highest: Int }

// One side of a box. The normal points outward, and `point` is the index of a point that touches
// it.
pub data Face { center: Vector, normal: Vector, point: Int }

// Returns the smallest box with these axes that holds the points. The origin should be near them,
// so that no precision is lost when they're far from zero.
pub fn around(points: [Vector], origin: Vector, axes: Frame) -> Cuboid {
  require not points.is_empty()
  proved require every point in points { is_within(point, 1e100) }
  proved require is_within(origin, 1e100), frame.is_square(axes)

  claim every point in points { result.contains(point) }
  claim result.rests_on(points)
  claim identical(result.axes(), axes)
  claim if ranges.is_among(origin, points) { result.is_collider_for(points) } by {
    makes_a_collider(result, points)
  }

  Cuboid {
    origin,
    slabs: [
      slab_around(points, origin, axes[0]),
      slab_around(points, origin, axes[1]),
      slab_around(points, origin, axes[2]),
    ],
  }
}

// Of points that are equally far out, the first is named, so that a repeat never is.
fn slab_around(points: [Vector], origin: Vector, axis: Vector) -> Slab {
  require not points.is_empty()
  proved require every point in points { is_within(point, 1e100) }
  proved require is_within(origin, 1e100), is_within(axis, 1.1)

  claim identical(result.axis, axis)
  claim every point in points { result.low <= height(point, origin, axis) <= result.high }
  claim is_first_at(points, result.lowest, origin, axis, result.low)
  claim is_first_at(points, result.highest, origin, axis, result.high)

  prove every point in points { height(point, origin, axis).is_finite() } by {
    height_is_finite(point, origin, axis)
  }

  proof heights_ignore_zeros(points, points, origin, axis)

  first = height(points[0], origin, axis)
  var slab = Slab { axis, low: first, high: first, lowest: 0, highest: 0 }
  for index, point in points {
    invariant every done in points[..index] { slab.low <= height(done, origin, axis) <= slab.high }
    invariant is_first_at(points, slab.lowest, origin, axis, slab.low)
    invariant is_first_at(points, slab.highest, origin, axis, slab.high)

    level = height(point, origin, axis)
    if level < slab.low { (slab.low, slab.lowest) = (level, index) }
    if level > slab.high { (slab.high, slab.highest) = (level, index) }
  }

  slab
}

fn height(point: Vector, origin: Vector, axis: Vector) -> F64 { axis.dot(point - origin) }

// Returns the same box, with each face naming `indexes[i]` where it named point i.
pub fn renumbered(box: Cuboid, indexes: [Int]) -> Cuboid {
  proved require box.names_points_below(indexes.size)

  claim result.renumbers(box, indexes)

  [a, b, c] = box.slabs
  Cuboid { ..box, slabs: [a.renumbered(indexes), b.renumbered(indexes), c.renumbered(indexes)] }
}

fn Slab.renumbered(self, indexes: [Int]) -> Slab {
  proved require 0 <= @lowest < indexes.size, 0 <= @highest < indexes.size

  Slab { ..self, lowest: indexes[@lowest], highest: indexes[@highest] }
}

// Whether the point is inside the box or on its surface.
pub fn Cuboid.contains(self, point: Vector) -> Bool {
  @slabs.all(slab => slab.low <= height(point, @origin, slab.axis) <= slab.high)
}

// How far the point is from the nearest face, if it's inside. It's negative for a point outside.
pub fn Cuboid.clearance(self, point: Vector) -> F64 {
  [a, b, c] = per_axis(i => {
    slab = @slabs[i]
    level = height(point, @origin, slab.axis)
    min(level - slab.low, slab.high - level)
  })

  min(a, min(b, c))
}

// The directions of the box's edges: three unit vectors at right angles, in right-handed order.
pub fn Cuboid.axes(self) -> Frame { [@slabs[0].axis, @slabs[1].axis, @slabs[2].axis] }

// The box's full length along each of its axes.
pub fn Cuboid.size(self) -> [F64; 3] { per_axis(i => @slabs[i].high - @slabs[i].low) }

// The same three lengths with the longest first, as a parcel's are given.
pub fn Cuboid.dimensions(self) -> [F64; 3] {
  var sides = @size()
  sides.sort_by(side => -side)
  sides
}

pub fn Cuboid.volume(self) -> F64 {
  sides = @size()
  sides[0] * sides[1] * sides[2]
}

// The volume of a box with these sides, if none were shorter than `rounding`. Boxes are compared by
// this. Flat ones then go by their area and straight ones by their length, and not by noise.
pub fn room(sides: [F64; 3], rounding: F64) -> F64 {
  max(sides[0], rounding) * max(sides[1], rounding) * max(sides[2], rounding)
}

pub fn Cuboid.center(self) -> Vector { @point_at([0.5, 0.5, 0.5]) }

// Bit i of a corner's index says whether it's at the far end of axis i.
pub fn Cuboid.corners(self) -> List<Vector> {
  List.filled_by(8, index => @point_at([F64(index % 2), F64(index / 2 % 2), F64(index / 4)]))
}

// The six faces, in the order of the axes. The face that an axis points away from comes first.
pub fn Cuboid.faces(self) -> [Face; 6] {
  [a, b, c] = @slabs
  [
    Face { center: @point_at([0.0, 0.5, 0.5]), normal: -a.axis, point: a.lowest },
    Face { center: @point_at([1.0, 0.5, 0.5]), normal: a.axis, point: a.highest },
    Face { center: @point_at([0.5, 0.0, 0.5]), normal: -b.axis, point: b.lowest },
    Face { center: @point_at([0.5, 1.0, 0.5]), normal: b.axis, point: b.highest },
    Face { center: @point_at([0.5, 0.5, 0.0]), normal: -c.axis, point: c.lowest },
    Face { center: @point_at([0.5, 0.5, 1.0]), normal: c.axis, point: c.highest },
  ]
}

// Returns the point that's these fractions of the way along the three axes.
fn Cuboid.point_at(self, fractions: [F64; 3]) -> Vector {
  var offset = Vector.zero()
  for i, slab in @slabs {
    offset += slab.axis * (slab.low + (slab.high - slab.low) * fractions[i])
  }

  @origin + offset
}

// Each face names one of the points, which is the first that's exactly level with the face.
pub spec fn Cuboid.rests_on(self, points: [Vector]) -> Bool {
  every i in 0..3 {
    is_first_at(points, @faces()[2 * i].point, @origin, @slabs[i].axis, @slabs[i].low)
      and is_first_at(points, @faces()[2 * i + 1].point, @origin, @slabs[i].axis, @slabs[i].high)
  }
}

// A caller can rebuild the box from its numbers. The slack and the range of sizes are what the
// prover can follow. Tests hold every size to the much smaller `rounding`.
pub spec fn Cuboid.is_collider_for(self, points: [Vector]) -> Bool {
  opaque
  frame.is_square(@axes())
    and (every i in 0..3 {
      identical(@faces()[2 * i].normal, -@axes()[i])
        and identical(@faces()[2 * i + 1].normal, @axes()[i])
    })
    and every reach: F64 {
      if 1e-20 <= reach <= 1e20 and every point in points { is_within(point, reach) } {
        @fits_within(points, 1e-10 * reach)
      }
    }
}

// The center, the corners and the faces' centers are each where they should be among the points.
pub spec fn Cuboid.fits_within(self, points: [Vector], slack: F64) -> Bool {
  @is_placed(@center(), [0.5, 0.5, 0.5], points, slack)
    and @corners().size == 8
    and (every k in 0..8 {
      @is_placed(@corners()[k], corner_fractions(k), points, slack)
    })
    and every k in 0..6 {
      @is_placed(@faces()[k].center, face_fractions(k), points, slack)
    }
}

spec fn corner_fractions(index: Int) -> [F64; 3] {
  [
    if index is 1 | 3 | 5 | 7 { 1.0 } else { 0.0 },
    if index is 2 | 3 | 6 | 7 { 1.0 } else { 0.0 },
    if index is 4 | 5 | 6 | 7 { 1.0 } else { 0.0 },
  ]
}

spec fn face_fractions(index: Int) -> [F64; 3] {
  side = if index % 2 == 0 { 0.0 } else { 1.0 }
  if index < 2 { [side, 0.5, 0.5] } else if index < 4 { [0.5, side, 0.5] } else { [0.5, 0.5, side] }
}

// A box that's built from `axes()` and `size()`, with the spot at these fractions of the way along
// it, holds every point and rests on those that `faces()` names.
spec fn Cuboid.is_placed(
  self,
  spot: Vector,
  fractions: [F64; 3],
  points: [Vector],
  slack: F64,
) -> Bool {
  opaque
  every i in 0..3 {
    named = (@faces()[2 * i].point, @faces()[2 * i + 1].point)
    side_is_placed(@axes()[i], @size()[i], named, spot, fractions[i], points, slack)
  }
}

spec fn side_is_placed(
  axis: Vector,
  side: F64,
  named: (Int, Int),
  spot: Vector,
  fraction: F64,
  points: [Vector],
  slack: F64,
) -> Bool {
  opaque
  (back, front) = ends(side, fraction)
  (every point in points { back - slack <= axis.dot(point - spot) <= front + slack })
    and points.get(named.0) is some(lowest)
    and axis.dot(lowest - spot) <= back + slack
    and points.get(named.1) is some(highest)
    and axis.dot(highest - spot) >= front - slack
}

// Where a side begins and ends, as seen from this fraction of the way along it.
spec fn ends(side: F64, fraction: F64) -> (F64, F64) { (-side * fraction, side * (1.0 - fraction)) }

spec fn is_first_at(
  points: [Vector],
  index: Int,
  origin: Vector,
  axis: Vector,
  level: F64,
) -> Bool {
  0 <= index < points.size
    and level.is_finite()
    and identical(height(points[index], origin, axis), level)
    and every earlier in 0..index {
      height(points[earlier], origin, axis) != level and points[earlier] != points[index]
    }
}

// The boxes have the same six planes for their faces, whichever points those name.
pub spec fn Cuboid.coincides_with(self, other: Cuboid) -> Bool {
  identical(@origin, other.origin) and identical(@axes(), other.axes()) and every i in 0..3 {
    @slabs[i].low == other.slabs[i].low and @slabs[i].high == other.slabs[i].high
  }
}

pub spec fn Cuboid.names_points_below(self, count: Int) -> Bool {
  every slab in @slabs { 0 <= slab.lowest < count and 0 <= slab.highest < count }
}

// It's the other box, but that each face names `indexes[i]` where the other's names point i.
pub spec fn Cuboid.renumbers(self, other: Cuboid, indexes: [Int]) -> Bool {
  opaque
  identical(@origin, other.origin) and every i in 0..3 {
    (slab, was) = (@slabs[i], other.slabs[i])
    identical((slab.axis, slab.low, slab.high), (was.axis, was.low, was.high))
      and indexes.get(was.lowest) == slab.lowest
      and indexes.get(was.highest) == slab.highest
  }
}
