// A cylinder with a half ball on each end.

import math { pi }
import ./frame { Vector }
import ./ranges { is_within }
import ./zeros { have_same_positions }

part proofs/distances

// The largest coordinate that a capsule's end may have. An end needn't lie among the points, so
// this is well beyond their limit of 1e100. It's still small enough that the square of a distance
// from an end can't overflow, as proofs/distances.stet shows. Its exact value doesn't matter.
pub const max_end = 1e104

// Everything within `radius` of the segment from `start` to `end`. If those are equal, it's a ball.
pub type Capsule { pub readonly start: Vector, pub readonly end: Vector, pub readonly radius: F64 }

// Returns the thinnest capsule about this segment that holds the points. They're measured just as
// `contains` measures them, so it needs no margin.
pub fn around(points: [Vector], start: Vector, end: Vector) -> Capsule {
  require not points.is_empty()
  proved require every point in points { is_within(point, 1e100) }
  proved require is_within(start, max_end), is_within(end, max_end)

  claim every point in points { result.contains(point) }
  claim identical(result.start, start) and identical(result.end, end)
  claim is_reached(result.radius, points, start, end)

  var radius = 0.0
  for point in points {
    invariant is_reached(radius, points, start, end)

    reach = distance(point, start, end)
    proof distance_is_a_number(point, start, end)
    if reach > radius { radius = reach }
  }

  Capsule { start, end, radius }
}

// Returns how far along the segment its nearest spot to the point is, from 0 to 1, and the vector
// from that spot to the point.
pub inline fn nearest(point: Vector, start: Vector, end: Vector) -> (F64, Vector) {
  (offset, span) = (point - start, end - start)
  (along, whole) = (offset.dot(span), span.length_squared())
  fraction = if along <= 0.0 { 0.0 } else if along >= whole { 1.0 } else { along / whole }
  (fraction, offset - span * fraction)
}

fn distance(point: Vector, start: Vector, end: Vector) -> F64 {
  nearest(point, start, end).1.length()
}

pub fn volume_of(length: F64, radius: F64) -> F64 {
  pi * radius * radius * (length + radius * (4.0 / 3.0))
}

// Whether the point is inside the capsule or on its surface.
pub fn Capsule.contains(self, point: Vector) -> Bool { distance(point, @start, @end) <= @radius }

// How far the point is from the surface. It's negative for a point outside.
pub fn Capsule.clearance(self, point: Vector) -> F64 { @radius - distance(point, @start, @end) }

pub fn Capsule.center(self) -> Vector { @start.mix(@end, 0.5) }

// The unit vector from `start` to `end`, or none for a ball.
pub fn Capsule.axis(self) -> Vector? { frame.unit(@end - @start) }

// The length from `start` to `end`, which leaves out the round ends.
pub fn Capsule.segment_length(self) -> F64 { (@end - @start).length() }

// The length from tip to tip.
pub fn Capsule.full_length(self) -> F64 { @segment_length() + 2.0 * @radius }

pub fn Capsule.volume(self) -> F64 { volume_of(@segment_length(), @radius) }

// The radius is nothing, or is the distance of one of the points.
spec fn is_reached(radius: F64, points: [Vector], start: Vector, end: Vector) -> Bool {
  identical(radius, 0.0)
    or (radius > 0.0 and any point in points { distance(point, start, end) == radius })
}
