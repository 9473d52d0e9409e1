// A cylinder with a half ball on each end.

import math { pi }
import ./frame { Vector }
import ./ranges { is_within }
import ./zeros { have_same_positions }

// Everything within `radius` of the segment from `start` to `end`. If those are equal, it's a ball.
pub type Capsule { pub readonly start: Vector, pub readonly end: Vector, pub readonly radius: F64 }

// Returns the thinnest capsule about this segment that holds the points. They're measured just as
// `contains` measures them, so it needs no margin.
pub fn around(points: [Vector], start: Vector, end: Vector) -> Capsule {
  require not points.is_empty()
  proved require every point in points { is_within(point, 1e100) }
  proved require is_within(start, 1e104), is_within(end, 1e104)

  claim every point in points { result.contains(point) }
  claim identical(result.start, start) and identical(result.end, end)
  claim is_reached(result.radius, points, start, end)

  var radius = 0.0
  for point in points {
    invariant is_reached(radius, points, start, end)

    reach = distance(point, start, end)
    proof distance_is_a_number(point, start, end)
    if reach > radius { radius = reach }
  }

  Capsule { start, end, radius }
}

// Returns how far along the segment its nearest spot to the point is, from 0 to 1, and the vector
// from that spot to the point.
pub inline fn nearest(point: Vector, start: Vector, end: Vector) -> (F64, Vector) {
  (offset, span) = (point - start, end - start)
  (along, whole) = (offset.dot(span), span.length_squared())
  fraction = if along <= 0.0 { 0.0 } else if along >= whole { 1.0 } else { along / whole }
  (fraction, offset - span * fraction)
}

fn distance(point: Vector, start: Vector, end: Vector) -> F64 {
  nearest(point, start, end).1.length()
}

pub fn volume_of(length: F64, radius: F64) -> F64 {
  pi * radius * radius * (length + radius * (4.0 / 3.0))
}

// Whether the point is inside the capsule or on its surface.
pub fn Capsule.contains(self, point: Vector) -> Bool { distance(point, @start, @end) <= @radius }

// How far the point is from the surface. It's negative for a point outside.
pub fn Capsule.clearance(self, point: Vector) -> F64 { @radius - distance(point, @start, @end) }

pub fn Capsule.center(self) -> Vector { @start.mix(@end, 0.5) }

// The unit vector from `start` to `end`, or none for a ball.
pub fn Capsule.axis(self) -> Vector? { frame.unit(@end - @start) }

// The length from `start` to `end`, which leaves out the round ends.
pub fn Capsule.segment_length(self) -> F64 { (@end - @start).length() }

// The length from tip to tip.
pub fn Capsule.full_length(self) -> F64 { @segment_length() + 2.0 * @radius }

pub fn Capsule.volume(self) -> F64 { volume_of(@segment_length(), @radius) }

// The radius is nothing, or is the distance of one of the points.
spec fn is_reached(radius: F64, points: [Vector], start: Vector, end: Vector) -> Bool {
  identical(radius, 0.0)
    or (radius > 0.0 and any point in points { distance(point, start, end) == radius })
}

pub proof fn ignores_repeats(points: [Vector], others: [Vector], start: Vector, end: Vector) {
  require points.size > 0, others.size > 0, have_same_positions(points, others)
  require every point in points { is_within(point, 1e100) }
  require every point in others { is_within(point, 1e100) }
  require is_within(start, 1e104), is_within(end, 1e104)

  claim identical(around(points, start, end), around(others, start, end))

  prove every a in points {
    every b in others {
      if a == b { distance(a, start, end) == distance(b, start, end) }
    }
  } by {
    distance_ignores_zeros(a, b, start, end)
  }
}

proof fn distance_ignores_zeros(a: Vector, b: Vector, start: Vector, end: Vector) {
  require a == b, is_within(a, 1e100), is_within(start, 1e104), is_within(end, 1e104)

  claim distance(a, start, end) == distance(b, start, end)

  span = end - start
  ((fraction, gap), (other_fraction, other_gap)) = (nearest(a, start, end), nearest(b, start, end))
  distance_is_a_number(a, start, end)
  distance_is_a_number(b, start, end)
  ranges.of_offset(a, start, 1e104, 1e105)
  ranges.of_offset(end, start, 1e104, 1e105)
  zeros.in_offset(a, b, start, start)
  zeros.in_dot(a - start, b - start, span, span)
  prove identical(fraction, other_fraction)
  zeros.in_offset(a - start, b - start, span * fraction, span * fraction)
  zeros.in_dot(gap, other_gap, gap, other_gap)
}

proof fn distance_is_a_number(point: Vector, start: Vector, end: Vector) {
  require is_within(point, 1e100), is_within(start, 1e104), is_within(end, 1e104)

  claim distance(point, start, end) >= 0.0 and is_within(nearest(point, start, end).1, 1e110)

  (offset, span) = (point - start, end - start)
  ranges.of_offset(point, start, 1e104, 1e105)
  ranges.of_offset(end, start, 1e104, 1e105)
  ranges.of_dot(offset, span)
  ranges.of_dot(span, span)

  (fraction, gap) = nearest(point, start, end)
  ranges.of_fraction(offset.dot(span), span.length_squared())
  prove 0.0 <= fraction <= 1.0
  ranges.of_share(span.x, fraction)
  ranges.of_share(span.y, fraction)
  ranges.of_share(span.z, fraction)
  ranges.of_offset(offset, span * fraction, 1e105, 1e110)
  ranges.of_dot(gap, gap)
  prove gap.x * gap.x >= 0.0 and gap.y * gap.y >= 0.0 and gap.z * gap.z >= 0.0
  prove 0.0 <= gap.length_squared() <= 1e223
}
