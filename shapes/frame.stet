// Orientations in space.

import vectors { Vec3, vec3 }
import ./ranges { is_within }

pub type Vector = Vec3<F64>

// Three unit vectors at right angles, in right-handed order.
pub type Frame = [Vector; 3]

pub const upright: Frame = [vec3(1.0, 0.0, 0.0), vec3(0.0, 1.0, 0.0), vec3(0.0, 0.0, 1.0)]

pub inline fn per_axis<T: Plain>(value: fn(Int) -> T) -> [T; 3] { [value(0), value(1), value(2)] }

// Returns a frame whose first axis runs along `direction`, and whose second leans toward `hint`. If
// those don't settle it, because one is zero or they're parallel, it's any frame that suits them.
pub fn along(direction: Vector, hint: Vector) -> Frame {
  first = unit(direction) else upright[0]
  leaning = unit(hint - first * first.dot(hint)) else first

  // If the hint was nearly parallel, what's left of it is mostly rounding, and may point anywhere.
  across = first.cross(leaning)
  normal = if across.length_squared() > 0.25 { unit(across) } else { none }
  third = normal else perpendicular(first)
  [first, third.cross(first), third]
}

// Returns what's left of the y axis, or else of x, once its part along the unit vector is taken
// out. std's `unit_perpendicular` gives the same direction, but isn't proved to find one.
fn perpendicular(vector: Vector) -> Vector {
  proved require is_near_unit(vector)

  claim is_near_unit(result)

  rest = if vector.dominant_axis() == 1 {
    upright[0] - vector * vector.x
  } else {
    upright[1] - vector * vector.y
  }

  prove is_within(rest, 3.0)
  prove rest.x.abs() >= 0.1 or rest.y.abs() >= 0.1 or rest.z.abs() >= 0.1 by {
    cases vector.x.abs() <= 0.5
    cases vector.y.abs() <= 0.5
  }

  unit(rest) else never
}

// Scaling comes first, since the square of a very short vector's length would lose its digits.
pub fn unit(vector: Vector) -> Vector? {
  claim (result is not none) == has_direction(vector)
  claim if result is some(direction) { is_near_unit(direction) }

  largest = vector.max_abs_component()
  scaled = vector / largest
  prove if has_direction(vector) {
    scaled.normalize() is some(direction) and is_near_unit(direction)
  } by {
    ranges.of_ratio(vector.x, largest)
    ranges.of_ratio(vector.y, largest)
    ranges.of_ratio(vector.z, largest)
    normalizes(scaled)
  }

  prove if not has_direction(vector) { scaled.length_squared().is_nan() }
  scaled.normalize()
}

// Whether the axes are unit vectors at right angles, in right-handed order, apart from rounding.
pub fn is_square(frame: Frame) -> Bool {
  [u, v, w] = frame
  stands_square(u, v, w)
    and stands_square(v, w, u)
    and stands_square(w, u, v)
    and is_within(u.cross(v) - w, 1e-13)
}

pub fn stands_square(axis: Vector, second: Vector, third: Vector) -> Bool {
  is_within(axis, 1.1)
    and (axis.dot(axis) - 1.0).abs() <= 1e-13
    and axis.dot(second).abs() <= 1e-13
    and axis.dot(third).abs() <= 1e-13
}

// The searches aren't proved to keep their axes square, so they only propose, and this decides.
pub fn square_or_upright(proposed: Frame) -> Frame {
  claim is_square(result)

  if is_square(proposed) { proposed } else { upright }
}

// A box has 24 frames, which only differ in how its edges are named. This returns the one that's
// the smallest turn from upright.
pub fn nearest_upright(frame: Frame) -> Frame {
  orders = [[0, 1, 2], [0, 2, 1], [1, 0, 2], [1, 2, 0], [2, 0, 1], [2, 1, 0]]
  [i, j, k] = orders.max_by(([a, b, c]) => frame[a].x.abs() + frame[b].y.abs() + frame[c].z.abs())
    else panic("there are six orders")

  // The best order is never a mirror image once its axes point forward.
  per_axis(axis => {
    edge = frame[[i, j, k][axis]]
    if edge.component(axis) < 0.0 { Vector.zero() - edge } else { edge }
  })
}

// Whether each axis is within this many degrees of x, y or z, pointing either way.
pub fn is_near_upright(frame: Frame, degrees: F64) -> Bool {
  [u, v, w] = frame
  lean(u) <= degrees and lean(v) <= degrees and lean(w) <= degrees
}

// The angle in degrees from the nearest of x, y and z. A cosine would lose a small angle's digits.
fn lean(axis: Vector) -> F64 {
  nearest = axis.dominant_axis()
  aside = axis.component((nearest + 1) % 3).hypot(axis.component((nearest + 2) % 3))
  aside.atan2(axis.component(nearest).abs()).to_degrees()
}

// Turns the frame about `turn`, whose length is the tangent of half the angle (a Gibbs vector).
pub fn turned(frame: Frame, turn: Vector) -> Frame {
  factor = 2.0 / (1.0 + turn.length_squared())
  per_axis(i => frame[i] + (turn.cross(frame[i]) + turn.cross(turn.cross(frame[i]))) * factor)
}

// The lowest and the highest of some points along an axis, and how far apart that puts them.
pub data Span { lowest: Vector, highest: Vector, length: F64 }

pub fn spans(frame: Frame, points: [Vector]) -> [Span; 3] {
  require not points.is_empty()

  var low = [F64.infinity(); 3], high = [-F64.infinity(); 3], lowest = [0; 3], highest = [0; 3]
  for index, point in points {
    for i in 0..3 {
      level = frame[i].dot(point)
      if level < low[i] { (low[i], lowest[i]) = (level, index) }
      if level > high[i] { (high[i], highest[i]) = (level, index) }
    }
  }

  per_axis(i => {
    Span { lowest: points[lowest[i]], highest: points[highest[i]], length: high[i] - low[i] }
  })
}

pub fn lengths(spans: [Span; 3]) -> [F64; 3] { per_axis(i => spans[i].length) }

pub spec fn has_direction(vector: Vector) -> Bool { vector.is_finite() and vector != Vector.zero() }

spec fn is_near_unit(vector: Vector) -> Bool {
  is_within(vector, 1.1) and vector.max_abs_component() >= 0.4
}

proof fn normalizes(scaled: Vector) {
  require is_within(scaled, 1.0)
  require scaled.x.abs() == 1.0 or scaled.y.abs() == 1.0 or scaled.z.abs() == 1.0

  claim scaled.normalize() is some(direction) and is_near_unit(direction)

  prove 0.99 <= scaled.length_squared() <= 3.1
  prove 0.99 <= scaled.length() <= 2.0
  prove 0.45 <= 1.0 / scaled.length() <= 1.02
}
