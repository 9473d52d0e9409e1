// Orientations in space.

import vectors { Vec3, vec3 }

pub type Vector = Vec3<F64>

// Three unit vectors at right angles, in right-handed order.
pub type Frame = [Vector; 3]

pub const upright: Frame = [vec3(1.0, 0.0, 0.0), vec3(0.0, 1.0, 0.0), vec3(0.0, 0.0, 1.0)]

pub inline fn per_axis<T: Plain>(value: fn(Int) -> T) -> [T; 3] { [value(0), value(1), value(2)] }

// Returns a frame whose first axis runs along `direction`, and whose second leans toward `hint`. If
// those don't settle it, because one is zero or they're parallel, it's any frame that suits them.
pub fn along(direction: Vector, hint: Vector) -> Frame {
  first = unit(direction) else upright[0]
  leaning = unit(hint - first * first.dot(hint)) else first

  // If the hint was nearly parallel, what's left of it is mostly rounding, and may point anywhere.
  across = first.cross(leaning)
  normal = if across.length_squared() > 0.25 { unit(across) } else { first.unit_perpendicular() }
  third = normal else panic("a unit vector has a perpendicular")
  [first, third.cross(first), third]
}

// Scaling comes first, since the square of a very short vector's length would lose its digits.
pub fn unit(vector: Vector) -> Vector? { (vector / vector.max_abs_component()).normalize() }

// A box has 24 frames, which only differ in how its edges are named. This returns the one that's
// the smallest turn from upright.
pub fn nearest_upright(frame: Frame) -> Frame {
  orders = [[0, 1, 2], [0, 2, 1], [1, 0, 2], [1, 2, 0], [2, 0, 1], [2, 1, 0]]
  [i, j, k] = orders.max_by(([a, b, c]) => frame[a].x.abs() + frame[b].y.abs() + frame[c].z.abs())
    else panic("there are six orders")

  // The best order is never a mirror image once its axes point forward.
  per_axis(axis => {
    edge = frame[[i, j, k][axis]]
    if edge.component(axis) < 0.0 { Vector.zero() - edge } else { edge }
  })
}

// Turns the frame about `turn`, whose length is the tangent of half the angle (a Gibbs vector).
pub fn turned(frame: Frame, turn: Vector) -> Frame {
  factor = 2.0 / (1.0 + turn.length_squared())
  per_axis(i => frame[i] + (turn.cross(frame[i]) + turn.cross(turn.cross(frame[i]))) * factor)
}

// The lowest and the highest of some points along an axis, and how far apart that puts them.
pub data Span { lowest: Vector, highest: Vector, length: F64 }

pub fn spans(frame: Frame, points: [Vector]) -> [Span; 3] {
  require not points.is_empty()

  var low = [F64.infinity(); 3], high = [-F64.infinity(); 3], lowest = [0; 3], highest = [0; 3]
  for index, point in points {
    for i in 0..3 {
      level = frame[i].dot(point)
      if level < low[i] { (low[i], lowest[i]) = (level, index) }
      if level > high[i] { (high[i], highest[i]) = (level, index) }
    }
  }

  per_axis(i => {
    Span { lowest: points[lowest[i]], highest: points[highest[i]], length: high[i] - low[i] }
  })
}

pub fn lengths(spans: [Span; 3]) -> [F64; 3] { per_axis(i => spans[i].length) }
