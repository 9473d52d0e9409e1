// Floats that are `==` can still differ, as 0 and -0 do. These lemmas say that our arithmetic
// doesn't make more of that difference.

import ./frame { Vector }
import ./ranges { is_within }

// The lists differ only in their order, their repeats and the signs of their zeros.
pub spec fn have_same_positions(points: [Vector], others: [Vector]) -> Bool {
  (every point in points { others.has(point) }) and every other in others { points.has(other) }
}

pub proof fn in_offset(a: Vector, b: Vector, c: Vector, d: Vector) {
  require a == b, c == d, a.is_finite(), c.is_finite()

  claim a - c == b - d

  // It goes one coordinate at a time.
  in_arithmetic(a.x, b.x, c.x, d.x)
  in_arithmetic(a.y, b.y, c.y, d.y)
  in_arithmetic(a.z, b.z, c.z, d.z)
}

pub proof fn in_dot(a: Vector, b: Vector, c: Vector, d: Vector) {
  require a == b, c == d, is_within(a, 1e110), is_within(c, 1e110)

  claim a.dot(c) == b.dot(d)

  // The three products are equal and finite, and then so are their sums.
  in_arithmetic(a.x, b.x, c.x, d.x)
  in_arithmetic(a.y, b.y, c.y, d.y)
  in_arithmetic(a.z, b.z, c.z, d.z)
  ranges.of_product(a.x, c.x)
  ranges.of_product(a.y, c.y)
  ranges.of_product(a.z, c.z)
  ranges.of_sum(a.x * c.x, a.y * c.y, 1e221)
  in_arithmetic(a.x * c.x, b.x * d.x, a.y * c.y, b.y * d.y)
  in_arithmetic(a.x * c.x + a.y * c.y, b.x * d.x + b.y * d.y, a.z * c.z, b.z * d.z)
}

pub proof fn in_arithmetic(a: F64, b: F64, c: F64, d: F64) {
  require a == b, c == d, a.is_finite(), c.is_finite()

  claim a + c == b + d and a - c == b - d and a * c == b * d
}

pub proof fn lose_their_sign(a: F64, b: F64) {
  require a == b

  claim identical(a + 0.0, b + 0.0)
}

pub proof fn in_length(low: F64, high: F64, other_low: F64, other_high: F64) {
  require low == other_low, high == other_high, low.is_finite(), high.is_finite()
  require low < high or (identical(low, high) and identical(other_low, other_high))

  claim identical(high - low, other_high - other_low)
}
