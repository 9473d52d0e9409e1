// The points in the form that the searches use.

import ../shapes/frame { Vector }
import ../shapes/ranges { is_among, is_within }
import ../shapes/zeros { have_same_positions }

// The volume of anything smaller would be too small for an F64.
const min_rounding = 1e-100

// The origin, the offsets and the rounding depend only on which positions there are, and not on
// their order or how often they come. So neither can affect a search.
pub type Cloud {
  // The lowest corner of the upright box.
  pub readonly origin: Vector,
  // Each position once, measured from the origin.
  pub readonly offsets: List<Vector>,
  // A length this short may be nothing but rounding, in the input or in our own arithmetic.
  pub readonly rounding: F64,
} where not offsets.is_empty()

// Takes the positions of a `Distinct`.
pub fn Cloud.new(take positions: List<Vector>) -> Cloud {
  require not positions.is_empty()
  proved require every position in positions { is_within(position, 1e100) }

  claim is_within(result.origin, 1e100) and is_among(result.origin, old positions)
  claim is_rounding_of(result.rounding, old positions)

  var low = positions[0], high = positions[0]
  for index, position in positions {
    invariant is_within(low, 1e100) and is_among(low, positions)
    invariant is_within(high, 1e100) and is_among(high, positions)
    invariant every done in positions[..index] { is_between(done, low, high) }

    (low, high) = (low.min(position), high.max(position))
  }

  proof bounds_give_rounding(low, high, positions)
  for edit position in positions { position -= low }

  magnitude = max(low.max_abs_component(), high.max_abs_component())
  rounding = F64.epsilon() * (8.0 * magnitude + 32.0 * (high - low).length())
  Cloud { origin: low, offsets: positions, rounding: max(rounding, min_rounding) }
}

// NOTES.md's rule, for the lowest and the highest corner of the points' upright box.
pub spec fn is_rounding_of(rounding: F64, points: [Vector]) -> Bool {
  opaque
  any corners: (Vector, Vector) {
    are_bounds(corners, points) and identical(rounding, rounding_between(corners))
  }
}

spec fn rounding_between(corners: (Vector, Vector)) -> F64 {
  (low, high) = corners
  largest = max(low.max_abs_component(), high.max_abs_component())
  max(F64.epsilon() * (8.0 * largest + 32.0 * (high - low).length()), 1e-100)
}

spec fn are_bounds(corners: (Vector, Vector), points: [Vector]) -> Bool {
  (low, high) = corners
  is_among(low, points)
    and is_among(high, points)
    and every point in points { is_between(point, low, high) }
}

spec fn is_between(point: Vector, low: Vector, high: Vector) -> Bool {
  low.x <= point.x <= high.x and low.y <= point.y <= high.y and low.z <= point.z <= high.z
}

proof fn bounds_give_rounding(low: Vector, high: Vector, points: [Vector]) {
  require are_bounds((low, high), points)

  claim is_rounding_of(rounding_between((low, high)), points)
}

pub proof fn rounding_ignores_repeats(rounding: F64, points: [Vector], others: [Vector]) {
  require is_rounding_of(rounding, points), have_same_positions(points, others)

  claim is_rounding_of(rounding, others)
}

pub proof fn rounding_is_positive(rounding: F64, points: [Vector]) {
  require is_rounding_of(rounding, points), every point in points { is_within(point, 1e100) }

  claim rounding > 0.0

  prove every corners: (Vector, Vector) {
    if are_bounds(corners, points) { rounding_between(corners) > 0.0 }
  } by {
    formula_is_positive(corners.0, corners.1)
  }
}

proof fn formula_is_positive(low: Vector, high: Vector) {
  require is_within(low, 1e100), is_within(high, 1e100)

  claim rounding_between((low, high)) > 0.0

  span = high - low
  ranges.of_offset(high, low, 1e100, 1e110)
  prove span.x * span.x >= 0.0 and span.y * span.y >= 0.0 and span.z * span.z >= 0.0
  prove span.length() >= 0.0
  prove max(low.max_abs_component(), high.max_abs_component()) >= 0.0
}
