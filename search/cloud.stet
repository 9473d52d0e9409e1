// The points in the form that the searches use.

import ../shapes/frame { Vector }
import ../shapes/ranges { is_among, is_within }

// The volume of anything smaller would be too small for an F64.
const min_rounding = 1e-100

// The origin, the offsets and the rounding depend only on which positions there are, and not on
// their order or how often they come. So neither can affect a search.
pub type Cloud {
  // The lowest corner of the upright box.
  pub readonly origin: Vector,
  // Each position once, measured from the origin.
  pub readonly offsets: List<Vector>,
  // A length this short may be nothing but rounding, in the input or in our own arithmetic.
  pub readonly rounding: F64,
} where not offsets.is_empty()

// Takes the positions of a `Distinct`.
pub fn Cloud.new(take positions: List<Vector>) -> Cloud {
  require not positions.is_empty()
  proved require every position in positions { is_within(position, 1e100) }

  claim is_within(result.origin, 1e100) and is_among(result.origin, old positions)

  var low = positions[0], high = positions[0]
  for position in positions {
    invariant is_within(low, 1e100) and is_among(low, positions)

    (low, high) = (low.min(position), high.max(position))
  }

  for edit position in positions { position -= low }

  magnitude = max(low.max_abs_component(), high.max_abs_component())
  rounding = F64.epsilon() * (8.0 * magnitude + 32.0 * (high - low).length())
  Cloud { origin: low, offsets: positions, rounding: max(rounding, min_rounding) }
}
