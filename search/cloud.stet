// The points in the form that the searches use.

import ../shapes/frame { Vector }

// The volume of anything smaller would be too small for an F64.
const min_rounding = 1e-100

// The origin, the offsets and the rounding depend only on which positions there are, and not on
// their order or how often they come. So neither can affect a search.
pub type Cloud {
  // The lowest corner of the upright box.
  pub readonly origin: Vector,
  // Each position once, measured from the origin.
  pub readonly offsets: List<Vector>,
  // For each offset, the index of the first input point that's there.
  first_indexes: List<Int>,
  // A length this short may be nothing but rounding, in the input or in our own arithmetic.
  pub readonly rounding: F64,
}

pub fn Cloud.new(positions: [Vector]) -> Cloud {
  require not positions.is_empty()

  // The sort is stable, so it's the first of each position that's kept.
  var entries = List.filled_by(positions.size, index => (positions[index], index))
  entries.sort_by(((position, _)) => (position.x, position.y, position.z))
  entries.dedup_by(((position, _)) => position)

  // Adding zero turns -0 into 0, so that it doesn't matter which of the two came first.
  var offsets = entries.map(((position, _)) => position + Vector.zero())
  var low = offsets[0], high = offsets[0]
  for position in offsets { (low, high) = (low.min(position), high.max(position)) }
  for edit position in offsets { position -= low }

  magnitude = max(low.max_abs_component(), high.max_abs_component())
  rounding = F64.epsilon() * (8.0 * magnitude + 32.0 * (high - low).length())
  first_indexes = entries.map(((_, index)) => index)
  Cloud { origin: low, offsets, first_indexes, rounding: max(rounding, min_rounding) }
}

// Returns the input indexes that pass the test, in rising order and without those of repeats.
pub fn Cloud.indexes_where(self, passes: fn(Int) -> Bool) -> List<Int> {
  var indexes = @first_indexes.filter(index => passes(index))
  indexes.sort_by_int(index => index)
  indexes
}
