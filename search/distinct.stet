// Leaves out the repeats of each position.

import ../shapes/frame { Vector }
import ../shapes/zeros { have_same_positions }

pub data Distinct {
  // Each position once, ordered by x, y and then z.
  positions: List<Vector>,
  // For each of those, the index of the first point that's there.
  first_indexes: List<Int>,
}

// A position, and the index of a point that's there.
type Entry = (Vector, Int)

pub fn Distinct.new(points: [Vector]) -> Distinct {
  proved require every point in points { point.is_finite() }

  claim result.positions.is_empty() == points.is_empty()
  claim have_same_positions(result.positions, points)
  claim are_firsts(result.first_indexes, points)
  claim result.positions.strictly_sorted(precedes)
  claim every point in points {
    any kept in result.positions { identical(kept, canonical(point)) }
  }

  claim every kept in result.positions {
    any point in points { identical(kept, canonical(point)) }
  }

  // The sort is stable, so it's the first of each position that's kept.
  var entries: List<Entry> = List.filled_by(points.size, index => (points[index], index))
  spec given = entries
  prove every i in 0..given.size { given[i].1 == i and identical(given[i].0, points[i]) }
  entries.sort_by(((position, _)) => (position.x, position.y, position.z))
  spec sorted = entries
  prove every entry in sorted { is_entry_of(entry, points) }
  prove every i in 0..points.size {
    any entry in sorted { identical(entry, given[i]) }
  }

  prove every j in 0..sorted.size {
    every i in 0..j { not precedes(sorted[j].0, sorted[i].0) }
  }

  prove every j in 0..sorted.size {
    every i in 0..j {
      if sorted[i].0 == sorted[j].0 { sorted[i].1 < sorted[j].1 }
    }
  }

  entries.dedup_by(position_of)
  proof dedup_keeps_firsts(sorted)
  prove every entry in entries { is_entry_of(entry, points) }
  prove every i in 0..points.size {
    any entry in entries { entry.0 == given[i].0 and entry.1 <= i }
  }

  prove every i in 0..points.size {
    any entry in entries { identical(canonical(entry.0), canonical(points[i])) }
  }

  prove every entry in entries { canonical(entry.0) == entry.0 } by { canonical_is_equal(entry.0) }
  prove every a in entries {
    every b in entries {
      if a.0 == b.0 { a.1 == b.1 }
    }
  }

  prove every entry in entries {
    every i in 0..points.size {
      if entry.0 == points[i] { entry.1 <= i }
    }
  }

  Distinct {
    positions: entries.map(((position, _)) => canonical(position)),
    first_indexes: entries.map(((_, index)) => index),
  }
}

fn position_of(entry: Entry) -> Vector { entry.0 }

// Adding zero turns -0 into 0, so that it doesn't matter which of the two came first.
pub fn canonical(position: Vector) -> Vector { position + Vector.zero() }

// No earlier point is at this one's position.
pub spec fn is_first(points: [Vector], index: Int) -> Bool {
  0 <= index < points.size and every earlier in 0..index { points[earlier] != points[index] }
}

// The indexes are those of all such points, each once.
pub spec fn are_firsts(indexes: [Int], points: [Vector]) -> Bool {
  (every index in indexes { is_first(points, index) })
    and (every index in 0..points.size {
      if is_first(points, index) { indexes.has(index) }
    })
    and every j in 0..indexes.size {
      every i in 0..j { indexes[i] != indexes[j] }
    }
}

pub spec fn precedes(a: Vector, b: Vector) -> Bool {
  a.x < b.x or (a.x == b.x and (a.y < b.y or (a.y == b.y and a.z < b.z)))
}

spec fn is_entry_of(entry: Entry, points: [Vector]) -> Bool {
  0 <= entry.1 < points.size and identical(entry.0, points[entry.1])
}

pub proof fn ignores_repeats(points: [Vector], others: [Vector]) {
  require have_same_positions(points, others)
  require every point in points { point.is_finite() }
  require every point in others { point.is_finite() }

  claim identical(Distinct(points).positions, Distinct(others).positions)

  // Adding zero works on each coordinate by itself.
  prove every a in points {
    every b in others {
      if a == b { identical(canonical(a), canonical(b)) }
    }
  } by {
    zeros.lose_their_sign(a.x, b.x)
    zeros.lose_their_sign(a.y, b.y)
    zeros.lose_their_sign(a.z, b.z)
  }

  same_members_sorted(Distinct(points).positions, Distinct(others).positions, precedes)
}

proof fn dedup_keeps_firsts(sorted: [Entry]) {
  require every entry in sorted { entry.0.is_finite() }
  require every j in 0..sorted.size {
    every i in 0..j {
      precedes(sorted[i].0, sorted[j].0)
        or (sorted[i].0 == sorted[j].0 and sorted[i].1 < sorted[j].1)
    }
  }

  spec firsts = sorted.deduped_by(position_of)

  claim every first in firsts {
    any entry in sorted { identical(entry, first) }
  }

  claim every entry in sorted {
    any first in firsts { first.0 == entry.0 and first.1 <= entry.1 }
  }

  claim every j in 0..firsts.size {
    every i in 0..j { precedes(firsts[i].0, firsts[j].0) }
  }

  if sorted.size > 0 { dedup_keeps_firsts(sorted[..sorted.size - 1]) }
}

proof fn canonical_is_equal(position: Vector) {
  require position.is_finite()

  claim canonical(position) == position

  prove position.x + 0.0 == position.x
    and position.y + 0.0 == position.y
    and position.z + 0.0 == position.z
}
