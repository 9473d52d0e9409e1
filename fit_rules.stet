// The terms that the claims in snug.stet and survey.stet are written in, which the scan's claims
// and the proofs use too. They're never compiled.

part of snug

pub spec fn is_measurable(positions: [Vec3<F64>]) -> Bool {
  positions.size > 0 and every position in positions { is_in_range(position) }
}

// A coordinate that's NaN or infinite fails these comparisons too.
pub spec fn is_in_range(p: Vec3<F64>) -> Bool {
  p.x.abs() <= 1e100 and p.y.abs() <= 1e100 and p.z.abs() <= 1e100
}

// The problem is a true one, and no earlier point has any.
pub spec fn is_first_fault(problem: Problem, positions: [Vec3<F64>]) -> Bool {
  first = positions.find_where(position => not is_in_range(position))
  match problem {
    :no_points => positions.size == 0
    :not_finite(index) => first == index and not positions[index].is_finite()
    :too_large(index) => first == index and positions[index].is_finite()
  }
}

// The label says how many of the box's sides are longer than the tolerance and the rounding.
pub spec fn is_labeled(fit: Fit<Cuboid>, tolerance: F64) -> Bool {
  counts_long_sides(fit.layout, fit.shape, max(tolerance, fit.rounding))
}

pub spec fn counts_long_sides(layout: Layout, box: Cuboid, least: F64) -> Bool {
  opaque
  [a, b, c] = box.size()
  long_sides = Int(a > least) + Int(b > least) + Int(c > least)
  match layout {
    :single_point => long_sides == 0
    :straight => long_sides == 1
    :flat => long_sides == 2
    :solid => long_sides == 3
  }
}

pub spec fn lists_box_contacts(fit: Fit<Cuboid>, positions: [Vec3<F64>], tolerance: F64) -> Bool {
  margin = max(max(tolerance, fit.rounding), fit.shape.dimensions()[2] * 1e-6)
  lists_within(fit.touching, positions, margin, point => fit.shape.clearance(point))
}

pub spec fn lists_capsule_contacts(
  fit: Fit<Capsule>,
  positions: [Vec3<F64>],
  tolerance: F64,
) -> Bool {
  margin = max(max(tolerance, fit.rounding), 2.0 * fit.shape.radius * 1e-6)
  lists_within(fit.touching, positions, margin, point => fit.shape.clearance(point))
}

// The indexes rise, and are those of all the points within the margin that aren't repeats.
pub spec fn lists_within(
  indexes: [Int],
  positions: [Vec3<F64>],
  margin: F64,
  clearance: fn(Vec3<F64>) -> F64,
) -> Bool {
  indexes.strictly_sorted((a, b) => a < b)
    and (every index in indexes {
      is_first(positions, index) and clearance(positions[index]) <= margin
    })
    and every index in 0..positions.size {
      if is_first(positions, index) and clearance(positions[index]) <= margin { indexes.has(index) }
    }
}

// The box is the other one, or has less volume once no side counts as shorter than the rounding. If
// it's the flatter of the two, its own sides count as they are.
pub spec fn is_no_larger(box: Cuboid, other: Cuboid, rounding: F64) -> Bool {
  ([a, b, c], [x, y, z]) = (box.size(), other.size())
  limit = max(x, rounding) * max(y, rounding) * max(z, rounding)
  is_flatter = Int(a > rounding) + Int(b > rounding) + Int(c > rounding)
    < Int(x > rounding) + Int(y > rounding) + Int(z > rounding)
  identical(box, other)
    or max(a, rounding) * max(b, rounding) * max(c, rounding) < limit
    or (is_flatter and a * b * c < limit)
}

// A capsule wins exactly when the tilted box, which comes after any snap, has a volume and the
// capsule has less. The upright box wins only if it is the tilted box.
pub spec fn names_the_tightest(comparison: Comparison) -> Bool {
  (box, rounding) = (comparison.tilted_box.shape, comparison.tilted_box.rounding)
  is_beaten = has_volume(box, rounding) and comparison.capsule.shape.volume() < box.volume()
  match comparison.tightest {
    :capsule => is_beaten
    :tilted_box => not is_beaten and box != comparison.upright_box.shape
    :upright_box => not is_beaten and box == comparison.upright_box.shape
  }
}

pub spec fn has_volume(box: Cuboid, rounding: F64) -> Bool {
  box.size()[0] > rounding and box.size()[1] > rounding and box.size()[2] > rounding
}

spec fn snaps(box: Cuboid, snap_angle: SnapAngle) -> Bool {
  snap_angle != 0.0 and frame.is_near_upright(box.axes(), snap_angle)
}

// The box holds every point, and each of its faces rests on one of them.
spec fn wraps(box: Cuboid, points: [Vec3<F64>]) -> Bool {
  box.names_points_below(points.size)
    and box.rests_on(points)
    and every point in points { box.contains(point) }
}

spec fn are_below(indexes: [Int], count: Int) -> Bool {
  every index in indexes { 0 <= index < count }
}

// The `position` that a claim passes to a call whose points are vectors already.
fn itself(position: Vec3<F64>) -> Vec3<F64> { position }
