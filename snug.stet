// Fits boxes and capsules around points in three dimensions.
//
// This file has the calls that wrap one set of points, and survey.stet does their work. The call
// that measures a whole scan is in scans.stet.

pub module

must not panic
must terminate

import vectors { Axis, Vec3, vec3 }
import ./grouping/gap { Gap }
import ./grouping/groups
import ./search/boxes
import ./search/capsules
import ./search/cloud { Cloud, is_rounding_of, rounding_ignores_repeats }
import ./search/distinct { Distinct, is_first }
import ./search/extremes
import ./search/footprint
import ./shapes/capsule
import ./shapes/cuboid
import ./shapes/floor as floors { Plane, plane_of }
import ./shapes/frame
import ./shapes/ranges { is_within }
import ./shapes/zeros { have_same_positions }

part survey
part fit_rules
part scans
part scan_rules
part proofs/agreement
part proofs/leveling
part proofs/placing
part proofs/renumbering
part proofs/repeats
part proofs/snapping

pub type Capsule = capsule.Capsule
pub type Cuboid = cuboid.Cuboid
pub type Face = cuboid.Face
pub type Floor = floors.Floor

// Much beyond this, a volume wouldn't fit in an F64.
pub const max_coordinate = 1e100

// Why points were refused. The number is the index of the first point at fault.
pub type Problem = no_points | not_finite(Int) | too_large(Int)

Problem is Shown {
  fn text(self) -> Text {
    match self {
      :no_points => "there are no points to fit around"
      :not_finite(index) => "point {index} has a coordinate that's infinite or not a number"
      :too_large(index) => "point {index} has a coordinate beyond 1e100, so a volume could overflow"
    }
  }
}

// How many dimensions the points fill.
pub type Layout = single_point | straight | flat | solid

// How far a point may be from a surface and still touch it, and how thick points may be and still
// be flat or straight. It's for noisy points, and never changes the shape itself.
pub type Tolerance = F64 where it >= 0.0

// In degrees. A box whose axes are all this near to x, y or z gives way to the upright box. An
// angle of 0 snaps nothing.
pub type SnapAngle = F64 where 0.0 <= it <= 45.0

// A box or a capsule, and what was learned of the points in it.
pub data Fit<Shape> {
  shape: Shape,
  layout: Layout,
  // The indexes of the points that touch the shape, in rising order. A repeat isn't listed again.
  touching: List<Int>,
  // A length this short may be nothing but rounding, given how large the coordinates are.
  rounding: F64,
}

pub type Wrapper = upright_box | tilted_box | capsule

// All three wrappers around the same points.
pub data Comparison {
  upright_box: Fit<Cuboid>,
  // This is the upright box again if no tilt helps, or if the tilt is within the snap angle.
  tilted_box: Fit<Cuboid>,
  capsule: Fit<Capsule>,
  // The one that wastes the least room. A tie goes to the simpler: upright, then tilted.
  tightest: Wrapper,
}

pub fn Comparison.volume(self, wrapper: Wrapper) -> F64 {
  match wrapper {
    :upright_box => @upright_box.shape.volume()
    :tilted_box => @tilted_box.shape.volume()
    :capsule => @capsule.shape.volume()
  }
}

// Fits every wrapper, and says which wastes the least room.
pub fn compare<T>(
  points: [T],
  position: pure fn(T) -> Vec3<F64>,
  tolerance: Tolerance = 0.0,
  snap_angle: SnapAngle = 0.0,
) -> Comparison fails Problem {
  spec positions = points.map(point => position(point))

  claim succeeds == is_measurable(positions)
  claim if fails Problem(problem) { is_first_fault(problem, positions) }
  claim if succeeds {
    every point in positions {
      result.upright_box.shape.contains(point)
        and result.tilted_box.shape.contains(point)
        and result.capsule.shape.contains(point)
    }
  }

  claim if succeeds {
    result.upright_box.shape.rests_on(positions) and result.tilted_box.shape.rests_on(positions)
  }

  claim if succeeds {
    result.upright_box.shape.is_collider_for(positions)
      and result.tilted_box.shape.is_collider_for(positions)
  }

  claim if succeeds { identical(result.upright_box.shape.axes(), frame.upright) }
  claim if succeeds {
    is_no_larger(result.tilted_box.shape, result.upright_box.shape, result.tilted_box.rounding)
  }

  claim if succeeds {
    lists_box_contacts(result.upright_box, positions, tolerance)
      and lists_box_contacts(result.tilted_box, positions, tolerance)
      and lists_capsule_contacts(result.capsule, positions, tolerance)
  }

  claim if succeeds {
    is_rounding_of(result.upright_box.rounding, positions)
      and is_rounding_of(result.tilted_box.rounding, positions)
      and is_rounding_of(result.capsule.rounding, positions)
  }

  claim if succeeds { names_the_tightest(result) }
  claim if succeeds and snap_angle == 0.0 { is_labeled(result.tilted_box, tolerance) }
  claim if succeeds {
    result.upright_box.layout == result.tilted_box.layout
      and result.capsule.layout == result.tilted_box.layout
  }

  survey = Survey(positions_of(points, position), tolerance)
  fits = survey.comparison(snap_angle)

  // Without these steps, the proof takes a long search.
  prove identical(survey.positions, positions)
  prove lists_capsule_contacts(fits.capsule, survey.positions, tolerance)
  fits
}

// Returns a box around the points, tilted if that makes it smaller. If the tilt is within the snap
// angle, it returns the upright box instead. Either way, it's the `tilted_box` of `compare`.
pub fn fit_box<T>(
  points: [T],
  position: pure fn(T) -> Vec3<F64>,
  tolerance: Tolerance = 0.0,
  snap_angle: SnapAngle = 0.0,
) -> Fit<Cuboid> fails Problem {
  spec positions = points.map(point => position(point))

  claim succeeds == is_measurable(positions)
  claim if fails Problem(problem) { is_first_fault(problem, positions) }
  claim if succeeds {
    every point in positions { result.shape.contains(point) }
  }

  claim if succeeds { result.shape.rests_on(positions) }
  claim if succeeds { result.shape.is_collider_for(positions) }
  claim if succeeds { is_rounding_of(result.rounding, positions) }
  claim if succeeds and snap_angle == 0.0 { is_labeled(result, tolerance) }
  claim if succeeds { lists_box_contacts(result, positions, tolerance) }
  claim if succeeds {
    is_no_larger(result.shape, fit_upright_box(points, position), result.rounding)
  }

  survey = Survey(positions_of(points, position), tolerance)

  // Without this step, the proof takes a long search.
  prove identical(survey.positions, positions)
  survey.box_fit(survey.tilted_box(snap_angle))
}

// Returns a snug capsule around the points.
pub fn fit_capsule<T>(
  points: [T],
  position: pure fn(T) -> Vec3<F64>,
  tolerance: Tolerance = 0.0,
) -> Fit<Capsule> fails Problem {
  spec positions = points.map(point => position(point))

  claim succeeds == is_measurable(positions)
  claim if fails Problem(problem) { is_first_fault(problem, positions) }
  claim if succeeds {
    every point in positions { result.shape.contains(point) }
  }

  claim if succeeds { is_rounding_of(result.rounding, positions) }
  claim if succeeds { lists_capsule_contacts(result, positions, tolerance) }

  Survey(positions_of(points, position), tolerance).capsule_fit()
}

// Returns the smallest box around the points whose edges run along x, y and z.
pub fn fit_upright_box<T>(points: [T], position: pure fn(T) -> Vec3<F64>) -> Cuboid fails Problem {
  spec given = points.map(point => position(point))

  claim succeeds == is_measurable(given)
  claim if fails Problem(problem) { is_first_fault(problem, given) }
  claim if succeeds {
    every point in given { result.contains(point) }
  }

  claim if succeeds {
    result.rests_on(given) and identical(result.axes(), frame.upright)
  }

  claim if succeeds { result.is_collider_for(given) }

  upright_around(positions_of(points, position))
}

fn positions_of<T>(points: [T], position: pure fn(T) -> Vec3<F64>) -> List<Vec3<F64>> {
  points.map(point => position(point))
}

fn upright_around(positions: [Vec3<F64>]) -> Cuboid fails Problem {
  check(positions)
  cuboid.around(positions, Cloud(Distinct(positions).positions).origin, frame.upright)
}

fn check(positions: [Vec3<F64>]) fails Problem {
  claim succeeds == is_measurable(positions)
  claim if fails Problem(problem) { is_first_fault(problem, positions) }
  claim if succeeds { not positions.is_empty() }

  if positions.is_empty() { fail :no_points }
  for index, position in positions {
    if not position.is_finite() { fail :not_finite(index) }
    sizes = position.abs()
    if sizes.x > max_coordinate or sizes.y > max_coordinate or sizes.z > max_coordinate {
      fail :too_large(index)
    }
  }
}
