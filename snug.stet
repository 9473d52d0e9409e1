// Fits boxes and capsules around points in three dimensions.

pub module

must not panic
must terminate

import vectors { Axis, Vec3, vec3 }
import ./grouping/gap { Gap }
import ./grouping/groups
import ./search/boxes
import ./search/capsules
import ./search/cloud { Cloud, is_rounding_of, rounding_ignores_repeats }
import ./search/distinct { Distinct, is_first }
import ./search/extremes
import ./search/footprint
import ./shapes/capsule
import ./shapes/cuboid
import ./shapes/floor as floors { Plane, plane_of }
import ./shapes/frame
import ./shapes/ranges { is_within }
import ./shapes/zeros { have_same_positions }

part scans
part scan_rules
part proofs/agreement
part proofs/leveling
part proofs/repeats
part proofs/snapping
part proofs/sorting

pub type Capsule = capsule.Capsule
pub type Cuboid = cuboid.Cuboid
pub type Face = cuboid.Face
pub type Floor = floors.Floor

// Much beyond this, a volume wouldn't fit in an F64.
pub const max_coordinate = 1e100

// Why points were refused. The number is the index of the first point at fault.
pub type Problem = no_points | not_finite(Int) | too_large(Int)

Problem is Shown {
  fn text(self) -> Text {
    match self {
      :no_points => "there are no points to fit around"
      :not_finite(index) => "point {index} has a coordinate that's infinite or not a number"
      :too_large(index) => "point {index} has a coordinate beyond 1e100, so a volume could overflow"
    }
  }
}

// How many dimensions the points fill.
pub type Layout = single_point | straight | flat | solid

// How far a point may be from a surface and still touch it, and how thick points may be and still
// be flat or straight. It's for noisy points, and never changes the shape itself.
pub type Tolerance = F64 where it >= 0.0

// In degrees. A box whose axes are all this near to x, y or z gives way to the upright box. An
// angle of 0 snaps nothing.
pub type SnapAngle = F64 where 0.0 <= it <= 45.0

// A box or a capsule, and what was learned of the points in it.
pub data Fit<Shape> {
  shape: Shape,
  layout: Layout,
  // The indexes of the points that touch the shape, in rising order. A repeat isn't listed again.
  touching: List<Int>,
  // A length this short may be nothing but rounding, given how large the coordinates are.
  rounding: F64,
}

pub type Wrapper = upright_box | tilted_box | capsule

// All three wrappers around the same points.
pub data Comparison {
  upright_box: Fit<Cuboid>,
  // This is the upright box again if no tilt helps, or if the tilt is within the snap angle.
  tilted_box: Fit<Cuboid>,
  capsule: Fit<Capsule>,
  // The one that wastes the least room. A tie goes to the simpler: upright, then tilted.
  tightest: Wrapper,
}

pub fn Comparison.volume(self, wrapper: Wrapper) -> F64 {
  match wrapper {
    :upright_box => @upright_box.shape.volume()
    :tilted_box => @tilted_box.shape.volume()
    :capsule => @capsule.shape.volume()
  }
}

// Fits every wrapper, and says which wastes the least room.
pub fn compare<T>(
  points: [T],
  position: pure fn(T) -> Vec3<F64>,
  tolerance: Tolerance = 0.0,
  snap_angle: SnapAngle = 0.0,
) -> Comparison fails Problem {
  spec positions = points.map(point => position(point))

  claim succeeds == is_measurable(positions)
  claim if fails Problem(problem) { is_first_fault(problem, positions) }
  claim if succeeds {
    every point in positions {
      result.upright_box.shape.contains(point)
        and result.tilted_box.shape.contains(point)
        and result.capsule.shape.contains(point)
    }
  }

  claim if succeeds {
    result.upright_box.shape.rests_on(positions) and result.tilted_box.shape.rests_on(positions)
  }

  claim if succeeds {
    result.upright_box.shape.is_collider_for(positions)
      and result.tilted_box.shape.is_collider_for(positions)
  }

  claim if succeeds { identical(result.upright_box.shape.axes(), frame.upright) }
  claim if succeeds {
    is_no_larger(result.tilted_box.shape, result.upright_box.shape, result.tilted_box.rounding)
  }

  claim if succeeds {
    lists_box_contacts(result.upright_box, positions, tolerance)
      and lists_box_contacts(result.tilted_box, positions, tolerance)
      and lists_capsule_contacts(result.capsule, positions, tolerance)
  }

  claim if succeeds {
    is_rounding_of(result.upright_box.rounding, positions)
      and is_rounding_of(result.tilted_box.rounding, positions)
      and is_rounding_of(result.capsule.rounding, positions)
  }

  claim if succeeds { names_the_tightest(result) }
  claim if succeeds and snap_angle == 0.0 { is_labeled(result.tilted_box, tolerance) }
  claim if succeeds {
    result.upright_box.layout == result.tilted_box.layout
      and result.capsule.layout == result.tilted_box.layout
  }

  survey = Survey(positions_of(points, position), tolerance)
  fits = survey.comparison(snap_angle)

  // Without these steps, the proof takes a long search.
  prove identical(survey.positions, positions)
  prove lists_capsule_contacts(fits.capsule, survey.positions, tolerance)
  fits
}

// Returns a snug box around the points, tilted if that makes it smaller. If the tilt is within the
// snap angle, it returns the upright box instead.
pub fn fit_box<T>(
  points: [T],
  position: pure fn(T) -> Vec3<F64>,
  tolerance: Tolerance = 0.0,
  snap_angle: SnapAngle = 0.0,
) -> Fit<Cuboid> fails Problem {
  spec positions = points.map(point => position(point))

  claim succeeds == is_measurable(positions)
  claim if fails Problem(problem) { is_first_fault(problem, positions) }
  claim if succeeds {
    every point in positions { result.shape.contains(point) }
  }

  claim if succeeds { result.shape.rests_on(positions) }
  claim if succeeds { result.shape.is_collider_for(positions) }
  claim if succeeds { is_rounding_of(result.rounding, positions) }
  claim if succeeds and snap_angle == 0.0 { is_labeled(result, tolerance) }
  claim if succeeds { lists_box_contacts(result, positions, tolerance) }
  claim if succeeds {
    is_no_larger(result.shape, fit_upright_box(points, position), result.rounding)
  }

  survey = Survey(positions_of(points, position), tolerance)
  survey.box_fit(survey.snapped(survey.snug_box, snap_angle))
}

// Returns a snug capsule around the points.
pub fn fit_capsule<T>(
  points: [T],
  position: pure fn(T) -> Vec3<F64>,
  tolerance: Tolerance = 0.0,
) -> Fit<Capsule> fails Problem {
  spec positions = points.map(point => position(point))

  claim succeeds == is_measurable(positions)
  claim if fails Problem(problem) { is_first_fault(problem, positions) }
  claim if succeeds {
    every point in positions { result.shape.contains(point) }
  }

  claim if succeeds { is_rounding_of(result.rounding, positions) }
  claim if succeeds { lists_capsule_contacts(result, positions, tolerance) }

  Survey(positions_of(points, position), tolerance).capsule_fit()
}

// Returns the smallest box around the points whose edges run along x, y and z.
pub fn fit_upright_box<T>(points: [T], position: pure fn(T) -> Vec3<F64>) -> Cuboid fails Problem {
  spec given = points.map(point => position(point))

  claim succeeds == is_measurable(given)
  claim if fails Problem(problem) { is_first_fault(problem, given) }
  claim if succeeds {
    every point in given { result.contains(point) }
  }

  claim if succeeds {
    result.rests_on(given) and identical(result.axes(), frame.upright)
  }

  claim if succeeds { result.is_collider_for(given) }

  upright_around(positions_of(points, position))
}

fn positions_of<T>(points: [T], position: pure fn(T) -> Vec3<F64>) -> List<Vec3<F64>> {
  points.map(point => position(point))
}

fn upright_around(positions: [Vec3<F64>]) -> Cuboid fails Problem {
  check(positions)
  cuboid.around(positions, Cloud(Distinct(positions).positions).origin, frame.upright)
}

// The search places a surface to about this share of the shape's thickness. So a point that's this
// near is one that holds the surface up, as much as the one that it was measured by.
const search_precision = 1e-6

// What every fit starts from. A capsule needs the snug box too, for its axes and the layout.
type Survey {
  positions: List<Vec3<F64>>,
  // The index of the first point at each position.
  first_indexes: List<Int>,
  cloud: Cloud,
  upright_box: Cuboid,
  // This is never snapped, so that a snap angle changes neither the layout nor the capsule.
  snug_box: Cuboid,
  // The caller's tolerance, or the rounding if that's more.
  tolerance: F64,
} where not positions.is_empty()
  claim is_measurable(@positions) and is_in_range(@cloud.origin)
  claim @upright_box.is_collider_for(@positions) and @snug_box.is_collider_for(@positions)
  claim is_rounding_of(@cloud.rounding, @positions)
  claim distinct.are_firsts(@first_indexes, @positions)

fn Survey.new(take positions: List<Vec3<F64>>, tolerance: Tolerance) -> Survey fails Problem {
  check(positions)
  Distinct { positions: each_once, first_indexes } = Distinct(positions)
  spec kept = each_once
  cloud = Cloud(each_once)
  proof rounding_ignores_repeats(cloud.rounding, kept, positions)
  upright = cuboid.around(positions, cloud.origin, frame.upright)
  tilted = cuboid.around(positions, cloud.origin, boxes.best_frame(cloud))
  Survey {
    upright_box: upright,
    snug_box: if is_worth_tilting(tilted, upright, cloud.rounding) { tilted } else { upright },
    tolerance: max(tolerance, cloud.rounding),
    positions,
    first_indexes,
    cloud,
  }
}

fn Survey.snapped(self, box: Cuboid, snap_angle: SnapAngle) -> Cuboid {
  if snap_angle > 0.0 and frame.is_near_upright(box.axes(), snap_angle) { return @upright_box }
  box
}

fn Survey.comparison(self, snap_angle: SnapAngle) -> Comparison {
  box = @snapped(@snug_box, snap_angle)
  capsule_fit = @capsule_fit()
  Comparison {
    upright_box: @box_fit(@upright_box),
    tilted_box: @box_fit(box),
    tightest: @tightest(box, capsule_fit.shape),
    capsule: capsule_fit,
  }
}

// The wrappers hold the same points, so the one that wastes least is the one of least volume. A box
// that's flat or straight has none but for rounding, which a capsule mustn't win by.
fn Survey.tightest(self, box: Cuboid, rival: Capsule) -> Wrapper {
  is_solid = layout_of(box, @cloud.rounding) is :solid
  if is_solid and rival.volume() < box.volume() { return :capsule }
  if box == @upright_box { :upright_box } else { :tilted_box }
}

fn Survey.box_fit(self, box: Cuboid) -> Fit<Cuboid> {
  claim counts_long_sides(result.layout, @snug_box, @tolerance)
  claim are_below(result.touching, @positions.size)

  @fit(box, box.dimensions()[2], point => box.clearance(point))
}

fn Survey.capsule_fit(self) -> Fit<Capsule> {
  claim every point in @positions { result.shape.contains(point) }
  claim lists_within(
    result.touching,
    @positions,
    max(@tolerance, 2.0 * result.shape.radius * 1e-6),
    point => result.shape.clearance(point),
  )

  (start, end) = capsules.best_ends(@cloud, @snug_box)
  shape = capsule.around(@positions, start, end)
  @fit(shape, 2.0 * shape.radius, point => shape.clearance(point))
}

fn Survey.fit<Shape>(
  self,
  take shape: Shape,
  thickness: F64,
  clearance: fn(Vec3<F64>) -> F64,
) -> Fit<Shape> {
  claim lists_within(result.touching, @positions, max(@tolerance, thickness * 1e-6), clearance)

  margin = max(@tolerance, thickness * search_precision)
  var touching = @first_indexes.filter(index => clearance(@positions[index]) <= margin)
  touching.sort_by_int(index => index)
  Fit { shape, layout: layout_of(@snug_box, @tolerance), touching, rounding: @cloud.rounding }
}

// A tilt that only gains in the last few digits would trade exact axes for noise.
fn is_worth_tilting(tilted: Cuboid, upright: Cuboid, rounding: F64) -> Bool {
  claim if result { is_no_larger(tilted, upright, rounding) }

  (before, after) = (cuboid.room(upright.size(), rounding), cuboid.room(tilted.size(), rounding))
  if after < before and before - after > before * 1e-12 { return true }

  // Room counts a side of no length as long as the rounding. So a line that's barely longer than
  // that gains no room by tilting, but its upright box would label it flat or solid.
  long_sides(tilted, rounding) < long_sides(upright, rounding) and tilted.volume() < before
}

fn layout_of(box: Cuboid, tolerance: F64) -> Layout {
  claim (result is :solid) == has_volume(box, tolerance)

  match long_sides(box, tolerance) {
    0 => :single_point
    1 => :straight
    2 => :flat
    else => :solid
  }
}

fn long_sides(box: Cuboid, tolerance: F64) -> Int {
  [a, b, c] = box.size()
  Int(a > tolerance) + Int(b > tolerance) + Int(c > tolerance)
}

fn check(positions: [Vec3<F64>]) fails Problem {
  claim succeeds == is_measurable(positions)
  claim if fails Problem(problem) { is_first_fault(problem, positions) }
  claim if succeeds { not positions.is_empty() }

  if positions.is_empty() { fail :no_points }
  for index, position in positions {
    if not position.is_finite() { fail :not_finite(index) }
    sizes = position.abs()
    if sizes.x > max_coordinate or sizes.y > max_coordinate or sizes.z > max_coordinate {
      fail :too_large(index)
    }
  }
}

// The claims above are written in these terms, which are never compiled.

pub spec fn is_measurable(positions: [Vec3<F64>]) -> Bool {
  positions.size > 0 and every position in positions { is_in_range(position) }
}

// A coordinate that's NaN or infinite fails these comparisons too.
pub spec fn is_in_range(p: Vec3<F64>) -> Bool {
  p.x.abs() <= 1e100 and p.y.abs() <= 1e100 and p.z.abs() <= 1e100
}

// The problem is a true one, and no earlier point has any.
pub spec fn is_first_fault(problem: Problem, positions: [Vec3<F64>]) -> Bool {
  first = positions.find_where(position => not is_in_range(position))
  match problem {
    :no_points => positions.size == 0
    :not_finite(index) => first == index and not positions[index].is_finite()
    :too_large(index) => first == index and positions[index].is_finite()
  }
}

// The label says how many of the box's sides are longer than the tolerance and the rounding.
pub spec fn is_labeled(fit: Fit<Cuboid>, tolerance: F64) -> Bool {
  counts_long_sides(fit.layout, fit.shape, max(tolerance, fit.rounding))
}

pub spec fn counts_long_sides(layout: Layout, box: Cuboid, least: F64) -> Bool {
  opaque
  [a, b, c] = box.size()
  long_sides = Int(a > least) + Int(b > least) + Int(c > least)
  match layout {
    :single_point => long_sides == 0
    :straight => long_sides == 1
    :flat => long_sides == 2
    :solid => long_sides == 3
  }
}

pub spec fn lists_box_contacts(fit: Fit<Cuboid>, positions: [Vec3<F64>], tolerance: F64) -> Bool {
  margin = max(max(tolerance, fit.rounding), fit.shape.dimensions()[2] * 1e-6)
  lists_within(fit.touching, positions, margin, point => fit.shape.clearance(point))
}

pub spec fn lists_capsule_contacts(
  fit: Fit<Capsule>,
  positions: [Vec3<F64>],
  tolerance: F64,
) -> Bool {
  margin = max(max(tolerance, fit.rounding), 2.0 * fit.shape.radius * 1e-6)
  lists_within(fit.touching, positions, margin, point => fit.shape.clearance(point))
}

// The indexes rise, and are those of all the points within the margin that aren't repeats.
pub spec fn lists_within(
  indexes: [Int],
  positions: [Vec3<F64>],
  margin: F64,
  clearance: fn(Vec3<F64>) -> F64,
) -> Bool {
  indexes.strictly_sorted((a, b) => a < b)
    and (every index in indexes {
      is_first(positions, index) and clearance(positions[index]) <= margin
    })
    and every index in 0..positions.size {
      if is_first(positions, index) and clearance(positions[index]) <= margin { indexes.has(index) }
    }
}

// The box is the other one, or has less volume once no side counts as shorter than the rounding. If
// it's the flatter of the two, its own sides count as they are.
pub spec fn is_no_larger(box: Cuboid, other: Cuboid, rounding: F64) -> Bool {
  ([a, b, c], [x, y, z]) = (box.size(), other.size())
  limit = max(x, rounding) * max(y, rounding) * max(z, rounding)
  is_flatter = Int(a > rounding) + Int(b > rounding) + Int(c > rounding)
    < Int(x > rounding) + Int(y > rounding) + Int(z > rounding)
  identical(box, other)
    or max(a, rounding) * max(b, rounding) * max(c, rounding) < limit
    or (is_flatter and a * b * c < limit)
}

// A capsule wins exactly when the snug box has a volume and the capsule has less. The upright box
// wins only if it is the snug box.
pub spec fn names_the_tightest(comparison: Comparison) -> Bool {
  (box, rounding) = (comparison.tilted_box.shape, comparison.tilted_box.rounding)
  is_beaten = has_volume(box, rounding) and comparison.capsule.shape.volume() < box.volume()
  match comparison.tightest {
    :capsule => is_beaten
    :tilted_box => not is_beaten and box != comparison.upright_box.shape
    :upright_box => not is_beaten and box == comparison.upright_box.shape
  }
}

pub spec fn has_volume(box: Cuboid, rounding: F64) -> Bool {
  box.size()[0] > rounding and box.size()[1] > rounding and box.size()[2] > rounding
}
