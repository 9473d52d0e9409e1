// Sorts a raw scan into floor, strays and things, and measures each thing.

part of snug

// The setting that a scan was refused for. It's apart from `Problem`, which the other calls' users
// may match case by case.
pub type BadSetting = gap | fewest | floor_spot | floor_up | floor_margin

BadSetting is Shown {
  fn text(self) -> Text {
    match self {
      :gap => "the gap must be finite and above zero"
      :fewest => "the fewest positions that make a thing must be at least 1"
      :floor_spot => "the floor's spot must have finite coordinates that aren't beyond 1e100"
      :floor_up => "the floor's up direction must be finite and not zero"
      :floor_margin => "the floor's margin must be finite and not negative"
    }
  }
}

// Every index in here is into the whole scan. Lists of them rise, and leave out repeats.
pub data Scan {
  // Those with more positions come first, and a tie goes to the one with the earlier first point.
  things: List<Thing>,
  strays: List<Int>,
  floor_points: List<Int>,
}

pub data Thing {
  indexes: List<Int>,
  // What `compare` gives for this thing's points alone.
  comparison: Comparison,
  // The box with one axis along up that has the smallest footprint, and the shortest if several
  // tie, unless it has snapped upright. It needn't reach the floor. This and the parcel size are
  // none if the scan has no floor.
  standing_box: Fit<Cuboid>?,
  parcel_size: ParcelSize?,
}

// The standing box's footprint, longer side first, and the highest point's height above the floor.
pub data ParcelSize { length: F64, width: F64, height: F64 }

// Finds and measures the things in a scan. Points are linked if they're no farther apart than the
// gap. A group that links join is a thing if it has at least `fewest` positions, and the points of
// smaller groups are strays. Points on or below the floor are set aside first, and link nothing.
// Each box snaps by its own axes, but a standing box never does unless up is along x, y or z.
pub fn measure_scan<T>(
  points: [T],
  position: pure fn(T) -> Vec3<F64>,
  gap: F64,
  fewest: Int,
  floor: Floor? = none,
  tolerance: Tolerance = 0.0,
  snap_angle: SnapAngle = 0.0,
) -> Scan fails Problem | BadSetting {
  spec given = points.map(point => position(point))

  claim succeeds == (is_measurable(given) and first_bad_setting(gap, fewest, floor) is none)
  claim if fails Problem(problem) { is_first_fault(problem, given) }
  claim if fails BadSetting(setting) {
    is_measurable(given) and first_bad_setting(gap, fewest, floor) == setting
  }

  claim if succeeds {
    is_sorted_out(result, given, Gap(gap), fewest, plane_of(floor))
  }

  claim if succeeds {
    every thing in result.things {
      is_measured(thing, given, plane_of(floor), tolerance, snap_angle)
    }
  }

  positions = positions_of(points, position)
  check(positions)
  if setting_at_fault(gap, fewest, floor) is some(setting) { fail setting }
  scan_of(positions, Gap(gap), fewest, plane_of(floor), tolerance, snap_angle)
}

fn setting_at_fault(gap: F64, fewest: Int, floor: Floor?) -> BadSetting? {
  claim result == first_bad_setting(gap, fewest, floor)

  if not (gap.is_finite() and gap > 0.0) { return :gap }
  if fewest < 1 { return :fewest }
  Floor { spot, up, margin } = try floor
  if not is_within(spot, max_coordinate) { return :floor_spot }
  if frame.unit(up) is none { return :floor_up }
  if not (margin.is_finite() and margin >= 0.0) { return :floor_margin }
  none
}

fn is_floor_point(point: Vec3<F64>, floor: Plane?) -> Bool {
  floor is some(plane) and plane.height(point) <= plane.margin
}

fn scan_of(
  positions: [Vec3<F64>],
  gap: Gap,
  fewest: Int,
  floor: Plane?,
  tolerance: Tolerance,
  snap_angle: SnapAngle,
) -> Scan {
  proved require is_measurable(positions)

  claim succeeds and is_sorted_out(result, positions, gap, fewest, floor)
  claim succeeds
    and every thing in result.things { is_measured(thing, positions, floor, tolerance, snap_angle) }

  (floor_points, raised) = split_at_floor(positions, floor)
  (large, strays) = groups.sift(positions, raised, gap, fewest)
  proof two_sides_place_each_once(large, strays, positions, floor)
  things = large.map(group => thing_of(positions, group, floor, tolerance, snap_angle))
  Scan { things, strays, floor_points }
}

// Returns the first point at each position: those of the floor, and then the others.
fn split_at_floor(positions: [Vec3<F64>], floor: Plane?) -> (List<Int>, List<Int>) {
  proved require is_measurable(positions)

  claim result.0 == firsts_where(true, positions, floor)
    and result.1 == firsts_where(false, positions, floor)

  var firsts = Distinct(positions).first_indexes
  firsts.sort_by_int(index => index)
  prove groups.rises(firsts)
  low = firsts.filter(index => is_floor_point(positions[index], floor))
  high = firsts.filter(index => not is_floor_point(positions[index], floor))
  proof same_members_sorted(low, firsts_where(true, positions, floor), (a, b) => a < b)
  proof same_members_sorted(high, firsts_where(false, positions, floor), (a, b) => a < b)
  (low, high)
}

// The thing is surveyed by itself, so that nothing else in the scan affects its rounding. The
// survey knows its points by their places in `indexes`, so each of its fits is renumbered.
fn thing_of(
  positions: [Vec3<F64>],
  indexes: [Int],
  floor: Plane?,
  tolerance: Tolerance,
  snap_angle: SnapAngle,
) -> Thing {
  proved require is_measurable(positions), indexes.size > 0, are_below(indexes, positions.size)

  claim succeeds
    and result.indexes == indexes
    and is_measured(result, positions, floor, tolerance, snap_angle)

  survey = Survey(indexes.map(index => positions[index]), tolerance)
  comparison = renumbered(survey.comparison(snap_angle), indexes)

  var standing_box: Fit<Cuboid>? = none, parcel_size: ParcelSize? = none
  if floor is some(plane) {
    box = survey.standing_box(plane, snap_angle)
    standing_box = renumbered_box(survey.box_fit(box), indexes)
    parcel_size = parcel_size_of(box, survey.positions, plane)
  }

  thing = Thing { indexes, comparison, standing_box, parcel_size }
  proof renumbered_survey_measures(thing, survey, positions, floor, tolerance, snap_angle)
  thing
}

fn parcel_size_of(standing_box: Cuboid, positions: [Vec3<F64>], floor: Plane) -> ParcelSize {
  require not positions.is_empty()

  [a, b, c] = standing_box.axes()
  up = floor.up
  vertical = vec3(up.dot(a), up.dot(b), up.dot(c)).dominant_axis()
  sides = standing_box.size()
  (one, other) = (sides[(vertical + 1) % 3], sides[(vertical + 2) % 3])
  top = extremes.farthest(positions, point => floor.height(point))
  ParcelSize { length: max(one, other), width: min(one, other), height: floor.height(top) }
}

// Returns the same comparison, naming `indexes[i]` wherever it named point i.
fn renumbered(fits: Comparison, indexes: [Int]) -> Comparison {
  proved require names_points_below(fits, indexes.size)

  claim is_renumbered(result, fits, indexes)

  Comparison {
    upright_box: renumbered_box(fits.upright_box, indexes),
    tilted_box: renumbered_box(fits.tilted_box, indexes),
    capsule: Fit { ..fits.capsule, touching: fits.capsule.touching.map(i => indexes[i]) },
    tightest: fits.tightest,
  }
}

fn renumbered_box(fit: Fit<Cuboid>, indexes: [Int]) -> Fit<Cuboid> {
  proved require fit.shape.names_points_below(indexes.size), are_below(fit.touching, indexes.size)

  claim result.shape.renumbers(fit.shape, indexes) and has_same_findings(result, fit, indexes)

  shape = cuboid.renumbered(fit.shape, indexes)
  Fit { ..fit, shape, touching: fit.touching.map(i => indexes[i]) }
}
