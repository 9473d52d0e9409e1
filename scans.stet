// Sorts a raw scan into floor, strays and things, and measures each thing.

part of snug

// The setting that a scan was refused for. It's apart from `Problem`, which the other calls' users
// may match case by case.
pub type BadSetting = gap | fewest | floor_spot | floor_up | floor_margin

BadSetting is Shown {
  fn text(self) -> Text {
    match self {
      :gap => "the gap must be finite and above zero"
      :fewest => "the fewest positions that make a thing must be at least 1"
      :floor_spot => "the floor's spot must have finite coordinates that aren't beyond 1e100"
      :floor_up => "the floor's up direction must be finite and not zero"
      :floor_margin => "the floor's margin must be finite and not negative"
    }
  }
}

// Every index in here is into the whole scan. Lists of them rise, and leave out repeats.
pub data Scan {
  // Those with more positions come first, and a tie goes to the one with the earlier first point.
  things: List<Thing>,
  strays: List<Int>,
  floor_points: List<Int>,
}

pub data Thing {
  indexes: List<Int>,
  // What `compare` gives for this thing's points alone.
  comparison: Comparison,
  // The box with one axis along up that has the smallest footprint. It needn't reach the floor.
  // This and the parcel size are none if the scan has no floor.
  standing_box: Fit<Cuboid>?,
  parcel_size: ParcelSize?,
}

// The standing box's footprint, longer side first, and the highest point's height above the floor.
pub data ParcelSize { length: F64, width: F64, height: F64 }

// Finds and measures the things in a scan. Points are linked if they're no farther apart than the
// gap. A group that links join is a thing if it has at least `fewest` positions, and the points of
// smaller groups are strays. Points on or below the floor are set aside first, and link nothing.
pub fn measure_scan<T>(
  points: [T],
  position: pure fn(T) -> Vec3<F64>,
  gap: F64,
  fewest: Int,
  floor: Floor? = none,
  tolerance: Tolerance = 0.0,
) -> Scan fails Problem | BadSetting {
  positions = positions_of(points, position)
  check(positions)
  if setting_at_fault(gap, fewest, floor) is some(setting) { fail setting }
  scan_of(positions, Gap(gap), fewest, floor, tolerance)
}

fn setting_at_fault(gap: F64, fewest: Int, floor: Floor?) -> BadSetting? {
  if not (gap.is_finite() and gap > 0.0) { return :gap }
  if fewest < 1 { return :fewest }
  Floor { spot, up, margin } = try floor
  if not is_within(spot, max_coordinate) { return :floor_spot }
  if frame.unit(up) is none { return :floor_up }
  if not (margin.is_finite() and margin >= 0.0) { return :floor_margin }
  none
}

fn is_floor_point(point: Vec3<F64>, floor: Floor?) -> Bool {
  floor is some(plane) and floors.height(plane, point) <= plane.margin
}

fn scan_of(
  positions: [Vec3<F64>],
  gap: Gap,
  fewest: Int,
  floor: Floor?,
  tolerance: Tolerance,
) -> Scan {
  firsts = Distinct(positions).first_indexes.sorted()
  raised = firsts.filter(index => not is_floor_point(positions[index], floor))
  found = groups.of(positions, raised, gap)
  large = found.filter(group => group.size >= fewest)
  Scan {
    things: large.map(group => thing_of(positions, group, floor, tolerance)),
    strays: found.filter(group => group.size < fewest).flatten().sorted(),
    floor_points: firsts.filter(index => is_floor_point(positions[index], floor)),
  }
}

// The thing is surveyed by itself, so that nothing else in the scan affects its rounding.
fn thing_of(positions: [Vec3<F64>], indexes: [Int], floor: Floor?, tolerance: Tolerance) -> Thing {
  survey = Survey(indexes.map(index => positions[index]), tolerance)
  fits = survey.comparison()
  comparison = Comparison {
    upright_box: renumbered_box(fits.upright_box, indexes),
    tilted_box: renumbered_box(fits.tilted_box, indexes),
    capsule: Fit { ..fits.capsule, touching: fits.capsule.touching.map(i => indexes[i]) },
    tightest: fits.tightest,
  }

  plane = floor else return Thing { indexes, comparison, standing_box: none, parcel_size: none }
  box = survey.standing_box(plane)
  Thing {
    indexes,
    comparison,
    standing_box: renumbered_box(survey.box_fit(box), indexes),
    parcel_size: parcel_size_of(box, survey.positions, plane),
  }
}

fn Survey.standing_box(self, floor: Floor) -> Cuboid {
  turned = cuboid.around(@positions, @cloud.origin, footprint.best_frame(@cloud, floor.up))
  if not floors.is_square_to_axes(floor) { return turned }
  if is_worth_tilting(turned, @upright_box, @cloud.rounding) { turned } else { @upright_box }
}

fn parcel_size_of(standing_box: Cuboid, positions: [Vec3<F64>], floor: Floor) -> ParcelSize {
  [a, b, c] = standing_box.axes()
  up = floors.unit_up(floor)
  vertical = vec3(up.dot(a), up.dot(b), up.dot(c)).dominant_axis()
  sides = standing_box.size()
  (one, other) = (sides[(vertical + 1) % 3], sides[(vertical + 2) % 3])
  top = extremes.farthest(positions, point => floors.height(floor, point))
  ParcelSize { length: max(one, other), width: min(one, other), height: floors.height(floor, top) }
}

fn renumbered_box(fit: Fit<Cuboid>, indexes: [Int]) -> Fit<Cuboid> {
  shape = cuboid.renumbered(fit.shape, indexes)
  Fit { ..fit, shape, touching: fit.touching.map(i => indexes[i]) }
}
