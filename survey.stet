// Works out the boxes and the capsule for one set of points, for every call that searches.
//
// The code and README.md name four boxes:
// - The upright box has its edges along x, y and z.
// - The fitted box is the smallest that the search finds, which may be the upright box. It's never
//   snapped.
// - The tilted box is the one that a caller gets: the fitted box, or the upright box if that snaps.
// - The standing box has one axis along a floor's up.

part of snug

// The search places a surface to about this share of the shape's thickness. So a point that's this
// near is one that holds the surface up, as much as the one that it was measured by.
const search_precision = 1e-6

// What every fit starts from. A capsule needs the fitted box too, for its axes and the layout.
type Survey {
  positions: List<Vec3<F64>>,
  // The index of the first point at each position.
  first_indexes: List<Int>,
  cloud: Cloud,
  upright_box: Cuboid,
  // The layout and the capsule go by this box, so that a snap angle changes neither.
  fitted_box: Cuboid,
  // The caller's tolerance, or the rounding if that's more.
  tolerance: F64,
} where not positions.is_empty()
  claim is_measurable(@positions) and is_in_range(@cloud.origin)
  claim @upright_box.is_collider_for(@positions) and @fitted_box.is_collider_for(@positions)
  claim wraps(@upright_box, @positions) and wraps(@fitted_box, @positions)
  claim is_rounding_of(@cloud.rounding, @positions)
  claim distinct.are_firsts(@first_indexes, @positions)

fn Survey.new(take positions: List<Vec3<F64>>, tolerance: Tolerance) -> Survey fails Problem {
  check(positions)
  Distinct { positions: each_once, first_indexes } = Distinct(positions)
  spec kept = each_once
  cloud = Cloud(each_once)
  proof rounding_ignores_repeats(cloud.rounding, kept, positions)
  upright = cuboid.around(positions, cloud.origin, frame.upright)
  turned = cuboid.around(positions, cloud.origin, boxes.best_frame(cloud))
  Survey {
    upright_box: upright,
    fitted_box: if is_worth_tilting(turned, upright, cloud.rounding) { turned } else { upright },
    tolerance: max(tolerance, cloud.rounding),
    positions,
    first_indexes,
    cloud,
  }
}

fn Survey.tilted_box(self, snap_angle: SnapAngle) -> Cuboid { @snapped(@fitted_box, snap_angle) }

fn Survey.standing_box(self, floor: Plane, snap_angle: SnapAngle) -> Cuboid {
  claim wraps(result, @positions)

  box = cuboid.around(@positions, @cloud.origin, footprint.best_frame(@cloud, floor))
  if floor.is_level() { @snapped(box, snap_angle) } else { box }
}

fn Survey.snapped(self, box: Cuboid, snap_angle: SnapAngle) -> Cuboid {
  if snap_angle > 0.0 and frame.is_near_upright(box.axes(), snap_angle) { return @upright_box }
  box
}

fn Survey.comparison(self, snap_angle: SnapAngle) -> Comparison {
  box = @tilted_box(snap_angle)
  capsule_fit = @capsule_fit()
  Comparison {
    upright_box: @box_fit(@upright_box),
    tilted_box: @box_fit(box),
    tightest: @tightest(box, capsule_fit.shape),
    capsule: capsule_fit,
  }
}

// The wrappers hold the same points, so the one that wastes least is the one of least volume. A box
// that's flat or straight has none but for rounding, which a capsule mustn't win by.
fn Survey.tightest(self, box: Cuboid, rival: Capsule) -> Wrapper {
  is_solid = layout_of(box, @cloud.rounding) is :solid
  if is_solid and rival.volume() < box.volume() { return :capsule }
  if box == @upright_box { :upright_box } else { :tilted_box }
}

fn Survey.box_fit(self, box: Cuboid) -> Fit<Cuboid> {
  claim counts_long_sides(result.layout, @fitted_box, @tolerance)
  claim are_below(result.touching, @positions.size)

  @fit(box, box.dimensions()[2], point => box.clearance(point))
}

fn Survey.capsule_fit(self) -> Fit<Capsule> {
  claim every point in @positions { result.shape.contains(point) }
  claim lists_within(
    result.touching,
    @positions,
    max(@tolerance, 2.0 * result.shape.radius * 1e-6),
    point => result.shape.clearance(point),
  )

  (start, end) = capsules.best_ends(@cloud, @fitted_box)
  shape = capsule.around(@positions, start, end)
  @fit(shape, 2.0 * shape.radius, point => shape.clearance(point))
}

fn Survey.fit<Shape>(
  self,
  take shape: Shape,
  thickness: F64,
  clearance: fn(Vec3<F64>) -> F64,
) -> Fit<Shape> {
  claim lists_within(result.touching, @positions, max(@tolerance, thickness * 1e-6), clearance)

  margin = max(@tolerance, thickness * search_precision)
  var touching = @first_indexes.filter(index => clearance(@positions[index]) <= margin)
  touching.sort_by_int(index => index)
  Fit { shape, layout: layout_of(@fitted_box, @tolerance), touching, rounding: @cloud.rounding }
}

// A tilt that only gains in the last few digits would trade exact axes for noise.
fn is_worth_tilting(turned: Cuboid, upright: Cuboid, rounding: F64) -> Bool {
  claim if result { is_no_larger(turned, upright, rounding) }

  (before, after) = (cuboid.room(upright.size(), rounding), cuboid.room(turned.size(), rounding))
  if after < before and before - after > before * 1e-12 { return true }

  // Room counts a side of no length as long as the rounding. So a line that's barely longer than
  // that gains no room by tilting, but its upright box would label it flat or solid.
  long_sides(turned, rounding) < long_sides(upright, rounding) and turned.volume() < before
}

fn layout_of(box: Cuboid, tolerance: F64) -> Layout {
  claim (result is :solid) == has_volume(box, tolerance)

  match long_sides(box, tolerance) {
    0 => :single_point
    1 => :straight
    2 => :flat
    else => :solid
  }
}

fn long_sides(box: Cuboid, tolerance: F64) -> Int {
  [a, b, c] = box.size()
  Int(a > tolerance) + Int(b > tolerance) + Int(c > tolerance)
}
