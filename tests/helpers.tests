// Calls and checks that several test files share. Points are in samples.tests, and slow models are
// in model.tests. No other test file is imported.

import sim
import snug { Cuboid, Fit, Floor, Scan, SnapAngle, Thing, Tolerance }
import tasks
import vectors { vec3 }
import ./samples { Point }

pub const level = Floor { spot: vec3(0.0, 0.0, 0.0), up: vec3(0.0, 0.0, 1.0), margin: 0.5 }

// The default gap is wide enough to link any two corners of the sample carton.
pub fn scan_with(
  points: [Point],
  floor: Floor? = level,
  gap: F64 = 60.0,
  fewest: Int = 4,
  tolerance: Tolerance = 0.0,
  snap_angle: SnapAngle = 0.0,
) -> Scan {
  snug.measure_scan(points, p => p, gap, fewest, floor, tolerance, snap_angle)
}

// The scan has to be one thing and nothing else.
pub fn only_thing(scan: Scan) -> Thing {
  expect scan.things.size == 1 and scan.strays.is_empty() and scan.floor_points.is_empty()
  scan.things[0]
}

pub fn box_of(thing: Thing) -> Fit<Cuboid> { thing.standing_box else panic("there's a floor") }

pub fn size_of(thing: Thing) -> [F64; 3] {
  size = thing.parcel_size else panic("there's a floor")
  [size.length, size.width, size.height]
}

pub fn to_three_places(sides: [F64]) -> Text { sides.map(side => side.to_fixed(3)).join(" ") }

pub fn sides_of(fit: Fit<Cuboid>) -> Text { to_three_places(fit.shape.size()) }

// The least snap angle that would snap the box, to about a millionth of a degree.
pub fn tilt_of(box: Cuboid) -> F64 {
  cosine = box.axes().map(axis => axis.max_abs_component()).min() else panic("it has axes")
  min(cosine, 1.0).acos().to_degrees()
}

pub fn expect_snapped(fit: Fit<Cuboid>, plain: Fit<Cuboid>, upright: Fit<Cuboid>, angle: F64) {
  expect fit == plain or fit == upright
  if tilt_of(plain.shape) < angle - 1e-5 { expect fit == upright }
  if tilt_of(plain.shape) > angle + 1e-5 or angle == 0.0 { expect fit == plain }
}

// Each has a tolerance and a snap angle, and one of them is a caller's bug.
pub const bad_options = [(-1.0, 0.0), (0.0, -1.0), (0.0, 45.5), (0.0, F64.nan())]

pub fn panics(call: concurrent fn()) -> Bool {
  sim.allow_panics(1)
  _ = tasks.isolated(() => call()) catch stop { return stop.reason == :panic }
  false
}
