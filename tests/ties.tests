// Standing boxes whose footprints tie for the smallest area, as a triangle's often do.

import snug { Floor }
import vectors { vec3 }
import ./helpers { box_of, level, only_thing, scan_with, sides_of, size_of, to_three_places }
import ./samples { Point, Step, about_x, about_z, polygon, rounding_of, tilted }

fn prism(corners: [(F64, F64)]) -> List<Point> {
  corners.flat_map(((x, y)) => [vec3(x, y, 1.0), vec3(x, y, 21.0)])
}

const wedge = prism([(0.0, 0.0), (40.0, 0.0), (0.0, 30.0)])

test "a wedge has one size, however it's turned and wherever it is on the belt" {
  shift = vec3(each(0.0, 50.0, 1000.0), 0.0, 0.0)
  for degrees in 0..360 {
    thing = only_thing(scan_with(about_z(wedge, F64(degrees)).map(p => p + shift)))
    expect to_three_places(size_of(thing)) == "40.000 30.000 21.000"
    if degrees == 0 { expect box_of(thing) == thing.comparison.upright_box }
  }
}

test "a tie is settled before the snap" {
  (degrees, size) = each((1.0, "40.517 29.995 21.000"), (-1.0, "39.994 30.694 21.000"))
  thing = only_thing(scan_with(about_z(wedge, degrees), snap_angle: 2.0))
  expect to_three_places(size_of(thing)) == size and box_of(thing) == thing.comparison.upright_box
}

test "a regular hexagon has one size, whichever of its three footprints it gets" {
  hexagon = prism(polygon(6).map(corner => (20.0 * corner.x, 20.0 * corner.y)))
  shift = vec3(each(0.0, 1000.0), 0.0, 0.0)
  for degrees in 0..360 {
    thing = only_thing(scan_with(about_z(hexagon, F64(degrees)).map(p => p + shift)))
    expect to_three_places(size_of(thing)) == "40.000 34.641 21.000"
    if degrees == 0 { expect box_of(thing) == thing.comparison.upright_box }
  }
}

test "a shorter footprint wins a tie against the upright box, but only for the standing box" {
  points = prism([(0.0, 0.0), (50.0, 0.0), (32.0, 24.0)])
  thing = only_thing(scan_with(points, snap_angle: each(0.0, 2.0)))
  expect to_three_places(size_of(thing)) == "40.000 30.000 21.000"
  expect box_of(thing).shape.axes() != thing.comparison.upright_box.shape.axes()
  expect sides_of(thing.comparison.upright_box) == "50.000 24.000 20.000"
  expect sides_of(thing.comparison.tilted_box) == "50.000 24.000 20.000"
}

test "the shortest of three footprints wins, on a level floor or a slope" {
  degrees = each(0.0, 20.0)
  points = about_x(prism([(0.0, 0.0), (14.0, 0.0), (5.0, 12.0)]), degrees)
  floor = Floor { ..level, up: about_x([level.up * 2.0], degrees)[0] }
  thing = only_thing(scan_with(points, floor))
  expect to_three_places(size_of(thing)) == "13.000 12.923 21.000"
}

test "a footprint that's really smaller wins, though it's longer" {
  thing = only_thing(scan_with(prism([(0.0, 0.0), (40.0, 0.0), (-1.0, 30.0)])))
  expect to_three_places(size_of(thing)) == "50.804 23.620 21.000"
}

test "it wins however little it saves, once that's more than rounding" {
  (overhang, shift) = each((1e-3, 1e8), (1e-6, 1e5), (1e-9, 0.0))
  points = about_z(prism([(0.0, 0.0), (40.0, 0.0), (-overhang, 30.0)]), each(0.0, 1.0, 30.0, 143.0))
  thing = only_thing(scan_with(points.map(p => p + vec3(shift, 0.0, 0.0))))
  expect (size_of(thing)[0] - 50.0).abs() < 1e-3
}

data Corner { x: Step, y: Step }

// A footprint in whole numbers, so that ties are exact. Its real sides are these, divided by the
// square root of `scale`.
data Exact { length: Int, width: Int, scale: Int }

fn extent(corners: [Corner], x: Int, y: Int) -> Int {
  levels = corners.map(corner => corner.x * x + corner.y * y).sorted()
  levels[levels.size - 1] - levels[0]
}

fn footprint_along(corners: [Corner], x: Int, y: Int) -> Exact {
  (one, other) = (extent(corners, x, y), extent(corners, -y, x))
  Exact { length: max(one, other), width: min(one, other), scale: x * x + y * y }
}

fn Exact.beats(self, other: Exact) -> Bool {
  (@length * @width * other.scale, @length * @length * other.scale)
    < (other.length * other.width * @scale, other.length * other.length * @scale)
}

// The shortest of the smallest footprints, by trying a side along every pair of corners.
fn best_footprint(corners: [Corner]) -> Exact {
  var best = footprint_along(corners, 1, 0)
  for a in corners {
    for b in corners.filter(corner => corner != a) {
      rival = footprint_along(corners, b.x - a.x, b.y - a.y)
      if rival.beats(best) { best = rival }
    }
  }

  best
}

type Acute = Int where 1 <= it <= 89

// A parcel is turned about up, moved and scaled, and then it's tilted together with its floor. The
// distance and the scale are powers of ten.
data Stance {
  quarter_turns: Int where 0 <= it <= 3,
  degrees: Acute?,
  distance: Int where 0 <= it <= 8,
  scale: Int where -80 <= it <= 80,
  slope: u8?,
}

fn expect_best_footprint(corners: [Corner], stance: Stance) {
  (far, unit) = ((10.0).pow(F64(stance.distance)), (10.0).pow(F64(stance.scale)))
  standing = prism(corners.map(corner => (F64(corner.x), F64(corner.y))))
  var points = standing.map(p => p + vec3(0.3, -0.7, 0.0) * far), up = level.up * 2.0
  points =
    about_z(points, F64(90 * stance.quarter_turns + (stance.degrees else 0))).map(p => p * unit)
  if stance.slope is some(seed) { (points, up) = (tilted(points, seed), tilted([up], seed)[0]) }

  floor = Floor { ..level, up, margin: 0.0 }
  thing = only_thing(scan_with(points, floor, gap: 1e101, fewest: 1))
  ([length, width, _], best) = (size_of(thing), best_footprint(corners))
  for (found, wanted) in [(length, best.length), (width, best.width)] {
    expect (found - F64(wanted) / F64(best.scale).sqrt() * unit).abs() <= 10.0 * rounding_of(points)
  }

  if stance.degrees is none and stance.slope is none {
    is_upright = box_of(thing) == thing.comparison.upright_box
    expect is_upright == not best.beats(footprint_along(corners, 1, 0))
  }
}

test "a parcel gets the shortest of its smallest footprints, and is upright if that's as good" (
  triangle: [Corner; 3],
  others: List<Corner>,
  stance: Stance,
) {
  for count in [0, 2, others.size] {
    corners = triangle.list() + others.first_items(count)
    expect_best_footprint(corners, stance)
    expect_best_footprint(corners, Stance { ..stance, degrees: none, slope: none })
  }
}
