// Standing boxes and parcel sizes.

import random
import snug { Floor }
import vectors { vec3 }
import ./helpers { box_of, level, only_thing, scan_with, size_of, to_three_places }
import ./model { firsts_within, least_area }
import ./samples {
  GridPoint, Placement, Point, brick, carton, cycled, lids, on_grid, placed, polygon, ranges,
  rounding_of, tilted,
}

fn is_near(found: [F64; 3], wanted: [F64; 3]) -> Bool {
  [0, 1, 2].all(i => (found[i] - wanted[i]).abs() < 1e-12)
}

test "a lid that's seen from above gets its height from the floor" {
  [first, second] = snug.measure_scan(lids, p => p, 6.0, 4, level).things else panic("not two")
  expect size_of(first) == [2.0, 1.0, 2.0] and box_of(first) == first.comparison.upright_box
  expect is_near(size_of(second), [5.0, 2.5, 3.0])
  for box in [box_of(first), box_of(second)] {
    expect box.layout == :flat and box.shape.size()[2] == 0.0
  }
}

test "an overhang stands up, though its tightest box leans" {
  overhang = [(0.0, 1.0), (40.0, 1.0), (50.0, 16.0)].flat_map(((x, z)) => [
    vec3(x, 0.0, z),
    vec3(x, 30.0, z),
  ])
  thing = only_thing(scan_with(overhang, gap: 45.0))
  expect box_of(thing).layout == :solid and box_of(thing).shape.size() == [50.0, 30.0, 15.0]
  expect size_of(thing) == [50.0, 30.0, 16.0]
  expect thing.comparison.tightest == :tilted_box
  expect (thing.comparison.volume(:tilted_box) - 18_000.0).abs() < 1e-9
}

test "a post and a lone point stand in their upright boxes" {
  points = [vec3(3.0, 4.0, 5.0), vec3(100.0, 0.0, 1.0), vec3(100.0, 0.0, 9.0)]
  [post, lone] = scan_with(points, gap: 10.0, fewest: 1).things else panic("not two")
  expect post.indexes == [1, 2] and box_of(post).layout == :straight
  expect lone.indexes == [0] and box_of(lone).layout == :single_point
  expect size_of(post) == [0.0, 0.0, 9.0] and size_of(lone) == [0.0, 0.0, 5.0]
  for thing in [post, lone] { expect box_of(thing) == thing.comparison.upright_box }
}

test "under a ceiling, heights are measured downward" {
  ceiling = Floor { ..level, spot: vec3(0.0, 0.0, 30.0), up: vec3(0.0, 0.0, -1.0) }
  scan = scan_with(carton + [vec3(0.0, 0.0, 29.5), vec3(0.0, 0.0, 35.0)], ceiling)
  expect scan.things.size == 1 and scan.floor_points == [8, 9]
  expect to_three_places(size_of(scan.things[0])) == "40.000 30.000 29.000"
}

test "a carton stands on a ramp" {
  ramp = Floor { ..level, up: vec3(0.0, 3.0, 4.0) }
  end = [vec3(0.0, 3.0, 4.0), vec3(0.0, 7.0, 1.0), vec3(0.0, 6.0, 8.0), vec3(0.0, 10.0, 5.0)]
  points = end + end.map(p => p + vec3(7.0, 0.0, 0.0)) + [vec3(0.0, -8.0, 5.0)]
  scan = snug.measure_scan(points, p => p, 8.0, 4, ramp)
  expect scan.things.size == 1 and scan.floor_points == [8]
  thing = scan.things[0]
  expect box_of(thing).touching == [0, 1, 2, 3, 4, 5, 6, 7]
  expect is_near(box_of(thing).shape.dimensions(), [7.0, 5.0, 5.0])
  expect is_near(size_of(thing), [7.0, 5.0, 10.0])
}

test "on a slope, the standing box may be larger than the upright one" {
  ramp = Floor { spot: vec3(0.0, 0.0, -5.0), up: vec3(0.0, 3.0, 4.0), margin: 0.0 }
  thing = only_thing(scan_with(brick(1.0, 5.0, 5.0), ramp, gap: 1e101, fewest: 1))
  expect is_near(box_of(thing).shape.size(), [1.0, 7.0, 7.0])
  expect thing.comparison.tightest == :upright_box
}

// A right triangle's box takes the same room along its longest side as along the other two.
test "with up along any axis, a turn that saves no room isn't taken" {
  (a, b, sign) = (each(1.0, 3.0, 1e5), each(0.1, 4.0), each(1.0, -1.0))
  corners = [vec3(0.0, 0.0, sign), vec3(a, 0.0, sign), vec3(0.0, b, sign * each(1.0, 9.0))]
  steps = each(0..3)
  (points, up) = (corners.map(p => cycled(p, steps)), cycled(vec3(0.0, 0.0, 3.0 * sign), steps))
  thing = only_thing(scan_with(points, Floor { ..level, up }, gap: 1e101, fewest: 1))
  expect box_of(thing) == thing.comparison.upright_box
  expect size_of(thing)[..2] == [max(a, b), min(a, b)]
}

// The points' shadows on the floor, turned so as to lie in the plane z = 0.
fn shadows(points: [Point], up: Point) -> List<Point> {
  side = up.unit_perpendicular() else panic("up is a unit vector")
  points.map(p => vec3(side.dot(p - points[0]), up.cross(side).dot(p - points[0]), 0.0))
}

fn expect_standing(points: [Point], toward: Point, tolerance: snug.Tolerance = 0.0) {
  (rounding, diagonal) = (rounding_of(points), ranges(points).length())
  up = toward.normalize() else panic("up isn't zero")
  floor = Floor { spot: points[0] - up * (diagonal + 9.0 * rounding), up: toward, margin: 0.0 }
  thing = only_thing(scan_with(points, floor, gap: 1e101, fewest: 1, tolerance: tolerance))
  (fit, [length, width, height]) = (box_of(thing), size_of(thing))
  box = fit.shape

  vertical = box.axes().find_where(axis => axis.cross(up).length() < 1e-15) else panic("it leans")
  expect [width, length] == [1, 2].map(i => box.size()[(vertical + i) % 3]).sorted()
  expect length * width <= least_area(shadows(points, up)) * (1.0 + 1e-12) + rounding * diagonal
  expect points.map(p => up.dot(p - floor.spot)).max() is some(top)
    and (height - top).abs() <= rounding

  margin = max(max(tolerance, rounding), box.dimensions()[2] * 1e-6)
  expect points.all(point => box.contains(point))
  expect fit.touching == firsts_within(points, margin, point => box.clearance(point))
  expect box.faces()
    .all(face => face.normal.dot(points[face.point] - face.center).abs() <= rounding)
  expect fit.layout == thing.comparison.tilted_box.layout
  expect fit.rounding == thing.comparison.tilted_box.rounding
}

test "a standing box is along up, rests on its points, and has the smallest footprint" (
  first: GridPoint,
  rest: List<GridPoint>,
  placement: Placement,
  toward: GridPoint,
  percent: u8,
) {
  points = placed(on_grid([first, first] + rest), placement)
  tolerance = ranges(points).length() * F64(percent) / 100.0
  for up in [on_grid([toward])[0], vec3(0.0, -1.0, 0.0)] {
    if up != Point.zero() { expect_standing(points, up, tolerance) }
  }
}

// On a slope, the points of each column cast shadows that differ only by rounding.
test "so does one around columns on a slope, even if they're in a row or there's just one" {
  (seed, count, squeeze) = (each(0..12), each(1, 2, 3, 7, 16), each(0.0, 1e-9, 0.6))
  var rng = random.new(seed)
  feet = polygon(count).map(p => vec3(p.x + 0.05 * rng.float(), p.y * squeeze, 0.0))
  columns = feet.flat_map(foot => List.filled_by(6, z => foot + vec3(0.0, 0.0, F64(z))))
  expect_standing(tilted(columns, seed), tilted([vec3(0.0, 0.0, 1.0)], seed)[0])
}

test "no corner is lost where a wall is out of true by the smallest float" {
  least = F64.from_bits(1)
  corners = [(0.0, 0.01), (least, 0.0), (least, 0.02), (0.2, 0.21), (0.3, 0.33), (0.01, 0.04)]
  is_swapped = each(false, true)
  points = corners.map(((x, y)) => if is_swapped { vec3(y, x, 0.0) } else { vec3(x, y, 0.0) })
  expect_standing(points, vec3(0.0, 0.0, each(1.0, -1.0)))
}
