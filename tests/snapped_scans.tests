// The snap angle, in measuring a scan.

import snug { Floor }
import vectors { vec3 }
import ./helpers {
  bad_options, box_of, expect_snapped, level, only_thing, panics, scan_with, sides_of, size_of,
  to_three_places,
}
import ./samples { Degrees, GridPoint, about_x, about_z, carton, cycled, on_grid }

test "each thing in a scan is judged by itself" {
  points = about_z(carton, 1.0) + about_z(carton, 10.0).map(p => p + vec3(200.0, 0.0, 0.0))
  [first, second] = scan_with(points, gap: 45.0, snap_angle: 2.0).things else panic("not two")
  upright = first.comparison.upright_box
  expect first.comparison.tilted_box == upright and box_of(first) == upright
  expect to_three_places(size_of(first)) == "40.517 30.694 21.000"

  expect second == snug.measure_scan(points, p => p, 45.0, 4, level).things[1]
  expect to_three_places(size_of(second)) == "40.000 30.000 21.000"

  expect scan_with(points, floor: none, gap: 45.0, snap_angle: 2.0).things
      .map(thing => thing.comparison)
    == [first.comparison, second.comparison]
}

test "on a slope, the fitted box snaps and the standing box doesn't" {
  ramp = Floor { ..level, up: about_x([level.up], 1.0)[0] }
  thing = only_thing(scan_with(about_x(carton, 1.0), ramp, gap: 45.0, snap_angle: 2.0))
  expect thing.comparison.tilted_box == thing.comparison.upright_box
  expect sides_of(thing.comparison.tilted_box) == "40.000 30.344 20.521"
  expect (box_of(thing).shape.axes()[2] - ramp.up).length() < 1e-15
  expect sides_of(box_of(thing)) == "40.000 30.000 20.000"
  expect to_three_places(size_of(thing)) == "40.000 30.000 21.000"
}

test "a standing box snaps with up along any axis, pointing either way" {
  (sign, steps) = (each(1.0, -1.0), each(0..3))
  points = about_z(carton, 1.0).map(p => cycled(p * sign, steps))
  up = cycled(level.up * (3.0 * sign), steps)
  thing = only_thing(scan_with(points, Floor { ..level, up }, gap: 45.0, snap_angle: 2.0))
  expect box_of(thing) == thing.comparison.upright_box
  expect to_three_places(size_of(thing)) == "40.517 30.694 21.000"
}

test "a standing box snaps by its own axes, though the fitted box leans too far" {
  points = about_z(about_x(carton, 10.0), 1.0)
  thing = only_thing(scan_with(points, gap: 45.0, snap_angle: 2.0))
  plain = only_thing(scan_with(points, gap: 45.0))
  expect thing.comparison == plain.comparison and thing.comparison.tightest == :tilted_box
  expect box_of(thing) == thing.comparison.upright_box and box_of(thing) != box_of(plain)
}

test "a snap angle regroups nothing, and leaves each box upright or just as it was" (
  first: GridPoint,
  rest: List<GridPoint>,
  turn: Degrees,
  degrees: Degrees,
  is_level: Bool,
) {
  (points, angle) = (about_z(on_grid([first] + rest), F64(turn)), F64(degrees))
  up = vec3(0.0, if is_level { 0.0 } else { 1e-9 }, 1.0)
  floor = Floor { spot: vec3(0.0, 0.0, -4.0), up, margin: 0.5 }
  plain = snug.measure_scan(points, p => p, 4.5, 2, floor)
  scan = snug.measure_scan(points, p => p, 4.5, 2, floor, snap_angle: angle)
  expect scan.strays == plain.strays and scan.floor_points == plain.floor_points
  expect scan.things.map(thing => thing.indexes) == plain.things.map(thing => thing.indexes)

  for i, thing in scan.things {
    was = plain.things[i]
    (fits, upright) = (thing.comparison, was.comparison.upright_box)
    expect fits.upright_box == upright and fits.capsule == was.comparison.capsule
    expect_snapped(fits.tilted_box, was.comparison.tilted_box, upright, angle)
    expect_snapped(box_of(thing), box_of(was), upright, if is_level { angle } else { 0.0 })

    [x, y, _] = upright.shape.size()
    snapped_size = [max(x, y), min(x, y), size_of(was)[2]]
    expect size_of(thing) == if box_of(thing) == box_of(was) { size_of(was) } else { snapped_size }
  }
}

test "a scan's snap angle that's out of range panics, even if there's nothing to snap" {
  (tolerance, angle) = each(bad_options)
  expect panics(() => {
    _ = snug.measure_scan(carton, p => p, 1.0, 4, level, tolerance, angle) catch _ {}
  })
}
