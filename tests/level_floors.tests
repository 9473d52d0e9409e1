// An up that misses x, y or z only by rounding.

import snug { Floor }
import vectors { vec3 }
import ./helpers { box_of, level, only_thing, scan_with, size_of, to_three_places }
import ./samples { GridPoint, Point, about_z, carton, cycled, on_grid }

test "a floor that's level but for rounding gives the level floor's answer" {
  up = each(vec3(0.0, 6e-17, 1.0), vec3(-2e-13, 1e-13, 1000.0))
  (degrees, snap_angle, size) =
    each((1.0, 2.0, "40.517 30.694 21.000"), (0.0, 0.0, "40.000 30.000 21.000"))
  points = about_z(carton, degrees)
  scan = scan_with(points, Floor { ..level, up }, snap_angle: snap_angle)
  thing = only_thing(scan)
  expect to_three_places(size_of(thing)) == size
  expect box_of(thing) == thing.comparison.upright_box
  expect scan == scan_with(points, level, snap_angle: snap_angle)
}

test "a slight slope is still a slope" {
  slope = Floor { ..level, up: vec3(0.0, 1e-9, 1.0) }
  thing = only_thing(scan_with(about_z(carton, 1.0), slope, snap_angle: 2.0))
  expect box_of(thing) != thing.comparison.upright_box
  expect to_three_places(size_of(thing)) == "40.000 30.000 21.000"
}

// One of up's small numbers, in tenths of the limit.
type Lean = Int where -10 <= it <= 10

// An up along any axis, pointing either way. Its length is a power of two.
data Up { axis: Int where 0 <= it <= 2, is_forward: Bool, length: Int where -900 <= it <= 900 }

fn Up.leaning(self, one: F64, other: F64) -> Point {
  cycled(vec3(if @is_forward { 1.0 } else { -1.0 }, one, other) * (1.0).ldexp(@length), @axis)
}

// Many of the points are exactly at the margin, where the least lean would lift them off the floor.
test "any up within the limit of an axis gives that axis's whole answer" (
  first: GridPoint,
  rest: List<GridPoint>,
  up: Up,
  one: Lean,
  other: Lean,
) {
  points = on_grid([first] + rest)
  exact = Floor { spot: Point.zero(), up: up.leaning(0.0, 0.0), margin: 1.0 }
  near = Floor { ..exact, up: up.leaning(F64(one) / 10.0 * 1e-14, F64(other) / 10.0 * 1e-14) }
  expect snug.measure_scan(points, p => p, 4.0, 1, near, 0.0, 20.0)
    == snug.measure_scan(points, p => p, 4.0, 1, exact, 0.0, 20.0)
}

test "any up past the limit is a slope, and is used as it's given" (up: Up, small: Lean) {
  (past, within) = (each(1.01e-14, -1.01e-14, 1e-9, 1.0), F64(small) * 1e-15)
  toward = each(up.leaning(past, within), up.leaning(within, past))
  unit = (toward * (1.0).ldexp(-up.length)).normalize() else panic("up isn't zero")
  points = carton.map(p => p + up.leaning(0.0, 0.0) * (100.0).ldexp(-up.length))
  thing = only_thing(scan_with(points, Floor { ..level, up: toward }, snap_angle: 45.0))
  expect box_of(thing).shape.axes().any(axis => axis.cross(unit).length() < 1e-15)
}
