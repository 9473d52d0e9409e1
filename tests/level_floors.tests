// An up that misses x, y or z only by rounding.

import snug { Floor, Scan }
import vectors { vec3 }
import ./floors { level }
import ./samples { Point }
import ./snapping { about_z, carton, to_three_places }
import ./standing { box_of, size_of }

fn scan_with(up: Point, points: [Point], snap_angle: snug.SnapAngle) -> Scan {
  snug.measure_scan(points, p => p, 60.0, 4, Floor { ..level, up }, 0.0, snap_angle)
}

test "a floor that's level but for rounding gives the level floor's answer" {
  up = each(vec3(0.0, 6e-17, 1.0), vec3(-2e-13, 1e-13, 1000.0))
  (degrees, snap_angle, size) =
    each((1.0, 2.0, "40.517 30.694 21.000"), (0.0, 0.0, "40.000 30.000 21.000"))
  points = about_z(carton, degrees)
  scan = scan_with(up, points, snap_angle)
  [thing] = scan.things else panic("not one")
  expect to_three_places(size_of(thing)) == size
  expect box_of(thing) == thing.comparison.upright_box
  expect scan == scan_with(vec3(0.0, 0.0, 1.0), points, snap_angle)
}

test "a slight slope is still a slope" {
  [thing] = scan_with(vec3(0.0, 1e-9, 1.0), about_z(carton, 1.0), 2.0).things else panic("not one")
  expect box_of(thing) != thing.comparison.upright_box
  expect to_three_places(size_of(thing)) == "40.000 30.000 21.000"
}
