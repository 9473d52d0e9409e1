// Standing boxes whose footprints tie for the smallest area, as a triangle's often do.

import snug { Floor, Thing }
import vectors { vec3 }
import ./floors { level }
import ./samples { Point }
import ./snapping { about_x, about_z, sides_of, to_three_places }
import ./standing { box_of, size_of }

fn prism(corners: [(F64, F64)]) -> List<Point> {
  corners.flat_map(((x, y)) => [vec3(x, y, 1.0), vec3(x, y, 21.0)])
}

const wedge = prism([(0.0, 0.0), (40.0, 0.0), (0.0, 30.0)])

fn parcel(points: [Point], floor: Floor = level, snap_angle: snug.SnapAngle = 0.0) -> Thing {
  scan = snug.measure_scan(points, p => p, 60.0, 4, floor, 0.0, snap_angle)
  expect scan.things.size == 1
  scan.things[0]
}

test "a wedge has one size, however it's turned and wherever it is on the belt" {
  shift = vec3(each(0.0, 50.0, 1000.0), 0.0, 0.0)
  for degrees in 0..360 {
    thing = parcel(about_z(wedge, F64(degrees)).map(p => p + shift))
    expect to_three_places(size_of(thing)) == "40.000 30.000 21.000"
    if degrees == 0 { expect box_of(thing) == thing.comparison.upright_box }
  }
}

test "a shorter footprint wins a tie against the upright box, but only for the standing box" {
  thing = parcel(prism([(0.0, 0.0), (50.0, 0.0), (32.0, 24.0)]), snap_angle: each(0.0, 2.0))
  expect to_three_places(size_of(thing)) == "40.000 30.000 21.000"
  expect box_of(thing).shape.axes() != thing.comparison.upright_box.shape.axes()
  expect sides_of(thing.comparison.upright_box) == "50.000 24.000 20.000"
  expect sides_of(thing.comparison.tilted_box) == "50.000 24.000 20.000"
}

test "the shortest of three footprints wins, on a level floor or a slope" {
  degrees = each(0.0, 20.0)
  points = about_x(prism([(0.0, 0.0), (14.0, 0.0), (5.0, 12.0)]), degrees)
  thing = parcel(points, Floor { ..level, up: about_x([level.up], degrees)[0] })
  expect to_three_places(size_of(thing)) == "13.000 12.923 21.000"
}

test "a footprint that's really smaller wins, though it's longer" {
  thing = parcel(prism([(0.0, 0.0), (40.0, 0.0), (-1.0, 30.0)]))
  expect to_three_places(size_of(thing)) == "50.804 23.620 21.000"
}
