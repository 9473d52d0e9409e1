// The snap angle, in fitting a box and in comparing the wrappers.

import sim
import snug { Cuboid, Fit }
import tasks
import vectors { vec3 }
import ./samples { Point, brick }

pub const carton = brick(40.0, 30.0, 20.0).map(p => p + vec3(0.0, 0.0, 1.0))

pub fn about_z(points: [Point], degrees: F64) -> List<Point> {
  (cos, sin) = (degrees.to_radians().cos(), degrees.to_radians().sin())
  points.map(p => vec3(p.x * cos - p.y * sin, p.x * sin + p.y * cos, p.z))
}

pub fn about_x(points: [Point], degrees: F64) -> List<Point> {
  about_z(points.map(p => vec3(p.y, p.z, p.x)), degrees).map(p => vec3(p.z, p.x, p.y))
}

pub fn to_three_places(sides: [F64]) -> Text { sides.map(side => side.to_fixed(3)).join(" ") }

pub fn sides_of(fit: Fit<Cuboid>) -> Text { to_three_places(fit.shape.size()) }

test "a carton that's nearly upright gets the upright box, whichever axes it's near" {
  (degrees, sides) = each(
    (1.0, "40.517 30.694 20.000"),
    (-1.0, "40.517 30.694 20.000"),
    (89.0, "30.694 40.517 20.000"),
  )

  points = about_z(carton, degrees)
  fit = snug.fit_box(points, p => p, snap_angle: 2.0)
  expect fit.shape == snug.fit_upright_box(points, p => p) and sides_of(fit) == sides
  expect fit.touching == [0, 1, 2, 3, 4, 5, 6, 7]
}

test "a carton that's turned by more than the snap angle stays tilted" {
  points = about_z(carton, 1.0)
  fit = snug.fit_box(points, p => p, snap_angle: each(0.5, 0.0, -0.0))
  expect fit == snug.fit_box(points, p => p) and sides_of(fit) == "40.000 30.000 20.000"
}

// Its axes are 1.5, 2.121 and 1.5 degrees from x, y and z.
test "all three axes have to be within the snap angle" {
  points = about_x(about_z(carton, 1.5), 1.5)
  kept = snug.fit_box(points, p => p, snap_angle: 2.0)
  expect kept == snug.fit_box(points, p => p) and sides_of(kept) == "40.000 30.000 20.000"

  snapped = snug.fit_box(points, p => p, snap_angle: each(2.2, 45.0))
  expect snapped.shape == snug.fit_upright_box(points, p => p)
  expect sides_of(snapped) == "40.772 31.550 20.806"
}

test "even 45 degrees doesn't snap a box with an axis that's far from all of x, y and z" {
  points = about_x(about_z(carton, 54.0), 45.0)
  fit = snug.fit_box(points, p => p, snap_angle: 45.0)
  expect to_three_places(fit.shape.dimensions()) == "40.000 30.000 20.000"
}

test "a point that only touched the tilted box doesn't touch the snapped one" {
  points = about_z(carton + [vec3(20.0, 0.0, 10.0)], 1.0)
  expect snug.fit_box(points, p => p).touching.has(8)
  expect not snug.fit_box(points, p => p, snap_angle: 2.0).touching.has(8)
  expect snug.fit_box(points, p => p, 0.4, 2.0).touching.has(8)
}

test "a card and a line keep their labels when they snap to a box with a volume" {
  (width, layout) = each((30.0, snug.Layout.flat), (0.0, snug.Layout.straight))
  points = about_x(about_z(brick(40.0, width, 0.0), 1.0), 1.0)
  fit = snug.fit_box(points, p => p, snap_angle: 2.0)
  expect fit.shape == snug.fit_upright_box(points, p => p) and fit.shape.volume() > 0.1
  expect fit.layout == layout
}

// Each has a tolerance and a snap angle, and one of them is a caller's bug.
pub const bad_options = [(-1.0, 0.0), (0.0, -1.0), (0.0, 45.5), (0.0, F64.nan())]

test "a snap angle that's out of range panics, as a negative tolerance does" {
  sim.allow_panics(1)
  (tolerance, angle) = each(bad_options)
  expect tasks.isolated(
    () => snug.fit_box(carton, p => p, tolerance, angle)
  ) fails tasks.StopReport { reason: :panic, .. }
}
