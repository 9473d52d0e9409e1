// The snap angle, in fitting a box and in comparing the wrappers.

import random
import snug
import vectors { vec3 }
import ./helpers { bad_options, expect_snapped, panics, sides_of, tilt_of, to_three_places }
import ./samples {
  Degrees, GridPoint, Placement, about_x, about_z, brick, carton, direction, on_grid, placed,
  ranges,
}

test "a carton that's nearly upright gets the upright box, whichever axes it's near" {
  (degrees, sides) = each(
    (1.0, "40.517 30.694 20.000"),
    (-1.0, "40.517 30.694 20.000"),
    (89.0, "30.694 40.517 20.000"),
  )

  points = about_z(carton, degrees)
  fit = snug.fit_box(points, p => p, snap_angle: 2.0)
  expect fit.shape == snug.fit_upright_box(points, p => p) and sides_of(fit) == sides
  expect fit.touching == [0, 1, 2, 3, 4, 5, 6, 7]

  fits = snug.compare(points, p => p, snap_angle: 2.0)
  expect fits.tilted_box == fit and fits.upright_box == fit and fits.tightest == :upright_box
}

test "a carton that's turned by more than the snap angle stays tilted" {
  (points, snap_angle) = (about_z(carton, 1.0), each(0.5, 0.0, -0.0))
  fit = snug.fit_box(points, p => p, 0.0, snap_angle)
  expect fit == snug.fit_box(points, p => p) and sides_of(fit) == "40.000 30.000 20.000"

  fits = snug.compare(points, p => p, 0.0, snap_angle)
  expect fits == snug.compare(points, p => p) and fits.tightest == :tilted_box
}

// Its axes are 1.5, 2.121 and 1.5 degrees from x, y and z.
test "all three axes have to be within the snap angle" {
  points = about_x(about_z(carton, 1.5), 1.5)
  kept = snug.fit_box(points, p => p, snap_angle: 2.0)
  expect kept == snug.fit_box(points, p => p) and sides_of(kept) == "40.000 30.000 20.000"

  snapped = snug.fit_box(points, p => p, snap_angle: each(2.2, 45.0))
  expect snapped.shape == snug.fit_upright_box(points, p => p)
  expect sides_of(snapped) == "40.772 31.550 20.806"
}

test "even 45 degrees doesn't snap a box with an axis that's far from all of x, y and z" {
  points = about_x(about_z(carton, 54.0), 45.0)
  fit = snug.fit_box(points, p => p, snap_angle: 45.0)
  expect to_three_places(fit.shape.dimensions()) == "40.000 30.000 20.000"
}

test "noise doesn't tilt a carton that's square to the axes" {
  var rng = random.new(each(0..10))
  points = carton.flat_map(p => List.filled_by(5, _ => p + direction(edit rng) * 0.05))
  upright = snug.fit_upright_box(points, p => p)
  expect snug.fit_box(points, p => p).shape != upright
  expect snug.fit_box(points, p => p, snap_angle: 1.0).shape == upright
}

test "a point that only touched the tilted box doesn't touch the snapped one" {
  points = about_z(carton + [vec3(20.0, 0.0, 10.0)], 1.0)
  expect snug.fit_box(points, p => p).touching.has(8)
  expect not snug.fit_box(points, p => p, snap_angle: 2.0).touching.has(8)
  expect snug.fit_box(points, p => p, 0.4, 2.0).touching.has(8)
}

test "a card and a line keep their labels when they snap to a box with a volume" {
  (width, layout) = each((30.0, snug.Layout.flat), (0.0, snug.Layout.straight))
  points = about_x(about_z(brick(40.0, width, 0.0), 1.0), 1.0)
  fit = snug.fit_box(points, p => p, snap_angle: 2.0)
  expect fit.shape == snug.fit_upright_box(points, p => p) and fit.shape.volume() > 0.1
  expect fit.layout == layout
}

test "a capsule that lost to the tilted box may beat the snapped one" {
  (width, height) = each((0.1, 0.1), (0.1, 0.0), (0.0, 0.0))
  rod = about_x(about_z(brick(100.0, width, height), 10.0), 10.0)
  expect snug.compare(rod, p => p).tightest == :tilted_box
  expect snug.compare(rod, p => p, snap_angle: 20.0).tightest == :capsule
}

test "a snapped box that still has no volume is the tightest" {
  fits = snug.compare(about_z(brick(40.0, each(0.0, 30.0), 0.0), 1.0), p => p, snap_angle: 2.0)
  expect fits.tightest == :upright_box and fits.volume(:upright_box) == 0.0
}

test "a snap swaps the whole box by its tilt, and changes nothing else but the winner" (
  first: GridPoint,
  rest: List<GridPoint>,
  placement: Placement,
  percent: u8,
  degrees: Degrees,
) {
  points = placed(on_grid([first] + rest), placement)
  tolerance = ranges(points).length() * F64(percent) / 100.0
  plain = snug.compare(points, p => p, tolerance)
  tilt = tilt_of(plain.tilted_box.shape)
  for angle in [F64(degrees), tilt - 1e-4, tilt + 1e-4].filter(a => 0.0 <= a <= 45.0) {
    fits = snug.compare(points, p => p, tolerance, angle)
    expect_snapped(fits.tilted_box, plain.tilted_box, plain.upright_box, angle)
    expect fits.tilted_box == snug.fit_box(points, p => p, tolerance, angle)
    expect fits.upright_box == plain.upright_box and fits.capsule == plain.capsule
    if fits.tilted_box == plain.tilted_box { expect fits == plain }
    if fits.tilted_box.shape.dimensions()[2] > fits.tilted_box.rounding {
      expect snug.Wrapper.all.all(wrapper => fits.volume(fits.tightest) <= fits.volume(wrapper))
    }
  }
}

test "a snap angle that's out of range panics, as a negative tolerance does" {
  (tolerance, angle) = each(bad_options)
  expect panics(() => {
    _ = snug.fit_box(carton, p => p, tolerance, angle) catch _ {}
  })

  expect panics(() => {
    _ = snug.compare(carton, p => p, tolerance, angle) catch _ {}
  })
}
