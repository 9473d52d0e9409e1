import snug { Layout }
import vectors { vec3 }
import ./samples { GridPoint, Placement, brick, on_grid, placed, rounding_of }

test "the rounding is 8 epsilons of the largest coordinate, and 32 of the diagonal" {
  far = each(vec3(-64.0, 1.0, 2.0), vec3(1.0, 64.0, 2.0), vec3(2.0, 1.0, -64.0))
  expect snug.fit_box([far], p => p).rounding == 512.0 * F64.epsilon()

  // The largest coordinate is 6, and the diagonal is 7.
  expect snug.fit_box(brick(2.0, 3.0, each(6.0, -6.0)), p => p).rounding == 272.0 * F64.epsilon()
}

test "every fit reports that rounding, whatever the tolerance" (
  first: GridPoint,
  rest: List<GridPoint>,
  placement: Placement,
  tolerance: u8,
) {
  points = placed(on_grid([first] + rest), placement)
  fits = snug.compare(points, p => p, F64(tolerance))
  for rounding in [fits.upright_box.rounding, fits.tilted_box.rounding, fits.capsule.rounding] {
    expect rounding == rounding_of(points)
  }
}

test "a cloud that's no larger than 1e-100 is a single point" {
  (side, layout) =
    each((0.0, Layout.single_point), (5e-101, Layout.single_point), (2e-100, Layout.solid))
  fit = snug.fit_box(brick(side, side, side), p => p)
  expect fit.rounding == 1e-100 and fit.layout == layout
}

test "a sheet is flat up to the rounding, and solid beyond it" {
  (share, layout) = each((0.99, Layout.flat), (1.01, Layout.solid))
  thickness = rounding_of(brick(4.0, 3.0, 0.0)) * share
  expect snug.fit_box(brick(4.0, 3.0, thickness), p => p).layout == layout
}

test "one rounding serves all three axes, so a cube that's far enough along x is a single point" {
  (x, rounding, layout) = each((1e15, "1.776", Layout.single_point), (1e12, "0.002", Layout.solid))
  points = brick(1.0, 1.0, 1.0).map(p => p + vec3(x, 0.0, 0.0))
  fit = snug.fit_box(points, p => p)
  expect fit.shape.size() == [1.0, 1.0, 1.0] and points.all(point => fit.shape.contains(point))
  expect fit.rounding.to_fixed(3) == rounding and fit.layout == layout
}
