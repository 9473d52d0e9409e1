// Compares the touching lists with NOTES.md's rule and the labels with README.md's, point by point.

import snug { Layout }
import vectors { vec3 }
import ./model { firsts_within }
import ./samples { GridPoint, Placement, brick, on_grid, pill, placed, ranges, rounding_of, tilted }

type Percent = Int where 0 <= it <= 60

test "each fit lists just the points that are near its own surface, and has the box's label" (
  first: GridPoint,
  rest: List<GridPoint>,
  placement: Placement,
  percent: Percent,
) {
  points = placed(on_grid([first] + rest + [first] + rest), placement)
  tolerance = ranges(points).length() * F64(percent) / 100.0
  least = max(tolerance, rounding_of(points))
  fits = snug.compare(points, p => p, tolerance)
  layout = Layout.all[fits.tilted_box.shape.size().count(side => side > least)]

  for fit in [fits.upright_box, fits.tilted_box] {
    margin = max(least, fit.shape.size().sorted()[0] * 1e-6)
    expect fit.touching == firsts_within(points, margin, point => fit.shape.clearance(point))
    expect fit.shape.faces().all(face => fit.touching.has(face.point))
    expect fit.layout == layout
  }

  capsule = fits.capsule.shape
  margin = max(least, 2.0 * capsule.radius * 1e-6)
  expect fits.capsule.touching == firsts_within(points, margin, point => capsule.clearance(point))
  expect fits.capsule.layout == layout

  expect snug.fit_box(points, p => p, tolerance) == fits.tilted_box
  expect snug.fit_capsule(points, p => p, tolerance) == fits.capsule
}

test "the upright and the tilted box each list their own points" {
  // A diamond, in two layers. The middle of an edge is on the tilted box, and deep in the other.
  diamond = [(2.0, 0.0), (0.0, 2.0), (-2.0, 0.0), (0.0, -2.0)]
  corners = diamond.flat_map(((x, y)) => [vec3(x, y, 0.0), vec3(x, y, 1.0)])
  fits = snug.compare(corners + [vec3(1.0, 1.0, 0.5)], p => p)
  expect fits.upright_box.touching == [0, 1, 2, 3, 4, 5, 6, 7]
  expect fits.tilted_box.touching == [0, 1, 2, 3, 4, 5, 6, 7, 8]
}

test "a tolerance changes a capsule's touching points and its label, and not its shape" {
  points = tilted([vec3(0.99, 0.0, 5.0)] + pill(10.0, 1.0), 1)
  (tolerance, touches, layout) = each(
    (0.009, false, Layout.solid),
    (0.011, true, Layout.solid),
    (2.1, true, Layout.straight),
    (F64.infinity(), true, Layout.single_point),
  )

  fit = snug.fit_capsule(points, p => p, tolerance)
  expect fit.touching.has(0) == touches and fit.layout == layout
  expect fit.shape == snug.fit_capsule(points, p => p).shape
}

test "a point touches within a millionth of the shape's thickness, and no farther" {
  (depth, touches) = each((1.8e-6, true), (2.2e-6, false))
  in_box = [vec3(depth, 15.0, 1.0)] + brick(50.0, 30.0, 2.0)
  expect snug.fit_box(in_box, p => p).touching.has(0) == touches

  in_capsule = [vec3(1.0 - depth, 0.0, 5.0)] + pill(10.0, 1.0)
  expect snug.fit_capsule(in_capsule, p => p).touching.has(0) == touches
}

test "every point of a flat cloud touches its box" {
  points = tilted([vec3(1.0, 1.0, 0.0)] + brick(3.0, 2.0, 0.0), each(0..5))
  expect snug.fit_box(points, p => p).touching == [0, 1, 2, 3, 4]
}
