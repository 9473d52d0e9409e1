import snug { Wrapper }
import vectors { vec3 }
import ./samples { GridPoint, Placement, brick, on_grid, pill, placed, tilted }

test "each wrapper wins on the shape that suits it" {
  expect snug.compare(brick(3.0, 2.0, 1.0), p => p).tightest == :upright_box
  expect snug.compare(tilted(brick(3.0, 2.0, 1.0), 1), p => p).tightest == :tilted_box
  expect snug.compare(tilted(pill(each(0.0, 4.0), 1.0), 1), p => p).tightest == :capsule
}

test "a box wins on points that have no volume" {
  points = brick(3.0, each(0.0, 2.0), 0.0)
  expect snug.compare(points, p => p).tightest == :upright_box
  expect snug.compare(tilted(points, each(0..5)), p => p).tightest == :tilted_box
  expect snug.compare(points[..1], p => p).tightest == :upright_box
}

test "a tolerance doesn't change the winner" {
  comparison = snug.compare(tilted(pill(100.0, 0.01), 1), p => p, 0.1)
  expect comparison.tightest == :capsule and comparison.capsule.layout == :straight
}

test "a comparison has the fits that each call gives, and none is smaller than the winner" (
  first: GridPoint,
  rest: List<GridPoint>,
  placement: Placement,
) {
  points = placed(on_grid([first] + rest), placement)
  comparison = snug.compare(points, p => p)
  expect comparison.upright_box.shape == snug.fit_upright_box(points, p => p)
  expect comparison.tilted_box == snug.fit_box(points, p => p)
  expect comparison.capsule == snug.fit_capsule(points, p => p)

  expect comparison.volume(:upright_box) == comparison.upright_box.shape.volume()
  expect comparison.volume(:tilted_box) == comparison.tilted_box.shape.volume()
  expect comparison.volume(:capsule) == comparison.capsule.shape.volume()

  if comparison.tilted_box.layout is :solid {
    least = comparison.volume(comparison.tightest)
    for wrapper in Wrapper.all { expect least <= comparison.volume(wrapper) }
  } else {
    expect comparison.tightest is not :capsule
  }
}

test "the largest and the smallest coordinates give finite, snug wrappers" {
  scale = each(snug.max_coordinate, 1e-90)
  corners = [
    vec3(-1.0, -1.0, -1.0),
    vec3(1.0, 1.0, -1.0),
    vec3(1.0, -1.0, 1.0),
    vec3(0.0, 1.0, 1.0),
  ]
  ordinary = snug.compare(corners, p => p)
  scaled = snug.compare(corners, corner => corner * scale)
  for wrapper in Wrapper.all {
    expect (scaled.volume(wrapper) / scale.powi(3) / ordinary.volume(wrapper) - 1.0).abs() < 1e-9
  }
}

test "any floats at all are either wrapped or refused" (coordinates: List<[F64; 3]>) {
  points = coordinates.map(([x, y, z]) => vec3(x, y, z))
  is_measurable = not points.is_empty() and coordinates.all(xyz => xyz.all(c => c.abs() <= 1e100))
  comparison = snug.compare(points, p => p) catch _ {
    expect not is_measurable
    return
  }

  expect is_measurable
  for wrapper in Wrapper.all { expect comparison.volume(wrapper).is_finite() }
  for point in points {
    expect comparison.tilted_box.shape.contains(point) and comparison.capsule.shape.contains(point)
  }
}
