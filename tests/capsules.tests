import math { pi }
import random
import snug
import vectors { vec3 }
import ./helpers { panics }
import ./samples {
  GridPoint, Placement, Point, carton, direction, on_grid, pill, placed, rounding_of, tilted,
}

// This goes by the nearer end or a cross product, where the package projects onto the segment.
fn distance(point: Point, start: Point, end: Point) -> F64 {
  axis = (end - start).normalize() else return (point - start).length()
  if axis.dot(point - start) <= 0.0 { return (point - start).length() }
  if axis.dot(point - end) >= 0.0 { return (point - end).length() }
  axis.cross(point - start).length()
}

fn volume_about(points: [Point], start: Point, end: Point) -> F64 {
  var radius = 0.0
  for point in points { radius = max(radius, distance(point, start, end)) }
  pi * radius.powi(2) * (end - start).length() + 4.0 / 3.0 * pi * radius.powi(3)
}

test "points on a capsule or a ball get it back, and all of them touch" {
  length = each(0.0, 1.0, 6.0, 500.0)
  inside = vec3(0.1, 0.2, 0.3)
  points = tilted([inside] + pill(length, 1.5), each(0..3))
  fit = snug.fit_capsule(points, p => p)
  expect (fit.shape.radius - 1.5).abs() < 1e-7
    and (fit.shape.segment_length() - length).abs() < 1e-6
  expect fit.layout == :solid

  // A ball's two middle rings are one, and repeats aren't listed.
  expect fit.touching == List.filled_by(26, i => i + 1).filter(i => points.find(points[i]) == i)
}

test "straight points get a capsule from end to end, with no radius" {
  points = tilted([3.0, -1.0, 0.5, 9.0].map(x => vec3(x, 1.0, 2.0)), each(0..5))
  fit = snug.fit_capsule(points, p => p)
  expect fit.layout == :straight and fit.touching == [0, 1, 2, 3]
  expect fit.shape.radius <= rounding_of(points) and (fit.shape.full_length() - 10.0).abs() < 1e-13
}

test "one point gets a capsule of no size" {
  point = vec3(1.0, 2.0, 3.0)
  fit = snug.fit_capsule([point, point], p => p)
  expect fit.layout == :single_point and fit.touching == [0]
  expect fit.shape.start == point and fit.shape.end == point and fit.shape.radius == 0.0
}

test "a capsule holds its points and rests on them, whatever their repeats and order" (
  first: GridPoint,
  rest: List<GridPoint>,
  placement: Placement,
  picks: List<u8>,
) {
  points = placed(on_grid([first] + rest), placement)
  fit = snug.fit_capsule(points, p => p)
  (capsule, rounding) = (fit.shape, rounding_of(points))
  expect capsule.volume().is_finite() and not fit.touching.is_empty()
  for index, point in points {
    gap = capsule.radius - distance(point, capsule.start, capsule.end)
    expect capsule.contains(point) and gap >= -rounding
    if fit.touching.has(index) { expect gap <= 2e-6 * capsule.radius + 2.0 * rounding }
  }

  repeats = picks.map(pick => points[Int(pick) % points.size])
  expect snug.fit_capsule(points + repeats, p => p) == fit
  expect snug.fit_capsule(repeats + points.reversed(), p => p).shape == capsule
}

test "no move of its ends, slight or large, makes a capsule smaller" {
  (seed, count) = (each(0..3), each(4, 12, 200))
  var rng = random.new(seed * 1000 + count)
  points = List.filled_by(count, _ => vec3(rng.normal() * 3.0, rng.normal(), rng.float()))
  capsule = snug.fit_capsule(points, p => p).shape
  for trial in 0..500 {
    reach = (0.1).powi(trial % 5)
    start = capsule.start + direction(edit rng) * (reach * rng.float())
    end = capsule.end + direction(edit rng) * (reach * rng.float())
    expect capsule.volume() <= volume_about(points, start, end) * (1.0 + 1e-9)
  }
}

test "a tolerance that's negative or not a number panics" {
  tolerance = each(-1.0, F64.nan())
  expect panics(() => {
    _ = snug.fit_capsule(carton, p => p, tolerance) catch _ {}
  })
}
