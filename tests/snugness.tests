// Compares the fitted boxes with known answers, and with slow searches that share no code with
// them.

import random
import snug
import vectors { vec3 }
import ./samples { Point, tilted }

fn width(points: [Point], axis: Point) -> F64 {
  var low = F64.infinity(), high = -F64.infinity()
  for point in points {
    (low, high) = (min(low, axis.dot(point)), max(high, axis.dot(point)))
  }

  high - low
}

// Tries a side along every pair of points, which have to be in the plane z = 0.
fn least_area(points: [Point]) -> F64 {
  var least = F64.infinity()
  for i, a in points {
    for b in points[..i] {
      side = (b - a).normalize() else continue
      least = min(least, width(points, side) * width(points, vec3(-side.y, side.x, 0.0)))
    }
  }

  least
}

test "flat points get the smallest rectangle" {
  seed = each(0..12)
  var rng = random.new(seed)
  squeeze = each(1.0, 0.01)
  points = List.filled_by(3 + 4 * seed, _ => vec3(rng.normal(), rng.normal() * squeeze, 0.0))
  [length, breadth, _] = snug.fit_box(tilted(points, seed), p => p).box.dimensions()
  expect (length * breadth / least_area(points) - 1.0).abs() < 1e-9
  expect snug.fit_box(points, p => p).box.volume() == 0.0
}

test "straight points get a box as long as they are" {
  points = tilted([3.0, -1.0, 0.5, 9.0].map(x => vec3(x, 1.0, 2.0)), each(0..5))
  [length, breadth, _] = snug.fit_box(points, p => p).box.dimensions()
  expect (length - 10.0).abs() < 1e-13 and breadth < 1e-13
}

// This box lies along none of the points' faces or edges, and their spread is the same every way.
test "a regular tetrahedron gets the cube that it was cut from" {
  corners = [vec3(0.0, 0.0, 0.0), vec3(1.0, 1.0, 0.0), vec3(1.0, 0.0, 1.0), vec3(0.0, 1.0, 1.0)]
  expect snug.fit_box(tilted(corners, each(0..20)), p => p).box.volume() < 1.0 + 1e-9
}
