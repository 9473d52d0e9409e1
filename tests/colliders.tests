// Rebuilds each box from the numbers that a caller would hand to a physics engine.

import snug { Cuboid }
import vectors { vec3 }
import ./samples {
  GridPoint, Placement, Point, brick, on_grid, placed, polygon, rounding_of, tilted,
}

// The point that's this many half sizes from the center, along each of the box's axes.
fn from_center(box: Cuboid, halves: [F64; 3]) -> Point {
  var offset = Point.zero()
  for i, axis in box.axes() { offset += axis * (halves[i] * box.size()[i] / 2.0) }
  box.center() + offset
}

test "a brick's corners come back, in the order of their index's bits" {
  corners = brick(2.0, 6.0, 4.0).map(corner => corner + vec3(1.0, -9.0, 2.0))
  expect snug.fit_upright_box(corners, p => p).corners() == corners

  turned = tilted(corners, each(0..5))
  found = snug.fit_box(turned, p => p).shape.corners()
  for corner in turned {
    expect found.count(other => (other - corner).length() < 1e-12) == 1
  }
}

test "a box's center, size, corners and faces all describe one box that holds the points" (
  first: GridPoint,
  rest: List<GridPoint>,
  placement: Placement,
) {
  points = placed(on_grid([first] + rest), placement)
  rounding = rounding_of(points)
  for box in [snug.fit_box(points, p => p).shape, snug.fit_upright_box(points, p => p)] {
    corners = box.corners()
    expect corners.size == 8
    for index, corner in corners {
      halves = brick(2.0, 2.0, 2.0)[index] - vec3(1.0, 1.0, 1.0)
      expect (corner - from_center(box, [halves.x, halves.y, halves.z])).length() <= rounding
    }

    for axis in box.axes() {
      expect points.all(point => axis.dot(point - corners[0]) >= -rounding)
      expect points.all(point => axis.dot(point - corners[7]) <= rounding)
    }

    for index, face in box.faces() {
      var halves = [0.0; 3]
      halves[index / 2] = if index % 2 == 0 { -1.0 } else { 1.0 }
      expect face.normal == box.axes()[index / 2] * halves[index / 2]
      expect (face.center - from_center(box, halves)).length() <= rounding
    }

    [a, b, c] = box.size()
    expect box.dimensions().reversed() == [a, b, c].sorted() and box.volume() == a * b * c
  }
}

test "a disc's box holds every point, once it's rebuilt and grown by the rounding" {
  points = polygon(each(128, 360, 640, 1408))
  box = snug.fit_box(points, p => p).shape
  rounding = rounding_of(points)
  for face in box.faces() {
    for point in points { expect face.normal.dot(point - face.center) <= rounding }
  }
}

test "a tilted box contains what's within its size, and nothing beyond any face" {
  box = snug.fit_box(tilted(brick(2.0, 6.0, 4.0), each(0..3)), p => p).shape
  steps = [-1.001, -0.999, 0.2, 0.999, 1.001]
  for a in steps {
    for b in steps {
      for c in steps {
        halves = [a, b, c]
        gaps = [0, 1, 2].map(i => (1.0 - halves[i].abs()) * box.size()[i] / 2.0).sorted()
        probe = from_center(box, halves)
        expect box.contains(probe) == (gaps[0] > 0.0)
        expect (box.clearance(probe) - gaps[0]).abs() < 1e-12
      }
    }
  }
}

test "no shape contains a point that's vastly far, or not a number" {
  fits = snug.compare(tilted(brick(2.0, 6.0, 4.0), 1)[..each(1, 2, 8)], p => p)
  far = each(1e300, -F64.max_value(), F64.infinity(), F64.nan())
  for probe in [vec3(far, 0.0, 0.0), vec3(0.0, far, 0.0), vec3(far, -far, far)] {
    expect not fits.upright_box.shape.contains(probe) and not fits.tilted_box.shape.contains(probe)
    expect not fits.capsule.shape.contains(probe)
  }
}
