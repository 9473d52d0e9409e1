// Finds the smallest rectangle around points in a plane.

import vectors { Vec2, vec2 }

pub type Point = Vec2<F64>

// Returns a unit vector along one side of the rectangle of least area. That rectangle always has a
// side on an edge of the convex hull (Freeman and Shapira, 1975), so only those are tried.
pub fn best_direction(take points: List<Point>) -> Point {
  corners = convex_hull(points)
  var best = vec2(1.0, 0.0), least_area = F64.infinity()
  for i, corner in corners {
    // Scaling comes first, since the square of a very short edge's length would lose its digits.
    edge = corners[(i + 1) % corners.size] - corner
    direction = (edge / edge.max_abs_component()).normalize() else continue
    area = width(corners, direction) * width(corners, direction.perpendicular())
    if area < least_area { (best, least_area) = (direction, area) }
  }

  best
}

fn width(points: [Point], direction: Point) -> F64 {
  var low = F64.infinity(), high = -F64.infinity()
  for point in points {
    level = direction.dot(point)
    if level < low { low = level }
    if level > high { high = level }
  }

  high - low
}

// Returns the corners in counterclockwise order, by Andrew's monotone chain.
fn convex_hull(take points: List<Point>) -> List<Point> {
  (lower, upper) = hull_halves(points)
  lower + upper
}

// The lower half begins at the leftmost corner, and the upper half at the rightmost.
pub fn hull_halves(take points: List<Point>) -> (List<Point>, List<Point>) {
  points.sort_by(point => (point.x, point.y))
  lower = half_hull(points)
  points.reverse()
  (lower, half_hull(points))
}

// The last point is left off, since it begins the other half.
fn half_hull(sorted: [Point]) -> List<Point> {
  var chain = List<Point>()
  for point in sorted {
    while chain.size >= 2 and not turns_left(chain[chain.size - 2], chain[chain.size - 1], point) {
      _ = chain.pop()
    }

    chain.push(point)
  }

  _ = chain.pop()
  chain
}

fn turns_left(a: Point, b: Point, c: Point) -> Bool { (b - a).cross(c - b) > 0.0 }
