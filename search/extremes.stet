// Makes frames from the points that lie farthest out. A snug box tends to lie along the edges and
// faces between those, even where the spread is misleading, as it is for a cube or an uneven scan.

import ../shapes/frame { Frame, Vector }

// Returns a frame for each edge of seven triangles: a large one, and those that join it to the
// farthest point on either side. For flat or straight points, the first frame lies in their plane
// or along their line.
pub fn frames(points: [Vector]) -> List<Frame> {
  require not points.is_empty()

  (a, b) = far_pair(points)
  [_, side, up] = frame.along(b - a, Vector.zero())
  c = farthest(points, point => side.dot(point - a).powi(2) + up.dot(point - a).powi(2))
  normal = frame.along(b - a, c - a)[2]

  var triangles: List<[Vector; 3]> = [[a, b, c]]
  for apex in [farthest(points, p => normal.dot(p)), farthest(points, p => -normal.dot(p))] {
    triangles.extend([[a, b, apex], [b, c, apex], [c, a, apex]])
  }

  triangles.flat_map(([p, q, r]) => {
    [frame.along(q - p, r - p), frame.along(r - q, p - q), frame.along(p - r, q - r)]
  })
}

// Returns two points that are at least half as far apart as any two.
pub fn far_pair(points: [Vector]) -> (Vector, Vector) {
  require not points.is_empty()

  first = farthest(points, point => (point - points[0]).length_squared())
  (first, farthest(points, point => (point - first).length_squared()))
}

pub inline fn farthest(points: [Vector], reach: fn(Vector) -> F64) -> Vector {
  require not points.is_empty()

  var best = points[0], best_reach = reach(best)
  for point in points {
    distance = reach(point)
    if distance > best_reach { (best, best_reach) = (point, distance) }
  }

  best
}
