// Makes frames from the points that lie farthest out. A small box tends to lie along the edges and
// faces between those, even where the spread is misleading, as it is for a cube or an uneven scan.

import ../shapes/frame { Frame, Vector }

// A large triangle and the farthest point on either side of it make two tetrahedra. This returns a
// frame for each edge of their seven faces, one for each of their six pairs of opposite edges, and
// four that lie on none of those. For flat or straight points, the first frame lies in their plane
// or along their line.
pub fn frames(points: [Vector]) -> List<Frame> {
  require not points.is_empty()

  (a, b) = far_pair(points)
  [_, side, up] = frame.along(b - a, Vector.zero())
  c = farthest(points, point => side.dot(point - a).powi(2) + up.dot(point - a).powi(2))
  normal = frame.along(b - a, c - a)[2]

  var found = on_face(a, b, c)
  for apex in [farthest(points, p => normal.dot(p)), farthest(points, p => -normal.dot(p))] {
    for (p, q, r) in [(a, b, c), (b, c, a), (c, a, b)] {
      found.extend(on_face(p, q, apex))
      found.push(between_edges(q - p, apex - r))
    }
  }

  found + askew_from(frame.along(b - a, c - a))
}

// Returns a frame along each edge of the triangle, in its plane.
fn on_face(a: Vector, b: Vector, c: Vector) -> List<Frame> {
  [frame.along(b - a, c - a), frame.along(c - b, a - b), frame.along(a - c, b - c)]
}

// A box with opposite faces on these edges can be half the size of any that lies on a triangle. The
// axis across both comes first, so that the first spin keeps the box on them.
fn between_edges(edge: Vector, opposite: Vector) -> Frame {
  frame.along(edge.cross(opposite), edge)
}

// On a symmetric solid such as an octahedron, the frames on faces are all alike, and may all lead
// to the same wrong box. These are about as far from the given frame as a box can turn: 60 degrees
// about each of its diagonals.
fn askew_from(axes: Frame) -> List<Frame> {
  [u, v, w] = axes
  [u + v + w, u + v - w, u - v + w, u - v - w].map(diagonal => frame.turned(axes, diagonal / 3.0))
}

// Returns two points that are at least half as far apart as any two.
pub fn far_pair(points: [Vector]) -> (Vector, Vector) {
  require not points.is_empty()

  first = farthest(points, point => (point - points[0]).length_squared())
  (first, farthest(points, point => (point - first).length_squared()))
}

pub inline fn farthest(points: [Vector], reach: fn(Vector) -> F64) -> Vector {
  require not points.is_empty()

  var best = points[0], best_reach = reach(best)
  for point in points {
    distance = reach(point)
    if distance > best_reach { (best, best_reach) = (point, distance) }
  }

  best
}
