// Finds the box with the smallest footprint, of all those that have one axis along up.
//
// The footprint has to be the very smallest, so it goes by every point and not by a sample. Its
// outline may then have a million corners, which is too many for `outline.best_direction`.

import vectors { vec2 }
import ../shapes/frame { Frame, Vector }
import ./cloud { Cloud }
import ./outline { Point }

// As in boxes.stet, the search only proposes. No cloud is known whose proposal is turned down, and
// tests/standing.tests would see one as a box that isn't along up.
pub fn best_frame(cloud: Cloud, up: Vector) -> Frame {
  claim frame.is_square(result)

  proposed = propose(cloud, up)
  if frame.is_square(proposed) { proposed } else { frame.upright }
}

// Adding this leaves ordinary numbers as they are, and makes any two either equal or over 1e-117
// apart. Otherwise a product of two differences could round to zero, and a corner be lost.
const grain = vec2(1e-100, 1e-100)

fn propose(cloud: Cloud, up: Vector) -> Frame {
  [_, u, v] = frame.along(up, Vector.zero())
  side = best_side(cloud.offsets.map(point => vec2(u.dot(point), v.dot(point)) + grain))
  frame.nearest_upright(frame.along(up, u * side.x + v * side.y))
}

// Returns a unit vector along one side of the rectangle of least area, which lies on an edge.
fn best_side(take points: List<Point>) -> Point {
  hull = Hull(points)
  var best = vec2(1.0, 0.0), least_area = F64.infinity()
  for edge in hull.edges {
    side = edge.normalize() else continue
    area = hull.width(side) * hull.width(side.perpendicular())
    if area < least_area { (best, least_area) = (side, area) }
  }

  best
}

// A convex hull, counterclockwise from its leftmost corner. Edge i leaves corner i, and the upper
// half begins at the corner `rightmost`.
type Hull { corners: List<Point>, edges: List<Point>, rightmost: Size }
  where rightmost <= edges.size and edges.size == corners.size

fn Hull.new(take points: List<Point>) -> Hull {
  (lower, upper) = outline.hull_halves(points)
  corners = lower + upper
  edges = List.filled_by(corners.size, i => corners[(i + 1) % corners.size] - corners[i])
  Hull { corners, edges, rightmost: lower.size }
}

fn Hull.width(self, direction: Point) -> F64 {
  require not @edges.is_empty()

  direction.dot(@farthest(direction) - @farthest(-direction))
}

// In the half that faces this way, the edges lead along the direction and then back. This goes by
// the edges and not by the corners' heights, which rounding can make level where corners are close.
fn Hull.farthest(self, direction: Point) -> Point {
  require not @edges.is_empty()

  (start, end) = if direction.y < 0.0 { (0, @rightmost) } else { (@rightmost, @edges.size) }
  leading = @edges[start..end].partition_point(edge => edge.dot(direction) > 0.0)
  @corners[(start + leading) % @corners.size]
}
