// The convex hull of points in a plane. The rectangle of least area around them always has a side
// on one of its edges (Freeman and Shapira, 1975), so outline.stet and footprint.stet try only
// those.
//
// Those two ask different things of it:
// - outline.stet measures thousands of small hulls, for a search that can afford to lose a corner.
//   It uses `direction_of` and `width_by_scan`.
// - footprint.stet measures one hull of up to a million corners, and mustn't lose any. It uses
//   `coarsened` points and `width_by_halving`.
// The two ways differ in their last digits, and those decide between rectangles that tie. So giving
// either caller the other's way would change which box some points get.

import vectors { Vec2, vec2 }

pub type Point = Vec2<F64>

// The corners run counterclockwise from the leftmost. Edge i leaves corner i, and the upper half
// begins at the corner `rightmost`. The hull of one point has no corners.
pub type Hull { corners: List<Point>, pub readonly edges: List<Point>, rightmost: Size }
  where rightmost <= edges.size and edges.size == corners.size

pub fn Hull.new(take points: List<Point>) -> Hull {
  (corners, rightmost) = corners_of(points)
  edges = List.filled_by(corners.size, i => corners[(i + 1) % corners.size] - corners[i])
  Hull { corners, edges, rightmost }
}

// Returns the corners, by Andrew's monotone chain, and the index of the rightmost.
fn corners_of(take points: List<Point>) -> (List<Point>, Size) {
  claim result.1 <= result.0.size

  var corners = List<Point>()
  points.sort_by(point => (point.x, point.y))
  add_half(edit corners, points)
  rightmost = corners.size
  points.reverse()
  add_half(edit corners, points)
  (corners, rightmost)
}

// The last point is left off, since it begins the other half.
fn add_half(edit chain: List<Point>, sorted: [Point]) {
  claim chain.size >= (old chain).size

  start = chain.size
  for point in sorted {
    while chain.size >= start + 2
        and not turns_left(chain[chain.size - 2], chain[chain.size - 1], point) {
      _ = chain.pop()
    }

    chain.push(point)
  }

  if chain.size > start { _ = chain.pop() }
}

fn turns_left(a: Point, b: Point, c: Point) -> Bool { (b - a).cross(c - b) > 0.0 }

// Leaves ordinary numbers as they are, and makes any two either equal or over 1e-117 apart. In a
// hull of such points, no product of two differences rounds to zero. So no corner is lost, and
// every edge that has a length can be normalized as it is.
pub fn coarsened(point: Point) -> Point { point + vec2(1e-100, 1e-100) }

// Returns a unit vector along an edge of any hull, or none if it has no length. Scaling comes
// first, since the square of a very short edge's length would lose its digits.
pub fn direction_of(edge: Point) -> Point? { (edge / edge.max_abs_component()).normalize() }

// How far the hull reaches along a unit vector, by looking at every corner.
pub fn Hull.width_by_scan(self, direction: Point) -> F64 {
  var low = F64.infinity(), high = -F64.infinity()
  for corner in @corners {
    level = direction.dot(corner)
    if level < low { low = level }
    if level > high { high = level }
  }

  high - low
}

// The same, by a binary search for each of its two ends.
pub fn Hull.width_by_halving(self, direction: Point) -> F64 {
  require not @edges.is_empty()

  direction.dot(@farthest(direction) - @farthest(-direction))
}

// In the half that faces this way, the edges lead along the direction and then back. This goes by
// the edges and not by the corners' heights, which rounding can make level where corners are close.
fn Hull.farthest(self, direction: Point) -> Point {
  require not @edges.is_empty()

  (start, end) = if direction.y < 0.0 { (0, @rightmost) } else { (@rightmost, @edges.size) }
  leading = @edges[start..end].partition_point(edge => edge.dot(direction) > 0.0)
  @corners[(start + leading) % @corners.size]
}
