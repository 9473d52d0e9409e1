// Finds the smallest rectangle around a few points in a plane, for the search that turns a box.

import vectors { vec2 }
import ./hull { Hull, Point, direction_of }

// Returns a unit vector along one side of the rectangle of least area.
pub fn best_direction(take points: List<Point>) -> Point {
  hull = Hull(points)
  var best = vec2(1.0, 0.0), least_area = F64.infinity()
  for edge in hull.edges {
    direction = direction_of(edge) else continue
    area = hull.width_by_scan(direction) * hull.width_by_scan(direction.perpendicular())
    if area < least_area { (best, least_area) = (direction, area) }
  }

  best
}
