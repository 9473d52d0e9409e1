// Finds the box with the smallest footprint, of all those that have one axis along up.
//
// The footprint has to be the very smallest, so it goes by every point and not by a sample. Its
// hull may then have a million corners, which is too many for `outline.best_direction`.

import vectors { vec2 }
import ../shapes/floor as floors { Plane }
import ../shapes/frame { Frame, Vector }
import ./cloud { Cloud }
import ./hull { Hull, Point, coarsened }

// As in boxes.stet, the search only proposes. No cloud is known whose proposal is turned down, and
// tests/standing.tests would see one as a box that isn't along up.
pub fn best_frame(cloud: Cloud, floor: Plane) -> Frame {
  claim frame.is_square(result)

  proposed = propose(cloud, floor)
  if frame.is_square(proposed) { proposed } else { frame.upright }
}

// Areas or lengths tie if they're this close, as a share of their size, or if moving a side by the
// cloud's rounding would make up the difference.
const resolution = 1e-12

// On a level floor, this is a side of the upright box.
const unturned = vec2(1.0, 0.0)

fn propose(cloud: Cloud, floor: Plane) -> Frame {
  [_, u, v] = frame.along(floor.up, Vector.zero())
  hull = Hull(cloud.offsets.map(point => coarsened(vec2(u.dot(point), v.dot(point)))))
  is_level = floor.is_square_to_axes()
  side = best_side(hull, is_level, cloud.rounding)
  if is_level and side == unturned { return frame.upright }
  frame.nearest_upright(frame.along(floor.up, u * side.x + v * side.y))
}

// A rectangle around a hull. `side` is a unit vector along either side, and `length` is the longer.
data Footprint { side: Point, length: F64, area: F64 }

// Returns a unit vector along one side of the shortest of the smallest footprints. If lengths tie
// too, the upright box wins on a level floor, and otherwise the least area does.
fn best_side(hull: Hull, is_level: Bool, rounding: F64) -> Point {
  var tied = smallest_footprints(hull, is_level, rounding)
  shortest = tied.min_by(footprint => footprint.length) else return unturned
  most_length = shortest.length + max(shortest.length * resolution, rounding)
  tied.retain(footprint => footprint.length <= most_length)

  if is_level and tied.any(footprint => footprint.side == unturned) { return unturned }
  tied.min_by(footprint => footprint.area)?.side else unturned
}

// Returns those that tie for the least area. Each lies on an edge, or is the upright box's.
fn smallest_footprints(hull: Hull, is_level: Bool, rounding: F64) -> List<Footprint> {
  if hull.edges.is_empty() { return [] }

  var tied = List<Footprint>(), most_area = F64.infinity()
  if is_level { tied.push(footprint_along(hull, unturned)) }
  for edge in hull.edges {
    footprint = footprint_along(hull, edge.normalize() else continue)
    slack = max(footprint.area * resolution, footprint.length * rounding)
    most_area = min(most_area, footprint.area + slack)
    if footprint.area <= most_area { tied.push(footprint) }
  }

  tied.retain(footprint => footprint.area <= most_area)
  tied
}

fn footprint_along(hull: Hull, side: Point) -> Footprint {
  require not hull.edges.is_empty()

  (along, across) = (hull.width_by_halving(side), hull.width_by_halving(side.perpendicular()))
  Footprint { side, length: max(along, across), area: along * across }
}
