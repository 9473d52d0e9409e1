// Finds the box with the smallest footprint, of all those that have one axis along up.
//
// The footprint has to be the very smallest, so it goes by every point and not by a sample. Its
// hull may then have a million corners, which is too many for `outline.best_direction`.

import vectors { vec2 }
import ../shapes/floor as floors { Plane }
import ../shapes/frame { Frame, Vector }
import ./cloud { Cloud }
import ./hull { Hull, Point, coarsened }

// Areas or lengths tie if they're this close, as a share of their size, or if moving a side by the
// cloud's rounding would make up the difference.
const resolution = 1e-12

// The first of the two axes that the points' shadows on the floor are measured along. On a level
// floor, it's x, y or z.
const first_axis = vec2(1.0, 0.0)

// A rectangle around a hull. `side` is a unit vector along either side, and `length` is the longer.
data Footprint { side: Point, length: F64, area: F64 }

// A side of the best footprint, and the most that another can measure and still tie with it.
data Winner { side: Point, most_area: F64, most_length: F64 }

// No cloud is known whose proposal is turned down, and tests/standing.tests would see one as a box
// that isn't along up.
pub fn best_frame(cloud: Cloud, floor: Plane) -> Frame {
  claim frame.is_square(result)

  frame.square_or_upright(propose(cloud, floor))
}

fn propose(cloud: Cloud, floor: Plane) -> Frame {
  [_, u, v] = frame.along(floor.up, Vector.zero())
  hull = Hull(cloud.offsets.map(point => coarsened(vec2(u.dot(point), v.dot(point)))))
  winner = best_footprint(hull, cloud.rounding)
  if floor.is_level() and is_upright_as_good(hull, winner) { return frame.upright }

  side = winner?.side else first_axis
  frame.nearest_upright(frame.along(floor.up, u * side.x + v * side.y))
}

// Of the footprints along the hull's edges that tie for the least area, the shortest wins. If
// lengths tie too, the least area does. There's no winner if the shadow is a single spot, which has
// no edge.
fn best_footprint(hull: Hull, rounding: F64) -> Winner? {
  claim if result is not none { not hull.edges.is_empty() }

  if hull.edges.is_empty() { return none }

  // A footprint that's already too large isn't kept, since there may be a million.
  var tied = List<Footprint>(), most_area = F64.infinity()
  for edge in hull.edges {
    footprint = footprint_along(hull, edge.normalize() else continue)
    slack = max(footprint.area * resolution, footprint.length * rounding)
    most_area = min(most_area, footprint.area + slack)
    if footprint.area <= most_area { tied.push(footprint) }
  }

  tied.retain(footprint => footprint.area <= most_area)
  shortest = try tied.min_by(footprint => footprint.length)
  most_length = shortest.length + max(shortest.length * resolution, rounding)
  tied.retain(footprint => footprint.length <= most_length)

  best = try tied.min_by(footprint => footprint.area)
  Winner { side: best.side, most_area, most_length }
}

// Whether turning the box would gain nothing. It's for a level floor, where the upright box stands.
fn is_upright_as_good(hull: Hull, winner: Winner?) -> Bool {
  require winner is none or not hull.edges.is_empty()

  turned = winner else return true
  upright = footprint_along(hull, first_axis)
  upright.area <= turned.most_area and upright.length <= turned.most_length
}

// This is inline since it runs for every edge, and a hull may have a million.
inline fn footprint_along(hull: Hull, side: Point) -> Footprint {
  require not hull.edges.is_empty()

  (along, across) = (hull.width_by_halving(side), hull.width_by_halving(side.perpendicular()))
  Footprint { side, length: max(along, across), area: along * across }
}
