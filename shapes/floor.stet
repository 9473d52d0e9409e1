// The plane that the things in a scan stand on.

import ./frame { Vector }

pub data Floor {
  // Any spot on the plane.
  spot: Vector,
  // The direction that heights are measured in. Its length doesn't matter.
  up: Vector,
  // A point that's no higher than this is part of the floor.
  margin: F64,
}

// A floor whose up is a unit vector.
pub type Plane { spot: Vector, pub readonly up: Vector, pub readonly margin: F64 }

// There's none if there's no floor, or if its up has no direction.
pub fn plane_of(floor: Floor?) -> Plane? {
  claim (result is not none) == (floor is some(given) and frame.has_direction(given.up))

  Floor { spot, up, margin } = try floor
  Plane { spot, up: try frame.unit(up), margin }
}

// How far the point is above the floor. It's negative for one that's below.
pub fn Plane.height(self, point: Vector) -> F64 { @up.dot(point - @spot) }

// Whether up is along x, y or z, so that an upright box stands on the floor.
pub fn Plane.is_square_to_axes(self) -> Bool {
  Int(@up.x != 0.0) + Int(@up.y != 0.0) + Int(@up.z != 0.0) == 1
}
