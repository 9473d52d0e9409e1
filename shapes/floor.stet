// The plane that the things in a scan stand on.

import ./frame { Vector }

pub data Floor {
  // Any spot on the plane.
  spot: Vector,
  // The direction that heights are measured in. Its length doesn't matter.
  up: Vector,
  // A point that's no higher than this is part of the floor.
  margin: F64,
}

// How far the point is above the floor. It's negative for one that's below.
pub fn height(floor: Floor, point: Vector) -> F64 { unit_up(floor).dot(point - floor.spot) }

pub fn unit_up(floor: Floor) -> Vector { frame.unit(floor.up) else panic("up was checked") }

// Whether up is along x, y or z, so that an upright box stands on the floor.
pub fn is_square_to_axes(floor: Floor) -> Bool {
  Int(floor.up.x != 0.0) + Int(floor.up.y != 0.0) + Int(floor.up.z != 0.0) == 1
}
