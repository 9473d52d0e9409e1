// The plane that the things in a scan stand on.

import ./frame { Vector }

pub data Floor {
  // Any spot on the plane.
  spot: Vector,
  // The direction that heights are measured in. Its length doesn't matter.
  up: Vector,
  // A point that's no higher than this is part of the floor.
  margin: F64,
}

// How far the point is above the floor. It's negative for one that's below.
pub fn height(floor: Floor, point: Vector) -> F64 {
  up = frame.unit(floor.up) else panic("up was checked")
  up.dot(point - floor.spot)
}
