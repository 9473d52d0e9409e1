// The plane that the things in a scan stand on.

import vectors { vec3 }
import ./frame { Vector }

pub data Floor {
  // Any spot on the plane.
  spot: Vector,
  // The direction that heights are measured in. Its length doesn't matter. If two of its numbers
  // are each no more than 1e-14 times the third in size, it's taken to be exactly along that axis.
  up: Vector,
  // A point that's no higher than this is part of the floor.
  margin: F64,
}

// A floor whose up is a unit vector.
pub type Plane { spot: Vector, pub readonly up: Vector, pub readonly margin: F64 }

// There's none if there's no floor, or if its up has no direction.
pub fn plane_of(floor: Floor?) -> Plane? {
  claim (result is not none) == (floor is some(given) and frame.has_direction(given.up))

  Floor { spot, up, margin } = try floor
  direction = try frame.unit(up)
  Plane { spot, up: axis_near(up) else direction, margin }
}

// Returns the axis that up misses only by rounding, if there's one, pointing the same way.
fn axis_near(up: Vector) -> Vector? {
  if dwarfs(up.x, up.y) and dwarfs(up.x, up.z) { return vec3(up.x.sign(), 0.0, 0.0) }
  if dwarfs(up.y, up.x) and dwarfs(up.y, up.z) { return vec3(0.0, up.y.sign(), 0.0) }
  if dwarfs(up.z, up.x) and dwarfs(up.z, up.y) { return vec3(0.0, 0.0, up.z.sign()) }
  none
}

// This divides, since 1e-14 times a tiny number would lose its digits.
fn dwarfs(large: F64, small: F64) -> Bool { small.abs() / large.abs() <= 1e-14 }

// How far the point is above the floor. It's negative for one that's below.
pub fn Plane.height(self, point: Vector) -> F64 { @up.dot(point - @spot) }

// Whether up is along x, y or z, so that an upright box stands on the floor.
pub fn Plane.is_level(self) -> Bool {
  Int(@up.x != 0.0) + Int(@up.y != 0.0) + Int(@up.z != 0.0) == 1
}
