// Orientations in space.

import vectors { Vec3, vec3 }

pub type Vector = Vec3<F64>

// Three unit vectors at right angles, in right-handed order.
pub type Frame = [Vector; 3]

pub const upright: Frame = [vec3(1.0, 0.0, 0.0), vec3(0.0, 1.0, 0.0), vec3(0.0, 0.0, 1.0)]
