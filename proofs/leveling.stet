// An up that's within the limit of an axis gives exactly that axis's answer.

part of snug

// Two of up's numbers are each no more than 1e-14 times the third in size, which has this sign.
spec fn is_nearly_along(up: Vec3<F64>, axis: Axis, is_forward: Bool) -> Bool {
  (third, one, other) = match axis {
    0 => (up.x, up.y, up.z)
    1 => (up.y, up.x, up.z)
    else => (up.z, up.x, up.y)
  }

  up.is_finite()
    and (if is_forward { third > 0.0 } else { third < 0.0 })
    and one.abs() / third.abs() <= 1e-14
    and other.abs() / third.abs() <= 1e-14
}

// Either up may be exactly along the axis, and of any length.
fn ups_near_an_axis_agree(
  points: [Vec3<F64>],
  gap: F64,
  fewest: Int,
  floor: Floor,
  up: Vec3<F64>,
  axis: Axis,
  is_forward: Bool,
  tolerance: Tolerance,
  snap_angle: SnapAngle,
) -> ProofOnly<Bool> fails Problem | BadSetting {
  proved require is_nearly_along(floor.up, axis, is_forward), is_nearly_along(up, axis, is_forward)

  claim if succeeds { result }

  other = Floor { ..floor, up }

  // Both floors become the same plane, and a scan sees nothing else of them.
  proof floor_is_level(floor, axis, is_forward)
  proof floor_is_level(other, axis, is_forward)
  prove identical(plane_of(floor), plane_of(other))
  scan = measure_scan(points, itself, gap, fewest, floor, tolerance, snap_angle)
  again = measure_scan(points, itself, gap, fewest, other, tolerance, snap_angle)
  proof_only(identical(scan, again))
}

// Heights are then measured along the axis itself, and standing boxes may snap.
proof fn floor_is_level(floor: Floor, axis: Axis, is_forward: Bool) {
  require is_nearly_along(floor.up, axis, is_forward)

  spec sign = if is_forward { 1.0 } else { -1.0 }
  spec along = match axis {
    0 => vec3(sign, 0.0, 0.0)
    1 => vec3(0.0, sign, 0.0)
    else => vec3(0.0, 0.0, sign)
  }

  claim plane_of(floor) is some(plane) and identical(plane.up, along) and plane.is_level()

  // No earlier axis is taken, since two numbers can't each be a small share of the other.
  one_ratio_is_large(floor.up.x, floor.up.y)
  one_ratio_is_large(floor.up.x, floor.up.z)
  one_ratio_is_large(floor.up.y, floor.up.z)
}

proof fn one_ratio_is_large(one: F64, other: F64) {
  require one.is_finite(), other.is_finite()

  spec a = one.abs()
  spec b = other.abs()

  claim not (a / b <= 1e-14 and b / a <= 1e-14)

  prove if 0.0 < b <= a { 1.0 == b / b <= a / b }
  prove if 0.0 < a <= b { 1.0 == a / a <= b / a }
}
