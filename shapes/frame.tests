fn expect_frame(frame: Frame) {
  [u, v, w] = frame
  expect (u.length() - 1.0).abs() < 1e-14 and (v.length() - 1.0).abs() < 1e-14
  expect u.dot(v).abs() < 1e-14 and (u.cross(v) - w).length() < 1e-14
}

test "any two vectors give a frame, even if they're parallel or not finite" (a: Vector, b: Vector) {
  for hint in [b, a, a * 3.0, a + b * 1e-16, Vector.zero()] { expect_frame(along(a, hint)) }
}

type Few = Int where -2 <= it <= 2

// Small whole numbers give the turns of 45 and 60 degrees, at which several namings tie.
test "the frame nearest upright is right-handed, and none of the 24 is nearer" (steps: [Few; 6]) {
  [a, b, c, x, y, z] = steps
  frame = along(vec3(F64(a), F64(b), F64(c)), vec3(F64(x), F64(y), F64(z)))
  nearest = nearest_upright(frame)
  expect_frame(nearest)

  edges = frame.flat_map(axis => [axis, -axis])
  expect nearest.all(axis => edges.has(axis))
  for u in edges {
    for v in edges.filter(edge => edge.dot(u).abs() < 0.5) {
      expect u.x + v.y + u.cross(v).z <= nearest[0].x + nearest[1].y + nearest[2].z + 1e-14
    }
  }
}

test "a frame isn't square if it's empty, stretched, skewed, mirrored or not a number" {
  [u, v, w] = along(vec3(1.0, 2.0, 3.0), vec3(0.0, 1.0, 0.0))
  expect is_square([u, v, w]) and is_square(upright)
  expect not is_square([Vector.zero(); 3])
  for wrong in [u * (1.0 + 1e-12), u + v * 1e-12, -u, u * F64.nan()] {
    expect not is_square([wrong, v, w]) and not is_square([v, w, wrong])
  }
}

test "a frame is as near upright as its turn, however small, whichever way its axes point" {
  degrees = each(1e-200, 1e-9, 1.0, 44.9)
  (cos, sin) = (degrees.to_radians().cos(), degrees.to_radians().sin() * each(1.0, -1.0))
  (first, sign) = (each(0..3), each(1.0, -1.0))
  [x, y, z] = per_axis(i => upright[(first + i) % 3] * sign)
  (u, v) = (x * cos + y * sin, y * cos - x * sin)
  for frame in [[u, v, z], [z, u, v], [v, z, u]] {
    expect is_near_upright(frame, degrees * (1.0 + 1e-14))
    expect not is_near_upright(frame, degrees * (1.0 - 1e-14))
  }
}
