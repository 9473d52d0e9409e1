fn expect_frame(frame: Frame) {
  [u, v, w] = frame
  expect (u.length() - 1.0).abs() < 1e-14 and (v.length() - 1.0).abs() < 1e-14
  expect u.dot(v).abs() < 1e-14 and (u.cross(v) - w).length() < 1e-14
}

test "any two vectors give a frame, even if they're parallel or not finite" (a: Vector, b: Vector) {
  for hint in [b, a, a * 3.0, a + b * 1e-16, Vector.zero()] { expect_frame(along(a, hint)) }
}

type Few = Int where -2 <= it <= 2

// Small whole numbers give the turns of 45 and 60 degrees, at which several namings tie.
test "the frame nearest upright is right-handed, and none of the 24 is nearer" (steps: [Few; 6]) {
  [a, b, c, x, y, z] = steps
  frame = along(vec3(F64(a), F64(b), F64(c)), vec3(F64(x), F64(y), F64(z)))
  nearest = nearest_upright(frame)
  expect_frame(nearest)

  edges = frame.flat_map(axis => [axis, -axis])
  expect nearest.all(axis => edges.has(axis))
  for u in edges {
    for v in edges.filter(edge => edge.dot(u).abs() < 0.5) {
      expect u.x + v.y + u.cross(v).z <= nearest[0].x + nearest[1].y + nearest[2].z + 1e-14
    }
  }
}
