import vectors { vec3 }

test "a capsule is measured from its segment, and has round ends" {
  points = [vec3(3.0, 0.0, 0.5), vec3(1.0, 1.0, 0.0)]
  capsule = around(points, vec3(1.0, 0.0, 0.0), vec3(5.0, 0.0, 0.0))
  expect capsule.radius == 1.0 and capsule.center() == vec3(3.0, 0.0, 0.0)
  expect capsule.segment_length() == 4.0 and capsule.full_length() == 6.0
  expect capsule.axis() == vec3(1.0, 0.0, 0.0)
  expect (capsule.volume() - 16.755160819145562).abs() < 1e-12
  expect capsule.contains(vec3(6.0, 0.0, 0.0)) and capsule.contains(vec3(0.0, 0.0, 0.0))
  expect not capsule.contains(vec3(5.8, 0.8, 0.0)) and not capsule.contains(vec3(0.2, 0.0, 0.8))
  expect capsule.clearance(points[0]) == 0.5 and capsule.clearance(vec3(8.0, 4.0, 0.0)) == -4.0
}

test "a capsule whose ends meet is a ball" {
  ball = around([vec3(0.0, 3.0, 4.0)], Vector.zero(), Vector.zero())
  expect ball.radius == 5.0 and ball.axis() is none and ball.full_length() == 10.0
}

test "a capsule's axis is a unit vector, however near its ends are" {
  end = vec3(3.0, 0.0, 4.0) * each(1.0, 1e-160, 1e-300)
  axis = around([end], Vector.zero(), end).axis() else panic("the ends differ")
  expect (axis - vec3(0.6, 0.0, 0.8)).length() < 1e-15
}
