import vectors { vec3 }

test "small turns bring a box that's askew back onto a brick or a plank" {
  size = each(vec3(1.0, 1.0, 1.0), vec3(3.0, 2.0, 1.0), vec3(100.0, 5.0, 0.01))
  corners = List.filled_by(8, i => vec3(F64(i % 2), F64(i / 2 % 2), F64(i / 4)).times(size))
  askew = frame.turned(frame.upright, vec3(0.03, each(-0.02, 0.0), 0.04) * (size.z / size.x))
  volume = room(descend(askew, corners, 1e-13), corners, 1e-13)
  expect volume < size.x * size.y * size.z * (1.0 + 1e-9)
}
