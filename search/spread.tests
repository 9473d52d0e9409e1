import vectors { vec3 }

test "the axes of a cross are found, longest first" {
  arms = frame.along(vec3(1.0, each(-2.0, 0.0, 1.0), 3.0), vec3(each(0.0, 5.0), 1.0, 0.0))
  middle = vec3(7.0, 8.0, 9.0)
  points = [(1, 5.0), (2, 2.0), (0, 1.9)].flat_map(((arm, length)) => {
    [middle + arms[arm] * length, middle - arms[arm] * length]
  })

  axes = principal_axes(points)
  for i, arm in [1, 2, 0] { expect axes[i].cross(arms[arm]).length() < 1e-12 }
}
