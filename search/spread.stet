// Finds the directions in which points spread most and least (principal component analysis).

import ../shapes/frame { Frame, Vector }

// Each sweep about doubles the correct digits, and a 3 by 3 matrix has them all by the fifth.
const sweeps = 8

// Returns a frame whose first axis has the greatest spread, and whose last has the least.
pub fn principal_axes(points: [Vector]) -> Frame {
  require not points.is_empty()

  scatter = scatter_matrix(points)

  // Jacobi's method turns each pair of axes until the points show no correlation between them.
  var axes = frame.upright
  for _ in 0..sweeps {
    for (i, j) in [(0, 1), (0, 2), (1, 2)] {
      (u, v) = (axes[i], axes[j])
      difference = covariance(scatter, u, u) - covariance(scatter, v, v)
      angle = 0.5 * (2.0 * covariance(scatter, u, v)).atan2(difference)
      axes[i] = u * angle.cos() + v * angle.sin()
      axes[j] = v * angle.cos() - u * angle.sin()
    }
  }

  axes.sort_by(axis => -covariance(scatter, axis, axis))
  frame.along(axes[0], axes[1])
}

// The rows of the covariance matrix, times the number of points.
fn scatter_matrix(points: [Vector]) -> [Vector; 3] {
  var total = Vector.zero()
  for point in points { total += point }
  mean = total / F64(points.size)

  var rows = [Vector.zero(); 3]
  for point in points {
    offset = point - mean
    for i in 0..3 { rows[i] += offset * offset.component(i) }
  }

  rows
}

fn covariance(scatter: [Vector; 3], u: Vector, v: Vector) -> F64 {
  u.dot(scatter[0] * v.x + scatter[1] * v.y + scatter[2] * v.z)
}
