// Fits boxes around points in three dimensions.

pub module

import vectors { Vec3 }
import ./shapes/cuboid
import ./shapes/frame

pub type Cuboid = cuboid.Cuboid
pub type Face = cuboid.Face

// Much beyond this, a volume wouldn't fit in an F64.
pub const max_coordinate = 1e100

// Why points were refused. The number is the index of the first point at fault.
pub type Problem = no_points | not_finite(Int) | too_large(Int)

Problem is Shown {
  fn text(self) -> Text {
    match self {
      :no_points => "there are no points to fit around"
      :not_finite(index) => "point {index} has a coordinate that's infinite or not a number"
      :too_large(index) => "point {index} has a coordinate beyond 1e100, so a volume could overflow"
    }
  }
}

// Returns the smallest box around the points whose edges run along x, y and z.
pub fn fit_upright_box<T>(points: [T], position: fn(T) -> Vec3<F64>) -> Cuboid fails Problem {
  positions = points.map(point => position(point))
  check(positions)
  cuboid.around(positions, positions[0], frame.upright)
}

fn check(positions: [Vec3<F64>]) fails Problem {
  if positions.is_empty() { fail :no_points }
  for index, position in positions {
    if not position.is_finite() { fail :not_finite(index) }
    if position.max_abs_component() > max_coordinate { fail :too_large(index) }
  }
}
