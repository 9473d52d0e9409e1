// Symmetric solids. Starts that lie on their faces are much alike, and may all lead to the same
// wrong box.

import snug
import vectors { vec3 }
import ./samples { GridPoint, Point, brick, cycled, octahedron, on_grid, tilted }

// Each volume is the least that thousands of random starts led to, rounded up.
table Solid            | least_volume: F64 {
  cube                 | 8.0
  octahedron           | 2.3703704
  cuboctahedron        | 8.0
  rhombic_dodecahedron | 32.0
  dodecahedron         | 30.3108351
  icosahedron          | 33.8885439
}

const golden = (1.0 + (5.0).sqrt()) / 2.0

fn corners_of(solid: Solid) -> List<Point> {
  match solid {
    :cube => images(vec3(1.0, 1.0, 1.0))
    :octahedron => octahedron.list()
    :cuboctahedron => images(vec3(1.0, 1.0, 0.0))
    :rhombic_dodecahedron => corners_of(:cube) + images(vec3(2.0, 0.0, 0.0))
    :dodecahedron => corners_of(:cube) + images(vec3(1.0 / golden, golden, 0.0))
    :icosahedron => images(vec3(1.0, golden, 0.0))
  }
}

// The corner with every choice of signs, and with its coordinates rotated.
fn images(corner: Point) -> List<Point> {
  brick(2.0, 2.0, 2.0)
    .map(signs => corner.times(signs - vec3(1.0, 1.0, 1.0)))
    .flat_map(p => [p, cycled(p, 1), cycled(p, 2)])
}

// The size is `tenths` of the power of ten `scale`, and the distance from zero is in sizes.
data Pose {
  tilt: u16?,
  tenths: Int where 10 <= it <= 99,
  scale: Int where -90 <= it <= 90,
  distance: u16,
}

// The volume of the fitted box, as if the points still had their own size.
fn volume_at(points: [Point], pose: Pose) -> F64 {
  size = F64(pose.tenths) / 10.0 * (10.0).pow(F64(pose.scale))
  shift = vec3(0.3, -0.7, 0.9) * F64(pose.distance)
  turned = if pose.tilt is some(seed) { tilted(points, seed) } else { points.list() }
  snug.fit_box(turned, p => (p + shift) * size).shape.volume() / size.powi(3)
}

test "a symmetric solid gets its smallest box, at any size, tilt and place" (pose: Pose) {
  for solid in Solid.all {
    expect volume_at(corners_of(solid), pose) <= solid.least_volume * (1.0 + 1e-8)
  }
}

test "an octahedron gets it whatever other points of its surface are given" (
  toward: List<GridPoint>,
  pose: Pose,
) {
  directions = on_grid(toward).filter(p => p != Point.zero())
  surface = directions.map(p => p / (p.x.abs() + p.y.abs() + p.z.abs()))
  volume = volume_at(octahedron + surface, pose)
  expect volume <= Solid.octahedron.least_volume * (1.0 + 1e-8)
}
