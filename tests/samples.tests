// Points for the tests. None of this uses the package's own geometry.

import math { pi }
import random { Rng }
import vectors { Vec3, vec3 }

pub type Point = Vec3<F64>

// A generated point. The grid is small, so that ties, repeats and flat sets come up often.
pub data GridPoint { x: Step, y: Step, z: Step }
pub type Step = Int where -4 <= it <= 4

// Where a generated set is put. It's stretched along each axis, tilted, moved and then scaled.
pub data Placement {
  stretch: [Exponent; 3],
  tilt: u8?,
  distance: Exponent?,
  scale: Int where -320 <= it <= 80,
}

pub type Exponent = Int where -9 <= it <= 9

pub fn on_grid(grid: [GridPoint]) -> List<Point> {
  grid.map(p => vec3(F64(p.x), F64(p.y), F64(p.z)))
}

pub fn placed(original: [Point], placement: Placement) -> List<Point> {
  [x, y, z] = placement.stretch
  var points = original.map(point => point.times(vec3(ten(x), ten(y), ten(z))))
  if placement.tilt is some(seed) { points = tilted(points, seed) }
  shift = vec3(0.3, -0.7, 0.9) * (placement.distance.map(n => ten(n)) else 0.0)
  points.map(point => (point + shift) * ten(placement.scale))
}

// A second point beside one at zero, where floats can be far closer than the cloud's rounding.
pub data Twin { toward: GridPoint, gap: Int where -323 <= it <= -20 }

// Where to try the twin: at its own gap, and at those whose squares have almost no digits left.
pub fn Twin.positions(self) -> List<Point> {
  [@gap, -162, -160, -158, -156].map(gap => on_grid([@toward])[0].abs() * ten(gap))
}

fn ten(exponent: Int) -> F64 { (10.0).pow(F64(exponent)) }

// Turns the points about zero, by a rotation that the seed picks.
pub fn tilted(points: [Point], seed: Int) -> List<Point> {
  var rng = random.new(seed)
  (first, second) = (direction(edit rng), direction(edit rng))
  points.map(point => mirrored(mirrored(point, first), second))
}

fn mirrored(point: Point, normal: Point) -> Point { point - normal * (2.0 * normal.dot(point)) }

pub type Degrees = Int where 0 <= it <= 45

pub fn about_z(points: [Point], degrees: F64) -> List<Point> {
  (cos, sin) = (degrees.to_radians().cos(), degrees.to_radians().sin())
  points.map(p => vec3(p.x * cos - p.y * sin, p.x * sin + p.y * cos, p.z))
}

pub fn about_x(points: [Point], degrees: F64) -> List<Point> {
  about_z(points.map(p => cycled(p, 2)), degrees).map(p => cycled(p, 1))
}

// Each step moves x to y, y to z and z to x. It's a turn that's free of rounding.
pub fn cycled(point: Point, steps: Int) -> Point {
  [point, vec3(point.z, point.x, point.y), vec3(point.y, point.z, point.x)][steps % 3]
}

pub fn direction(edit rng: Rng) -> Point {
  vec3(rng.normal(), rng.normal(), rng.normal()).normalize() else panic("three zeros in a row")
}

pub fn brick(length: F64, width: F64, height: F64) -> List<Point> {
  List.filled_by(8, i => vec3(F64(i % 2) * length, F64(i / 2 % 2) * width, F64(i / 4) * height))
}

// A brick of 40 by 30 by 20, which stands 1 above the plane z = 0.
pub const carton = brick(40.0, 30.0, 20.0).map(p => p + vec3(0.0, 0.0, 1.0))

pub const octahedron = [
  vec3(1.0, 0.0, 0.0),
  vec3(-1.0, 0.0, 0.0),
  vec3(0.0, 1.0, 0.0),
  vec3(0.0, -1.0, 0.0),
  vec3(0.0, 0.0, 1.0),
  vec3(0.0, 0.0, -1.0),
]

// Two lids seen from above, and two points of the belt between them.
pub const lids: List<Point> = [
  vec3(12.0, 0.0, 2.0),
  vec3(14.0, 0.0, 2.0),
  vec3(14.0, 1.0, 2.0),
  vec3(12.0, 1.0, 2.0),
  vec3(8.0, 1.0, 0.5),
  vec3(8.0, 2.0, -3.0),
  vec3(0.0, 0.0, 3.0),
  vec3(4.0, 3.0, 3.0),
  vec3(2.5, 5.0, 3.0),
  vec3(-1.5, 2.0, 3.0),
]

// The corners of a regular polygon of radius 1, about zero in the plane z = 0.
pub fn polygon(sides: Size) -> List<Point> {
  List.filled_by(sides, i => {
    angle = 2.0 * pi * F64(i) / F64(sides)
    vec3(angle.cos(), angle.sin(), 0.0)
  })
}

// Points on a capsule along z, from 0 to `length`: its two tips, and rings of six.
pub fn pill(length: F64, radius: F64) -> List<Point> {
  var points: List<Point> = [vec3(0.0, 0.0, -radius), vec3(0.0, 0.0, length + radius)]
  for step in 0..6 {
    angle = F64(step * 60).to_radians()
    out = vec3(angle.cos(), angle.sin(), 0.0) * radius
    for z in [0.0, length] { points.push(out + vec3(0.0, 0.0, z)) }
    for z in [-0.6 * radius, length + 0.6 * radius] { points.push(out * 0.8 + vec3(0.0, 0.0, z)) }
  }

  points
}

// How far the points reach along x, y and z.
pub fn ranges(points: [Point]) -> Point {
  var low = points[0], high = points[0]
  for point in points { (low, high) = (low.min(point), high.max(point)) }
  high - low
}

// The rounding as NOTES.md gives it. Tests take their slack from here, and never from the fit that
// they're judging.
pub fn rounding_of(points: [Point]) -> F64 {
  largest = points.flat_map(p => [p.x.abs(), p.y.abs(), p.z.abs()]).max() else panic("no points")
  max(8.0 * F64.epsilon() * largest + 32.0 * F64.epsilon() * ranges(points).length(), 1e-100)
}
