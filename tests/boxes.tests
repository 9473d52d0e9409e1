import snug { Cuboid }
import vectors { vec3 }
import ./samples {
  GridPoint, Placement, Point, brick, on_grid, placed, polygon, ranges, rounding_of, tilted,
}

test "a tilted brick gets its own dimensions" {
  box = snug.fit_box(tilted(brick(2.0, 7.0, 3.0), each(0..10)), p => p).shape
  for i, side in [7.0, 3.0, 2.0] { expect (box.dimensions()[i] - side).abs() < 1e-12 }
}

test "a box names the points that touch it, and only the first at each position" {
  corners = brick(4.0, 3.0, 2.0)
  (inside, on_face, near_face) = (vec3(1.0, 1.0, 1.0), vec3(1.0, 1.0, 2.0), vec3(1.0, 1.0, 1.999))
  points = tilted([inside, on_face, near_face, on_face] + corners + corners, each(0..5))
  expect snug.fit_box(points, p => p).touching == [1, 4, 5, 6, 7, 8, 9, 10, 11]
  expect snug.fit_box(points, p => p, 0.01).touching == [1, 2, 4, 5, 6, 7, 8, 9, 10, 11]
}

test "a box that gains nothing by tilting stays exactly upright" {
  points = brick(2.0, each(2.0, 0.3, 0.0), each(2.0, 0.0))
  expect snug.fit_box(points, p => p).shape == snug.fit_upright_box(points, p => p)
}

test "a slightly tilted box has axes near x, y and z" {
  points =
    brick(1.0, 2.0, 5.0).map(p => vec3(p.x * 0.96 - p.z * 0.28, p.y, p.x * 0.28 + p.z * 0.96))
  axes = snug.fit_box(points, p => p).shape.axes()
  for i, axis in [vec3(0.96, 0.0, 0.28), vec3(0.0, 1.0, 0.0), vec3(-0.28, 0.0, 0.96)] {
    expect (axes[i] - axis).length() < 1e-12
  }
}

test "a box holds its points, rests on them, and is no larger than upright" (
  first: GridPoint,
  rest: List<GridPoint>,
  placement: Placement,
) {
  points = placed(on_grid([first] + rest), placement)
  fit = snug.fit_box(points, p => p)
  expect points.all(point => fit.shape.contains(point))
  rounding = rounding_of(points)
  expect_true_box(fit.shape, points, rounding)

  expect fit.shape.faces().all(face => fit.touching.has(face.point))

  upright = ranges(points).map(side => max(side, rounding))
  expect fit.shape.volume() <= upright.x * upright.y * upright.z
}

type Sides = Int where 3 <= it <= 200

// Many tilts tie around a round thing, so the search runs long and keeps whatever rounding favors.
test "a disc's or a drum's box is as true as any, however long the search goes on" (
  sides: Sides,
  height: u8,
  tilt: u8?,
) {
  var points = polygon(sides).flat_map(p => [p, p + vec3(0.0, 0.0, F64(height) / 100.0)])
  if tilt is some(seed) { points = tilted(points, seed) }
  expect_true_box(snug.fit_box(points, p => p).shape, points, rounding_of(points))
}

// Checks the box as a caller would rebuild it, from its center, axes and size.
fn expect_true_box(box: Cuboid, points: [Point], rounding: F64) {
  // An axis's error counts twice, in measuring and in rebuilding. So this uses half of the 32
  // epsilons that the rounding allows for each unit of length.
  slack = 8.0 * F64.epsilon()
  [u, v, w] = box.axes()
  for axis in box.axes() { expect (axis.length() - 1.0).abs() < slack }
  expect u.dot(v).abs() < slack and (u.cross(v) - w).length() < slack

  for i, axis in box.axes() {
    expect points.all(p => axis.dot(p - box.center()).abs() <= box.size()[i] / 2.0 + rounding)
  }

  for face in box.faces() {
    expect face.normal.dot(points[face.point] - face.center).abs() <= rounding
    expect points.all(point => face.normal.dot(point - face.center) <= rounding)
  }
}

test "repeats and order don't change a box" (
  first: GridPoint,
  rest: List<GridPoint>,
  placement: Placement,
  picks: List<u8>,
) {
  points = placed(on_grid([first] + rest), placement)
  repeats = picks.map(pick => points[Int(pick) % points.size])
  fit = snug.fit_box(points, p => p)
  expect snug.fit_box(points + repeats, p => p) == fit
  expect snug.fit_box(repeats + points.reversed(), p => p).shape.corners() == fit.shape.corners()
}

// Turning a unit cube by a small angle adds twice that angle to its upright box's volume.
test "a box only tilts to save more than one part in 10^12" {
  (angle, tilts) = each((4e-13, false), (6e-13, true))
  points = brick(1.0, 1.0, 1.0).map(p => vec3(p.x - p.y * angle, p.y + p.x * angle, p.z))
  expect (snug.fit_box(points, p => p).shape != snug.fit_upright_box(points, p => p)) == tilts
}

// The square of a gap this small has only a few digits left.
test "a point right beside another leaves a card flat and a rod thin" {
  twin = vec3(0.0, (10.0).powi(each(-162..=-155)), 0.0)
  card = [Point.zero(), twin, vec3(1.0, 1.0, 1.0), vec3(0.0, 5.0, 5.0)]
  fits = snug.compare(card, p => p)
  expect fits.tilted_box.layout == :flat and fits.tightest == :tilted_box

  tip = vec3(100.0, 100.0, 100.0)
  rod = [Point.zero(), twin, tip, tip + vec3(0.0, 1.0, 0.0), tip + vec3(0.0, 0.0, 1.0)]
  expect snug.fit_box(rod, p => p).shape.volume() < 100.0 + 1e-9
}
