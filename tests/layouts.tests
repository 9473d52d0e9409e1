import random
import snug { Layout }
import vectors { vec3 }
import ./samples { GridPoint, Placement, Point, Twin, brick, on_grid, placed, tilted }

// This is exact, since the coordinates are small whole numbers.
fn exact_layout(points: [Point]) -> Layout {
  edges = points.map(point => point - points[0])
  first = edges.first_where(edge => edge.length() > 0.0) else return :single_point
  second = edges.first_where(edge => first.cross(edge).length() > 0.0) else return :straight
  if edges.all(edge => first.cross(second).dot(edge) == 0.0) { :flat } else { :solid }
}

type Few = Int where -2 <= it <= 2

// Points that were drawn one by one would nearly always be solid, so these are sums of up to three
// edges. The placement is mild enough that rounding can't flatten a solid.
test "the label is the exact one, however the points are tilted, stretched or moved" (
  edges: [GridPoint; 3],
  steps: List<[Few; 3]>,
  stretch: [Few; 3],
  tilt: u8?,
  distance: Few,
) {
  used = each(0..=3)
  vectors = on_grid(edges)
  points = ([[0, 0, 0]] + steps).map(step => {
    var point = Point.zero()
    for i in 0..used { point += vectors[i] * F64(step[i]) }
    point
  })

  placement = Placement { stretch: [stretch[0], stretch[1], stretch[2]], tilt, distance, scale: 0 }
  expect snug.fit_box(placed(points, placement), p => p).layout == exact_layout(points)
}

// No coordinate is negative, so the gap survives being measured from the cloud's lowest corner.
test "a point that's within the rounding of another doesn't change the label" (
  others: [GridPoint; 4],
  twin: Twin,
) {
  points = [Point.zero(), vec3(1.0, 2.0, 3.0)] + on_grid(others[..each(0, 1, 4)]).map(p => p.abs())
  for beside in twin.positions() {
    expect snug.fit_box(points + [beside], p => p).layout == exact_layout(points)
  }
}

test "many rounded points in a plane or on a line keep their label, near zero or far from it" {
  seed = each(0..4)
  (width, layout) = each((0.0, Layout.straight), (1e-5, Layout.flat), (1.0, Layout.flat))
  shift = vec3(1.0, -2.0, 3.0) * each(0.0, 1e7)
  var rng = random.new(seed)
  points = List.filled_by(500, _ => vec3(rng.normal(), rng.normal() * width, 0.0))
  expect snug.fit_box(tilted(points, seed), point => point + shift).layout == layout
}

test "a foil is solid and a hair is too" {
  points = tilted(brick(1.0, each(1.0, 1e-12), 1e-12), each(0..5))
  expect snug.fit_box(points, p => p).layout == :solid
}

test "a tolerance lets noisy points be flat, straight or single, and leaves the box alone" {
  points = tilted(brick(10.0, 0.1, 0.001), 1)
  (tolerance, layout) = each(
    (0.0009, Layout.solid),
    (0.0011, Layout.flat),
    (0.11, Layout.straight),
    (11.0, Layout.single_point),
  )

  fit = snug.fit_box(points, p => p, tolerance)
  expect fit.layout == layout and fit.rounding < 1e-12
  expect fit.shape == snug.fit_box(points, p => p).shape
}

test "one point gets a box of no size, whose every face names it" {
  fit = snug.fit_box([vec3(1.0, 2.0, 3.0); 3], p => p)
  expect fit.layout == :single_point and fit.touching == [0]
  expect fit.shape.center() == vec3(1.0, 2.0, 3.0) and fit.shape.size() == [0.0, 0.0, 0.0]
  expect fit.shape.faces().all(face => face.point == 0)
}

// The upright box of each has sides just over the rounding, and so takes less room than the true
// one.
test "a line or a ribbon that's barely wider than the rounding keeps its label" {
  start = vec3(1.0, 1.0, 1.0)
  step = F64(each(9..20)) * F64.epsilon()
  pair = [start, start + vec3(step, step, each(0.0, step))]
  expect snug.fit_box(pair, p => p).layout == :straight

  ribbon = [0.0, 1.0].flat_map(x => [vec3(x, 0.0, 0.0), vec3(x, 5.0 * step, 5.0 * step)])
  expect snug.fit_box(ribbon, p => p).layout == :flat
}
