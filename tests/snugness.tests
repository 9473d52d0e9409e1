// Compares the fitted boxes with known answers, and with slow searches that share no code with
// them.

import random
import snug
import vectors { vec3 }
import ./model { least_area, width }
import ./samples { GridPoint, Point, Twin, brick, direction, octahedron, on_grid, tilted }

test "flat points get the smallest rectangle" {
  seed = each(0..12)
  var rng = random.new(seed)
  squeeze = each(1.0, 0.01)
  points = List.filled_by(3 + 4 * seed, _ => vec3(rng.normal(), rng.normal() * squeeze, 0.0))
  [length, breadth, _] = snug.fit_box(tilted(points, seed), p => p).shape.dimensions()
  expect (length * breadth / least_area(points) - 1.0).abs() < 1e-9
  expect snug.fit_box(points, p => p).shape.volume() == 0.0
}

test "they get it however short an edge of their outline is" (others: [GridPoint; 5], twin: Twin) {
  flatten = vec3(1.0, 1.0, 0.0)
  points = [Point.zero(), vec3(1.0, 2.0, 0.0)] + on_grid(others).map(p => p.abs().times(flatten))
  for beside in twin.positions() {
    box = snug.fit_box(points + [beside.times(flatten)], p => p).shape
    [length, breadth, _] = box.dimensions()
    expect (length * breadth - least_area(points)).abs() < 1e-9
  }
}

test "straight points get a box as long as they are" {
  points = tilted([3.0, -1.0, 0.5, 9.0].map(x => vec3(x, 1.0, 2.0)), each(0..5))
  [length, breadth, _] = snug.fit_box(points, p => p).shape.dimensions()
  expect (length - 10.0).abs() < 1e-13 and breadth < 1e-13
}

// Every other corner of the unit cube.
const tetrahedron = [
  vec3(0.0, 0.0, 0.0),
  vec3(1.0, 1.0, 0.0),
  vec3(1.0, 0.0, 1.0),
  vec3(0.0, 1.0, 1.0),
]

// This box lies along none of the points' faces or edges, and their spread is the same every way.
test "a regular tetrahedron gets the cube that it was cut from" {
  expect snug.fit_box(tilted(tetrahedron, each(0..20)), p => p).shape.volume() < 1.0 + 1e-9
}

test "it gets no larger a box once its tip is cut off" {
  (base, cut) = (tetrahedron[1..], each(0.1, 0.3, 0.4))
  stump = base.flat_map(corner => [corner, corner * cut])
  expect snug.fit_box(tilted(stump, each(0..20)), p => p).shape.volume() < 1.0 + 1e-9
}

// How far along its edges a corner is cut off, in percent.
type Cut = Int where 0 <= it <= 45

// The cube rests on what's left of the six edges, and on none of the faces.
test "however its corners are cut and however it lies, its box is no larger than that cube" (
  cuts: [Cut; 4],
  tilt: u8,
) {
  var points = List<Point>()
  for i, corner in tetrahedron {
    for other in tetrahedron {
      if other != corner { points.push(corner.mix(other, F64(cuts[i]) / 100.0)) }
    }
  }

  expect snug.fit_box(tilted(points, tilt), p => p).shape.volume() < 1.0 + 1e-9
}

fn expect_cube(points: [Point], side: F64) {
  fits = snug.compare(points, p => p)
  expect fits.tilted_box.shape.size().all(found => (found / side - 1.0).abs() < 1e-9)
  expect fits.tightest == :tilted_box
}

// Each face of that cube lies along an edge. A box that lies on a face is 12.5% larger.
test "a regular octahedron gets its cube, along the axes or at any of 300 tilts" {
  expect_cube(octahedron, 4.0 / 3.0)
  expect_cube(octahedron.map(p => p * 10.0 + vec3(100.0, -50.0, 7.0)), 40.0 / 3.0)
  for seed in 0..300 { expect_cube(tilted(octahedron, seed), 4.0 / 3.0) }
}

// The crowd would mislead a fit that only went by the spread.
test "a brick is found around a crowd of points along its diagonal" {
  var rng = random.new(7)
  crowd = List.filled_by(3000, _ => {
    along = 0.9 * rng.float()
    vec3(5.0 * along + 0.4 * rng.float(), 3.0 * along + 0.2 * rng.float(), 2.0 * along + 0.1)
  })

  fit = snug.fit_box(tilted(crowd + brick(5.0, 3.0, 2.0), each(0..3)), p => p)
  expect (fit.shape.volume() - 30.0).abs() < 1e-9
  expect fit.touching == List.filled_by(8, corner => 3000 + corner)
}

test "no box among thousands of random tilts is smaller" {
  (seed, count) = (each(0..3), each(5, 20, 300))
  var rng = random.new(seed * 1000 + count)
  points = List.filled_by(count, _ => vec3(rng.normal() * 2.0, rng.normal(), rng.float()))
  volume = snug.fit_box(points, p => p).shape.volume()
  for _ in 0..2000 {
    u = direction(edit rng)
    v = u.cross(direction(edit rng)).normalize() else continue
    expect volume <= width(points, u) * width(points, v) * width(points, u.cross(v))
  }
}

test "no slight turn makes a box smaller, counting points that the search never sampled" {
  var rng = random.new(each(0..3))
  points = List.filled_by(400, _ => direction(edit rng).times(vec3(3.0, 2.0, 1.0)))
  box = snug.fit_box(points, p => p).shape
  for _ in 0..100 {
    [first, second, _] = box.axes()
    u = (first + direction(edit rng) * 1e-5).normalize() else continue
    v = u.cross(second + direction(edit rng) * 1e-5).normalize() else continue
    turned = width(points, u) * width(points, v) * width(points, u.cross(v))
    expect box.volume() <= turned * (1.0 + 1e-9)
  }
}

// A smallest box has two faces that lie along an edge of the hull (O'Rourke, 1985), which makes
// eight contacts. Its three degrees of freedom allow one more, unless the points are specially
// placed.
test "every point that holds a box up is listed as touching, and not only one for each face" {
  var rng = random.new(each(0..5))
  points = List.filled_by(300, _ => direction(edit rng).times(vec3(3.0, 2.0, 1.0)))
  fit = snug.fit_box(points, p => p)
  expect 8 <= fit.touching.size <= 9
}
