import snug
import ./samples { GridPoint, Placement, Point, brick, on_grid, placed }

test "repeats that are put in anywhere leave the shapes, and the positions that are named" (
  first: GridPoint,
  rest: List<GridPoint>,
  placement: Placement,
  picks: List<(u8, u8)>,
) {
  points = placed(on_grid([first] + rest), placement)
  var crowd = points.reversed()
  for (pick, place) in picks {
    crowd.insert(Int(place) % (crowd.size + 1), points[Int(pick) % points.size])
  }

  (before, after) = (snug.compare(points, p => p), snug.compare(crowd, p => p))
  expect after.tightest == before.tightest and after.capsule.shape == before.capsule.shape
  expect after.capsule.touching == found_in(crowd, before.capsule.touching.map(i => points[i]))
  for (was, now) in [
    (before.upright_box, after.upright_box),
    (before.tilted_box, after.tilted_box),
  ] {
    expect now.shape.corners() == was.shape.corners() and now.shape.axes() == was.shape.axes()
    expect now.layout == was.layout and now.rounding == was.rounding
    expect now.touching == found_in(crowd, was.touching.map(i => points[i]))
    expect now.shape.faces().all(face => crowd.find(crowd[face.point]) == face.point)
  }
}

// Where each of the positions first comes, in rising order.
fn found_in(points: [Point], positions: [Point]) -> List<Int> {
  positions.map(position => points.find(position) else panic("it's one of the points")).sorted()
}

test "0 and -0 are one position, and the first is named" {
  plus = brick(3.0, 2.0, each(0.0, 1.0))
  minus = plus.map(point => point.map(c => if c == 0.0 { -0.0 } else { c }))
  expect snug.compare(each(plus + minus, minus + plus), p => p) == snug.compare(plus, p => p)
}

// A long list is sorted by another method than a short one.
test "the first at each position is named among thousands of repeats" {
  corners = brick(3.0, 2.0, 1.0).reversed()
  crowd = List.filled_by(5000, i => corners[i % 8])
  expect snug.compare(crowd, p => p) == snug.compare(corners, p => p)
}
