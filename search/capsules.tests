import ../tests/samples { GridPoint, Placement, on_grid, placed }
import ./boxes
import ./distinct { Distinct }

test "the search's own ends are always used" (
  first: GridPoint,
  rest: List<GridPoint>,
  placement: Placement,
) {
  points = placed(on_grid([first] + rest), placement)
  cloud = Cloud(Distinct(points).positions)
  box = cuboid.around(points, cloud.origin, boxes.best_frame(cloud))
  expect best_ends(cloud, box) == propose(cloud, box)
}

test "even a segment that isn't a number has a support" {
  lost = Segment { start: Vector.zero(), end: Vector.zero() * F64.nan() }
  expect supports(lost, [Vector.zero()]) == [Vector.zero()]
}
