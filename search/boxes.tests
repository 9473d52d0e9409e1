import ../tests/samples { GridPoint, Placement, Twin, on_grid, placed }
import ./distinct { Distinct }

test "the search's own frame is always used" (
  first: GridPoint,
  rest: List<GridPoint>,
  placement: Placement,
) {
  cloud = Cloud(Distinct(placed(on_grid([first] + rest), placement)).positions)
  expect best_frame(cloud) == propose(cloud)
}

test "it's used when two points are almost at one place too" (rest: List<GridPoint>, twin: Twin) {
  points = [frame.Vector.zero()] + on_grid(rest).map(point => point.abs())
  for beside in twin.positions() {
    cloud = Cloud(Distinct(points + [beside]).positions)
    expect best_frame(cloud) == propose(cloud)
  }
}
