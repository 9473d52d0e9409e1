import ../tests/samples { GridPoint, Placement, on_grid, placed }
import ./distinct { Distinct }

test "the search's own frame is always used" (
  first: GridPoint,
  rest: List<GridPoint>,
  placement: Placement,
) {
  cloud = Cloud(Distinct(placed(on_grid([first] + rest), placement)).positions)
  expect best_frame(cloud) == propose(cloud)
}
