// Holds generated scans to the rules, applied one point at a time.

import random
import snug { Cuboid, Fit, Floor, Scan }
import ./model { slow_groups }
import ./samples { GridPoint, Point, on_grid, tilted }

// A generated scan. Its lengths are in halves of the grid's step, so that many are exact ties.
data Request {
  first: GridPoint,
  rest: List<GridPoint>,
  tilt: u8?,
  gap: Int where 1 <= it <= 12,
  fewest: Int where 1 <= it <= 4,
  tolerance: Int where 0 <= it <= 3,
  // There's no floor if up is zero.
  up: GridPoint,
  spot: GridPoint,
  margin: Int where 0 <= it <= 2,
}

fn halves(count: Int) -> F64 { F64(count) / 2.0 }

fn Request.points(self) -> List<Point> {
  points = on_grid([@first, @first] + @rest + @rest)
  if @tilt is some(seed) { tilted(points, seed) } else { points }
}

fn Request.floor(self) -> Floor? {
  (spot, up) = (on_grid([@spot])[0], on_grid([@up])[0])
  if up == Point.zero() { none } else { Floor { spot: spot - up, up, margin: halves(@margin) } }
}

fn Request.scan(self, points: [Point]) -> Scan {
  snug.measure_scan(points, p => p, halves(@gap), @fewest, @floor(), halves(@tolerance))
}

test "each position is where the rules put it" (request: Request) {
  points = request.points()
  firsts = List.filled_by(points.size, i => i).filter(i => not points[..i].has(points[i]))
  scan = request.scan(points)
  expect scan.floor_points == firsts.filter(i => {
    floor = request.floor() else return false
    excess = floor.up.dot(points[i] - floor.spot) / floor.up.length() - floor.margin

    // A height that's at the margin, but for rounding, may go either way.
    if excess.abs() < 1e-14 { scan.floor_points.has(i) } else { excess < 0.0 }
  })

  raised = firsts.filter(i => not scan.floor_points.has(i))
  groups = slow_groups(points, raised, halves(request.gap))
  expect scan.things.map(thing => thing.indexes) == groups.filter(g => g.size >= request.fewest)
  expect scan.strays == firsts.filter(i => groups.any(g => g.has(i) and g.size < request.fewest))
}

// The fit is the one that the thing's own points get, but its indexes are into the whole scan.
fn expect_same_box(fit: Fit<Cuboid>, alone: Fit<Cuboid>, own: [Int]) {
  expect fit.layout == alone.layout and fit.rounding == alone.rounding
  expect fit.touching == alone.touching.map(i => own[i])
  expect fit.shape.corners() == alone.shape.corners() and fit.shape.size() == alone.shape.size()
  expect fit.shape.faces().list()
    == alone.shape.faces().map(face => snug.Face { ..face, point: own[face.point] })
}

test "each thing has the comparison that its points get alone" (request: Request) {
  points = request.points()
  for thing in request.scan(points).things {
    positions = thing.indexes.map(i => points[i])
    own = List.filled_by(points.size, i => i).filter(i => positions.has(points[i]))
    fits = thing.comparison
    alone = snug.compare(own.map(i => points[i]), p => p, halves(request.tolerance))

    expect_same_box(fits.upright_box, alone.upright_box, own)
    expect_same_box(fits.tilted_box, alone.tilted_box, own)
    expect fits.capsule
      == Fit { ..alone.capsule, touching: alone.capsule.touching.map(i => own[i]) }
    expect fits.tightest == alone.tightest
    for point in positions {
      expect fits.upright_box.shape.contains(point) and fits.tilted_box.shape.contains(point)
      expect fits.capsule.shape.contains(point)
    }
  }
}

test "repeats change nothing in a scan" (request: Request, picks: List<u8>) {
  points = request.points()
  repeats =
    picks.map(pick => points[Int(pick) % points.size].map(c => if c == 0.0 { -c } else { c }))
  expect request.scan(points + repeats) == request.scan(points)
}

fn positions_at(indexes: [Int], points: [Point]) -> List<Point> {
  indexes.map(i => points[i]).sorted_by(p => (p.x, p.y, p.z))
}

test "reordering moves no position to another group" (request: Request, seed: u8) {
  points = request.points()
  var rng = random.new(seed), shuffled = copy points
  rng.shuffle(edit shuffled)

  (before, after) = (request.scan(points), request.scan(shuffled))
  expect positions_at(after.strays, shuffled) == positions_at(before.strays, points)
  expect positions_at(after.floor_points, shuffled) == positions_at(before.floor_points, points)
  expect after.things.size == before.things.size
  things = before.things.map(thing => positions_at(thing.indexes, points))
  expect after.things.all(thing => things.has(positions_at(thing.indexes, shuffled)))
}
