// Slow, plain ways to work out the package's answers. They share no code with it.

import vectors { vec3 }
import ./samples { Point }

// Groups the points by trying every pair. Larger groups come first, and a tie goes to the one whose
// first point comes earlier.
pub fn slow_groups(points: [Point], members: [Int], gap: F64) -> List<List<Int>> {
  var groups = List<List<Int>>(), left = members.list()
  while not left.is_empty() {
    var group: List<Int> = [left.remove(0)], done = 0
    while done < group.size {
      from = points[group[done]]
      group.extend(left.filter(index => are_linked(points[index], from, gap)))
      left.retain(index => not are_linked(points[index], from, gap))
      done += 1
    }

    place = groups.count(earlier => earlier.size >= group.size)
    groups.insert(place, group.sorted())
  }

  groups
}

// A distance that misses the gap by rounding may go either way. Comparing squares sends it the same
// way as the package does, so that tests can ask for the very same groups.
fn are_linked(a: Point, b: Point, gap: F64) -> Bool { (a - b).length_squared() <= gap * gap }

pub fn width(points: [Point], axis: Point) -> F64 {
  var low = F64.infinity(), high = -F64.infinity()
  for point in points {
    (low, high) = (min(low, axis.dot(point)), max(high, axis.dot(point)))
  }

  high - low
}

// Tries a side along every pair of points, which have to be in the plane z = 0.
pub fn least_area(points: [Point]) -> F64 {
  var least = F64.infinity()
  for i, a in points {
    for b in points[..i] {
      side = (b - a).normalize() else continue
      least = min(least, width(points, side) * width(points, vec3(-side.y, side.x, 0.0)))
    }
  }

  least
}

// The first point at each position that's within the margin of a surface.
pub fn firsts_within(points: [Point], margin: F64, clearance: fn(Point) -> F64) -> List<Int> {
  var indexes = List<Int>()
  for index, point in points {
    if clearance(point) <= margin and not points[..index].has(point) { indexes.push(index) }
  }

  indexes
}
