// Groups points in the ticket's own words, by trying every pair.

import ./samples { Point }

// Larger groups come first, and a tie goes to the one whose first point comes earlier.
pub fn slow_groups(points: [Point], members: [Int], gap: F64) -> List<List<Int>> {
  var groups = List<List<Int>>(), left = members.list()
  while not left.is_empty() {
    var group: List<Int> = [left.remove(0)], done = 0
    while done < group.size {
      from = points[group[done]]
      group.extend(left.filter(index => are_linked(points[index], from, gap)))
      left.retain(index => not are_linked(points[index], from, gap))
      done += 1
    }

    place = groups.count(earlier => earlier.size >= group.size)
    groups.insert(place, group.sorted())
  }

  groups
}

// A distance that misses the gap by rounding may go either way. Comparing squares sends it the same
// way as the package does, so that tests can ask for the very same groups.
fn are_linked(a: Point, b: Point, gap: F64) -> Bool { (a - b).length_squared() <= gap * gap }
