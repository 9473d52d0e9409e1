// Groups points in the ticket's own words, by trying every pair.

import ./samples { Point }

// Larger groups come first, and a tie goes to the one whose first point comes earlier.
pub fn slow_groups(points: [Point], members: [Int], gap: F64) -> List<List<Int>> {
  var groups = List<List<Int>>(), left = members.list()
  while not left.is_empty() {
    var group: List<Int> = [left.remove(0)], done = 0
    while done < group.size {
      from = points[group[done]]
      group.extend(left.filter(index => (points[index] - from).length() <= gap))
      left.retain(index => (points[index] - from).length() > gap)
      done += 1
    }

    place = groups.count(earlier => earlier.size >= group.size)
    groups.insert(place, group.sorted())
  }

  groups
}
