// Splits points into the groups that chains of links make.

import ../shapes/frame { Vector }
import ./gap { Gap, Spot }
import ./links

// Groups the members, which are rising indexes of positions. The other positions link nothing.
// Larger groups come first, and a tie goes to the one with the lowest index.
pub fn of(positions: [Vector], members: [Int], gap: Gap) -> List<List<Int>> {
  if members.is_empty() { return [] }

  spots = members.map(index => Spot { position: positions[index], index })
  roots = links.roots(spots, positions.size, gap)
  var groups = members.group_by(index => roots[index]).values()
  groups.sort_by(group => (-group.size, group[0]))
  groups
}
