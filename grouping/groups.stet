// Splits points into the groups that chains of links make.

import ../shapes/frame { Vector }
import ../shapes/ranges { is_within }
import ./gap { Gap, Spot }
import ./links
import ./tree { Tree }

part proofs/classes

// Returns the groups that have at least `fewest` members, and the members of all the others.
pub fn sift(
  positions: [Vector],
  members: [Int],
  gap: Gap,
  fewest: Int,
) -> (List<List<Int>>, List<Int>) {
  proved require every position in positions { is_within(position, 1e100) }
  proved require rises(members), every index in members { 0 <= index < positions.size }

  claim share_out(result.0, result.1, members)
  claim are_sifted(result.0, result.1, positions, members, gap, fewest)

  groups = of(positions, members, gap)
  (large, rest) = split_by_size(groups, fewest)
  prove every group in large { is_group(group, positions, members, gap) }
  (large, rest)
}

fn split_by_size(groups: [List<Int>], fewest: Int) -> (List<List<Int>>, List<Int>) {
  proved require are_disjoint(groups), are_in_order(groups), every group in groups { rises(group) }

  claim are_disjoint(result.0) and are_in_order(result.0) and rises(result.1)
  claim identical(result.0, groups.filter(group => group.size >= fewest))
  claim every index: Int {
    result.1.has(index) == any group in groups { group.size < fewest and group.has(index) }
  }

  small = groups.filter(group => group.size < fewest)
  proof flattening_repeats_nothing(small)
  var rest = small.flatten()
  rest.sort_by_int(index => index)
  (groups.filter(group => group.size >= fewest), rest)
}

// Groups the members, which are rising indexes of positions. The other positions link nothing.
// Larger groups come first, and a tie goes to the one with the lowest index.
fn of(positions: [Vector], members: [Int], gap: Gap) -> List<List<Int>> {
  proved require every position in positions { is_within(position, 1e100) }
  proved require rises(members), every index in members { 0 <= index < positions.size }

  claim every group in result { is_group(group, positions, members, gap) }
  claim every index in members {
    any group in result { group.has(index) }
  }

  claim are_in_order(result) and are_disjoint(result)

  if members.is_empty() { return [] }

  roots = roots_of(positions, members, gap)
  groups = gathered(members, roots)
  prove every group in groups { is_group(group, positions, members, gap) } by {
    a_class_is_a_group(group, roots, positions, members, gap)
  }

  groups
}

fn roots_of(positions: [Vector], members: [Int], gap: Gap) -> List<Int> {
  proved require every position in positions { is_within(position, 1e100) }
  proved require members.size > 0, every index in members { 0 <= index < positions.size }

  claim result.size == positions.size and follows_links(result, positions, members, gap)

  spots = members.map(index => Spot(positions[index], index))
  tree = Tree(spots)
  roots = links.roots(tree, positions.size, gap)
  proof spots_stand_for_members(roots, tree.spots, positions, members, gap)
  roots
}

// Lists the members that have each root.
fn gathered(members: [Int], roots: [Int]) -> List<List<Int>> {
  proved require rises(members), every index in members { 0 <= index < roots.size }

  claim every group in result { is_class(group, members, roots) }
  claim every index in members {
    any group in result { group.has(index) }
  }

  claim are_in_order(result) and are_disjoint(result)

  by_root = members.group_by(index => roots[index])
  prove every root, group in by_root {
    group.size > 0 and identical(group, members.filter(index => roots[index] == root))
  }

  prove every root, group in by_root { is_class(group, members, roots) and roots[group[0]] == root }
  prove every index in members {
    by_root.get(roots[index]) is some(group) and group.has(index)
  }

  var groups = by_root.values()
  prove every group in groups { is_class(group, members, roots) }
  prove every index in members {
    any group in groups { group.has(index) }
  }

  prove every j in 0..groups.size {
    every i in 0..j { groups[i][0] != groups[j][0] }
  }

  groups.sort_by(group => (-group.size, group[0]))
  prove every group in groups { is_class(group, members, roots) }
  prove every j in 0..groups.size {
    every i in 0..j { groups[i][0] != groups[j][0] }
  }

  groups
}

// Each member is in one of the groups or else among the rest, and nothing else is in either.
pub spec fn share_out(groups: [List<Int>], rest: [Int], members: [Int]) -> Bool {
  are_disjoint(groups)
    and is_drawn_from(rest, members)
    and (every group in groups { group.size > 0 and is_drawn_from(group, members) })
    and every index in members {
      rest.has(index) != any group in groups { group.has(index) }
    }
}

// The large groups have at least `fewest` members, and each of the rest is in a smaller group.
pub spec fn are_sifted(
  large: [List<Int>],
  rest: [Int],
  positions: [Vector],
  members: [Int],
  gap: Gap,
  fewest: Int,
) -> Bool {
  opaque
  are_in_order(large)
    and (every group in large {
      group.size >= fewest and is_group(group, positions, members, gap)
    })
    and every index in rest {
      any group: List<Int> {
        group.has(index) and group.size < fewest and is_group(group, positions, members, gap)
      }
    }
}

// No link leads out of the group, and it can't be split without cutting one.
pub spec fn is_group(group: [Int], positions: [Vector], members: [Int], gap: Gap) -> Bool {
  group.size > 0
    and is_drawn_from(group, members)
    and cuts_no_link(group, positions, members, gap)
    and is_connected(group, positions, members, gap)
}

pub spec fn is_connected(group: [Int], positions: [Vector], members: [Int], gap: Gap) -> Bool {
  opaque
  every side: List<Int> {
    if cuts_no_link(side, positions, members, gap) {
      every a in group {
        every b in group { side.has(a) == side.has(b) }
      }
    }
  }
}

// Of any two members that are linked, the side has both or neither.
pub spec fn cuts_no_link(side: [Int], positions: [Vector], members: [Int], gap: Gap) -> Bool {
  opaque
  every a in members {
    every b in members {
      if are_linked(a, b, positions, gap) { side.has(a) == side.has(b) }
    }
  }
}

pub spec fn are_linked(a: Int, b: Int, positions: [Vector], gap: Gap) -> Bool {
  0 <= a < positions.size and 0 <= b < positions.size and gap.links(positions[a], positions[b])
}

pub spec fn rises(indexes: [Int]) -> Bool { indexes.strictly_sorted((a, b) => a < b) }

pub spec fn is_drawn_from(indexes: [Int], members: [Int]) -> Bool {
  rises(indexes) and every index in indexes { members.has(index) }
}

pub spec fn are_disjoint(groups: [List<Int>]) -> Bool {
  every j in 0..groups.size {
    every i in 0..j { share_nothing(groups[i], groups[j]) }
  }
}

pub spec fn share_nothing(a: [Int], b: [Int]) -> Bool {
  opaque
  every index in a { not b.has(index) }
}

pub spec fn are_in_order(groups: [List<Int>]) -> Bool {
  every j in 0..groups.size {
    every i in 0..j { comes_before(groups[i], groups[j]) }
  }
}

pub spec fn comes_before(a: [Int], b: [Int]) -> Bool {
  a.size > b.size or (a.size == b.size and a.size > 0 and a[0] < b[0])
}
