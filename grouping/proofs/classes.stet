// Why the members that share a root make a group.

part of groups

// Linked members share a root, and those that share one can't be parted without cutting a link.
spec fn follows_links(roots: [Int], positions: [Vector], members: [Int], gap: Gap) -> Bool {
  opaque
  (every a in members {
    every b in members {
      if are_linked(a, b, positions, gap) { roots.get(a) == roots.get(b) }
    }
  })
    and every side: List<Int> {
      if cuts_no_link(side, positions, members, gap) { cuts_no_class(side, members, roots) }
    }
}

spec fn cuts_no_class(side: [Int], members: [Int], roots: [Int]) -> Bool {
  every a in members {
    every b in members {
      if roots.get(a) == roots.get(b) { side.has(a) == side.has(b) }
    }
  }
}

// The list has all the members with one root, and nothing else.
spec fn is_class(list: [Int], members: [Int], roots: [Int]) -> Bool {
  list.size > 0
    and rises(list)
    and (every index in list {
      members.has(index) and roots.get(index) == roots.get(list[0])
    })
    and every index in members {
      if roots.get(index) == roots.get(list[0]) { list.has(index) }
    }
}

proof fn a_class_is_a_group(
  list: [Int],
  roots: [Int],
  positions: [Vector],
  members: [Int],
  gap: Gap,
) {
  require is_class(list, members, roots), follows_links(roots, positions, members, gap)

  claim is_group(list, positions, members, gap)
}

proof fn spots_stand_for_members(
  roots: [Int],
  spots: [Spot],
  positions: [Vector],
  members: [Int],
  gap: Gap,
) {
  require every spot in spots {
    members.has(spot.index) and identical(positions.get(spot.index), some(spot.position))
  }

  require every index in members {
    any spot in spots { spot.index == index }
  }

  require links.joins_only_links(roots, spots, gap)
  require every a in spots {
    every b in spots {
      if gap.links(a.position, b.position) { roots.get(a.index) == roots.get(b.index) }
    }
  }

  claim follows_links(roots, positions, members, gap)

  prove every side: List<Int> {
    if cuts_no_link(side, positions, members, gap) { cuts_no_class(side, members, roots) }
  } by {
    prove links.cuts_no_link(side, spots, gap)
    prove links.cuts_no_set(side, spots, roots)
  }
}

proof fn flattening_repeats_nothing(groups: [List<Int>]) {
  require are_disjoint(groups), every group in groups { rises(group) }

  spec all = groups.flat_map(group => group)

  claim every index in all {
    any group in groups { group.has(index) }
  }

  claim every group in groups {
    every index in group { all.has(index) }
  }

  claim every j in 0..all.size {
    every i in 0..j { all[i] != all[j] }
  }

  if groups.size > 0 { flattening_repeats_nothing(groups[..groups.size - 1]) }
}
