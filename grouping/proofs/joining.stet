// Why passing over nodes loses no link. Here i and j are places in the tree's list of spots.

part of links

spec fn has_room(roots: [Int], spots: [Spot]) -> Bool {
  every spot in spots { 0 <= spot.index < roots.size }
}

spec fn root_at(roots: [Int], spots: [Spot], i: Int) -> Int? {
  if 0 <= i < spots.size { roots.get(spots[i].index) } else { none }
}

spec fn are_linked(spots: [Spot], gap: Gap, i: Int, j: Int) -> Bool {
  opaque
  0 <= i < spots.size and 0 <= j < spots.size and gap.links(spots[i].position, spots[j].position)
}

spec fn is_settled(roots: [Int], spots: [Spot], gap: Gap, i: Int, j: Int) -> Bool {
  not are_linked(spots, gap, i, j) or root_at(roots, spots, i) == root_at(roots, spots, j)
}

spec fn joins_across(roots: [Int], spots: [Spot], gap: Gap, a: Node, b: Node) -> Bool {
  every i in a.start..a.end {
    every j in b.start..b.end { is_settled(roots, spots, gap, i, j) }
  }
}

spec fn have_no_links(spots: [Spot], gap: Gap, a: Node, b: Node) -> Bool {
  every i in a.start..a.end {
    every j in b.start..b.end { not are_linked(spots, gap, i, j) }
  }
}

spec fn keeps_joins(roots: [Int], before: [Int]) -> Bool {
  roots.size == before.size and every a in 0..roots.size {
    every b in 0..roots.size {
      if before[a] == before[b] { roots[a] == roots[b] }
    }
  }
}

spec fn is_in_one_set(node: Node, roots: [Int], spots: [Spot]) -> Bool {
  every i in node.start..node.end {
    root_at(roots, spots, i) == root_at(roots, spots, node.start)
  }
}

spec fn are_true_marks(marks: [Bool], roots: [Int], tree: Tree) -> Bool {
  marks.size == tree.nodes.size and every n in 0..marks.size {
    if marks[n] { is_in_one_set(tree.nodes[n], roots, tree.spots) }
  }
}

spec fn is_done_from(first: Int, roots: [Int], tree: Tree, gap: Gap) -> Bool {
  every n in 0..tree.nodes.size {
    if n >= first {
      joins_across(roots, tree.spots, gap, tree.nodes[n], tree.nodes[n])
    }
  }
}

spec fn spans(pair: (Node, Node), i: Int, j: Int) -> Bool {
  (pair.0.start <= i < pair.0.end and pair.1.start <= j < pair.1.end)
    or (pair.0.start <= j < pair.0.end and pair.1.start <= i < pair.1.end)
}

// Each link between the nodes is joined, or else is between a pair that's pending.
spec fn leaves_only(
  pending: [(Node, Node)],
  nodes: (Node, Node),
  roots: [Int],
  spots: [Spot],
  gap: Gap,
) -> Bool {
  opaque
  every i in nodes.0.start..nodes.0.end {
    every j in nodes.1.start..nodes.1.end {
      is_settled(roots, spots, gap, i, j) or any pair in pending { spans(pair, i, j) }
    }
  }
}

// The most pairs that halving could make of this one, counting itself.
spec fn work(pair: (Node, Node)) -> Int {
  claim result > 0

  2 * pair.0.size() * pair.1.size() - 1
}

proof fn links_go_both_ways(spots: [Spot], gap: Gap) {
  claim every i in 0..spots.size {
    every j in 0..spots.size {
      if are_linked(spots, gap, i, j) { are_linked(spots, gap, j, i) }
    }
  } by {
    gaps.links_both_ways(gap, spots[i].position, spots[j].position)
  }
}

proof fn a_link_may_be_joined(
  roots: [Int],
  before: [Int],
  spots: [Spot],
  gap: Gap,
  i: Int,
  j: Int,
) {
  require 0 <= i < spots.size, 0 <= j < spots.size, gap.links(spots[i].position, spots[j].position)
  require has_room(before, spots), joins_only_links(before, spots, gap)
  require is_joined(roots, before, before[spots[i].index], before[spots[j].index])

  claim keeps_joins(roots, before) and is_settled(roots, spots, gap, i, j)
  claim joins_only_links(roots, spots, gap)

  // A side that cuts no link cut neither of the two sets, and has both ends of this link or
  // neither.
  prove every side: List<Int> {
    if cuts_no_link(side, spots, gap) { cuts_no_set(side, spots, roots) }
  } by {
    prove cuts_no_set(side, spots, before)
    prove side.has(spots[i].index) == side.has(spots[j].index)
  }
}

proof fn marks_stay_true(marks: [Bool], roots: [Int], before: [Int], tree: Tree) {
  require are_true_marks(marks, before, tree), keeps_joins(roots, before)

  claim are_true_marks(marks, roots, tree)
}

proof fn joins_stay(roots: [Int], before: [Int], spots: [Spot], gap: Gap, node: Node) {
  require joins_across(before, spots, gap, node, node), keeps_joins(roots, before)

  claim joins_across(roots, spots, gap, node, node)
}

proof fn node_is_done(number: Int, roots: [Int], before: [Int], tree: Tree, gap: Gap) {
  spec nodes = tree.nodes

  require 0 <= number < nodes.size, keeps_joins(roots, before)
  require is_done_from(number + 1, before, tree, gap)
  require if 2 * number + 2 < nodes.size {
    joins_across(roots, tree.spots, gap, nodes[2 * number + 1], nodes[2 * number + 2])
  } else {
    joins_across(roots, tree.spots, gap, nodes[number], nodes[number])
  }

  claim is_done_from(number, roots, tree, gap)

  prove every n in number + 1..nodes.size {
    joins_across(roots, tree.spots, gap, nodes[n], nodes[n])
  } by {
    joins_stay(roots, before, tree.spots, gap, nodes[n])
  }

  if 2 * number + 2 < nodes.size {
    halves_make_a_whole(
      roots,
      tree.spots,
      gap,
      nodes[number],
      nodes[2 * number + 1],
      nodes[2 * number + 2],
    )
  }
}

proof fn halves_make_a_whole(
  roots: [Int],
  spots: [Spot],
  gap: Gap,
  whole: Node,
  low: Node,
  high: Node,
) {
  require whole.end <= spots.size,
    is_split(whole, low, high),
    joins_across(roots, spots, gap, low, high)
  require joins_across(roots, spots, gap, low, low), joins_across(roots, spots, gap, high, high)

  claim joins_across(roots, spots, gap, whole, whole)

  links_go_both_ways(spots, gap)
}

proof fn settling_leaves_the_rest(
  pending: [(Node, Node)],
  nodes: (Node, Node),
  roots: [Int],
  before: [Int],
  spots: [Spot],
  gap: Gap,
) {
  require leaves_only(pending, nodes, before, spots, gap), keeps_joins(roots, before)
  require pending.last() is some((a, b)) and joins_across(roots, spots, gap, a, b)

  claim leaves_only(pending[..pending.size - 1], nodes, roots, spots, gap)

  links_go_both_ways(spots, gap)
}

proof fn halving_loses_no_pair(
  before: [(Node, Node)],
  pending: [(Node, Node)],
  nodes: (Node, Node),
  roots: [Int],
  spots: [Spot],
  gap: Gap,
) {
  spec last = before.size - 1

  require leaves_only(before, nodes, roots, spots, gap), last >= 0, pending.size == last + 2
  require every k in 0..last { identical(before[k], pending[k]) }
  require every i: Int {
    every j: Int {
      if spans(before[last], i, j) { spans(pending[last], i, j) or spans(pending[last + 1], i, j) }
    }
  }

  claim leaves_only(pending, nodes, roots, spots, gap)
}

proof fn far_nodes_have_no_links(roots: [Int], tree: Tree, gap: Gap, a: Node, b: Node) {
  require tree.has(a), tree.has(b), gap.separates(a.bounds, b.bounds)

  claim joins_across(roots, tree.spots, gap, a, b)

  prove every i in a.start..a.end {
    every j in b.start..b.end { not are_linked(tree.spots, gap, i, j) }
  } by {
    gaps.far_boxes_have_no_links(
      gap,
      a.bounds,
      b.bounds,
      tree.spots[i].position,
      tree.spots[j].position,
    )
  }
}

proof fn no_links_either_way(spots: [Spot], gap: Gap, a: Node, b: Node) {
  require a.end <= spots.size, b.end <= spots.size

  spec these = spots[a.start..a.end]
  spec those = spots[b.start..b.end]

  require every this in these {
    every that in those { not gap.links(this.position, that.position) }
  }

  claim have_no_links(spots, gap, a, b) and have_no_links(spots, gap, b, a)

  links_go_both_ways(spots, gap)
}
