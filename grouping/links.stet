// Joins linked points without trying every pair. Whole nodes of a tree are passed over if they're
// too far apart to be linked, or if they're in one set already.

import ./gap as gaps { Gap, Spot }
import ./sets { Sets, is_joined }
import ./tree { Node, Tree, is_split }

part proofs/joining

// A slab is only tried if neither node has over this many times the other's spots.
const max_imbalance = 64

// Returns a number for each index below `count`. Spots get the same one just if links join them.
pub fn roots(tree: Tree, count: Size, gap: Gap) -> List<Int> {
  proved require every spot in tree.spots { 0 <= spot.index < count }

  claim result.size == count and joins_only_links(result, tree.spots, gap)
  claim every a in tree.spots {
    every b in tree.spots {
      if gap.links(a.position, b.position) { result[a.index] == result[b.index] }
    }
  }

  var sets = Sets(count), is_one_set = List.filled(tree.nodes.size, false)

  // A node's halves are done before it is, which leaves just the links from one half to the other.
  for number, node in reverse tree.nodes {
    invariant sets.roots.size == count and joins_only_links(sets.roots, tree.spots, gap)
    invariant are_true_marks(is_one_set, sets.roots, tree)
    invariant is_done_from(number, sets.roots, tree, gap)

    spec before = sets.roots
    (a, b) = if 2 * number + 2 < tree.nodes.size { tree.halves(node) } else { (node, node) }
    join_across(edit sets, tree, (a, b), gap, is_one_set)
    proof node_is_done(number, sets.roots, before, tree, gap)
    proof marks_stay_true(is_one_set, sets.roots, before, tree)
    is_one_set[number] = has_one_root(edit sets, tree, node)
  }

  prove joins_across(sets.roots, tree.spots, gap, tree.nodes[0], tree.nodes[0])
  prove every i in 0..tree.spots.size {
    every j in 0..tree.spots.size { is_settled(sets.roots, tree.spots, gap, i, j) }
  }

  sets.into_roots()
}

fn has_one_root(edit sets: Sets, tree: Tree, node: Node) -> Bool {
  proved require tree.has(node), has_room(sets.roots, tree.spots)

  claim identical(sets.roots, old sets.roots)
  claim if result { is_in_one_set(node, sets.roots, tree.spots) }

  root = sets.find(tree.spots[node.start].index)
  for at in node.start..node.end {
    if sets.find(tree.spots[at].index) != root { return false }
  }

  true
}

// Joins the ends of each link from one of the nodes to the other.
fn join_across(edit sets: Sets, tree: Tree, nodes: (Node, Node), gap: Gap, is_one_set: [Bool]) {
  proved require tree.has(nodes.0), tree.has(nodes.1), are_true_marks(is_one_set, sets.roots, tree)
  proved require has_room(sets.roots, tree.spots), joins_only_links(sets.roots, tree.spots, gap)

  claim keeps_joins(sets.roots, old sets.roots) and joins_only_links(sets.roots, tree.spots, gap)
  claim joins_across(sets.roots, tree.spots, gap, nodes.0, nodes.1)

  var pending: List<(Node, Node)> = [nodes]
  while not pending.is_empty() {
    invariant every pair in pending { tree.has(pair.0) and tree.has(pair.1) }
    invariant leaves_only(pending, nodes, sets.roots, tree.spots, gap)
    decreases pending.sum(pair => work(pair))

    spec before = (pending, sets.roots)
    (a, b) = pending.pop() else never
    proof marks_stay_true(is_one_set, sets.roots, old sets.roots, tree)
    if settle(edit sets, tree, a, b, gap, is_one_set) {
      proof settling_leaves_the_rest(before.0, nodes, sets.roots, before.1, tree.spots, gap)
      continue
    }

    (wider, other) = if is_wider(a, b) { (a, b) } else { (b, a) }
    (low, high) = tree.halves(wider)
    pending.push((low, other))
    pending.push((high, other))
    proof halving_loses_no_pair(before.0, pending, nodes, sets.roots, tree.spots, gap)
  }
}

// Joins the links between the nodes if that's quick, and returns false if one has to be halved.
fn settle(edit sets: Sets, tree: Tree, a: Node, b: Node, gap: Gap, is_one_set: [Bool]) -> Bool {
  proved require tree.has(a), tree.has(b), are_true_marks(is_one_set, sets.roots, tree)
  proved require has_room(sets.roots, tree.spots), joins_only_links(sets.roots, tree.spots, gap)

  claim keeps_joins(sets.roots, old sets.roots) and joins_only_links(sets.roots, tree.spots, gap)
  claim if result {
    joins_across(sets.roots, tree.spots, gap, a, b)
  } else {
    a.size() + b.size() > 2
  }

  if gap.separates(a.bounds, b.bounds) {
    proof far_nodes_have_no_links(sets.roots, tree, gap, a, b)
    return true
  }

  if is_marked(a, is_one_set) and is_marked(b, is_one_set) {
    prove is_in_one_set(a, sets.roots, tree.spots) and is_in_one_set(b, sets.roots, tree.spots)
    if sets.find(tree.spots[a.start].index) == sets.find(tree.spots[b.start].index) { return true }
  }

  if a.is_small() and b.is_small() {
    join_each(edit sets, tree, a, b, gap)
    return true
  }

  is_parted_by_a_slab(tree, a, b, gap)
}

// Upright boxes can't part two tilted surfaces that are just over a gap apart. A slab can, but it
// takes a look at every spot, which doesn't pay if a large node meets many small ones.
fn is_parted_by_a_slab(tree: Tree, a: Node, b: Node, gap: Gap) -> Bool {
  proved require a.end <= tree.spots.size, b.end <= tree.spots.size

  claim if result { have_no_links(tree.spots, gap, a, b) }

  (few, many) = if a.size() <= b.size() { (a, b) } else { (b, a) }
  if many.size() > max_imbalance * few.size() { return false }
  toward = many.bounds.center() - few.bounds.center()
  if not gap.fits_between(tree.spots_in(few), tree.spots_in(many), toward) { return false }
  proof no_links_either_way(tree.spots, gap, few, many)
  true
}

fn is_marked(node: Node, is_one_set: [Bool]) -> Bool {
  proved require if node.number is some(number) { number < is_one_set.size }

  node.size() == 1 or (node.number is some(number) and is_one_set[number])
}

// A single spot is never the wider, since it can't be halved.
fn is_wider(a: Node, b: Node) -> Bool {
  b.size() == 1 or (a.size() > 1 and a.bounds.width() > b.bounds.width())
}

fn join_each(edit sets: Sets, tree: Tree, a: Node, b: Node, gap: Gap) {
  proved require a.end <= tree.spots.size, b.end <= tree.spots.size
  proved require has_room(sets.roots, tree.spots), joins_only_links(sets.roots, tree.spots, gap)

  claim keeps_joins(sets.roots, old sets.roots) and joins_only_links(sets.roots, tree.spots, gap)
  claim joins_across(sets.roots, tree.spots, gap, a, b)

  for at in a.start..a.end {
    invariant every i in a.start..at {
      every j in b.start..b.end { is_settled(sets.roots, tree.spots, gap, i, j) }
    }

    join_one(edit sets, tree.spots, at, b, gap)
  }
}

fn join_one(edit sets: Sets, spots: [Spot], from: Size, node: Node, gap: Gap) {
  proved require from < spots.size, node.end <= spots.size
  proved require has_room(sets.roots, spots), joins_only_links(sets.roots, spots, gap)

  claim keeps_joins(sets.roots, old sets.roots) and joins_only_links(sets.roots, spots, gap)
  claim every j in node.start..node.end { is_settled(sets.roots, spots, gap, from, j) }

  for to in node.start..node.end {
    if gap.links(spots[from].position, spots[to].position) {
      spec before = sets.roots
      sets.join(spots[from].index, spots[to].index)
      proof a_link_may_be_joined(sets.roots, before, spots, gap, from, to)
    }
  }
}

// Spots that share a root can't be put on two sides without cutting a link.
pub spec fn joins_only_links(roots: [Int], spots: [Spot], gap: Gap) -> Bool {
  opaque
  every side: List<Int> {
    if cuts_no_link(side, spots, gap) { cuts_no_set(side, spots, roots) }
  }
}

pub spec fn cuts_no_link(side: [Int], spots: [Spot], gap: Gap) -> Bool {
  every a in spots {
    every b in spots {
      if gap.links(a.position, b.position) { side.has(a.index) == side.has(b.index) }
    }
  }
}

pub spec fn cuts_no_set(side: [Int], spots: [Spot], roots: [Int]) -> Bool {
  every a in spots {
    every b in spots {
      if roots.get(a.index) == roots.get(b.index) { side.has(a.index) == side.has(b.index) }
    }
  }
}
