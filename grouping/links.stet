// Joins linked points without trying every pair. Whole nodes of a tree are passed over if they're
// too far apart to be linked, or if they're in one set already.

import ./gap { Gap, Spot }
import ./sets { Sets }
import ./tree { Node, Tree }

const max_imbalance = 64

// Returns, for each index below `count`, the lowest index that a chain of links joins it to.
pub fn roots(take spots: List<Spot>, count: Size, gap: Gap) -> List<Int> {
  require not spots.is_empty()

  tree = Tree(spots)
  var sets = Sets(count), is_one_set = List.filled(tree.nodes.size, false)

  // A node's halves are done before it is, which leaves just the links from one half to the other.
  for number, node in reverse tree.nodes {
    (a, b) = if 2 * number + 2 < tree.nodes.size { tree.halves(node) } else { (node, node) }
    join_across(edit sets, tree, (a, b), gap, is_one_set)
    root = sets.find(tree.spots[node.start].index)
    is_one_set[number] = tree.spots_in(node).all(spot => sets.find(spot.index) == root)
  }

  List.filled_by(count, index => sets.find(index))
}

// Joins the ends of each link from one of the nodes to the other.
fn join_across(edit sets: Sets, tree: Tree, nodes: (Node, Node), gap: Gap, is_one_set: [Bool]) {
  var pending: List<(Node, Node)> = [nodes]
  while pending.pop() is some((a, b)) {
    if gap.separates(a.bounds, b.bounds) { continue }
    if is_marked(a, is_one_set) and is_marked(b, is_one_set) {
      if sets.find(tree.spots[a.start].index) == sets.find(tree.spots[b.start].index) { continue }
    }

    if a.is_small() and b.is_small() {
      join_each(edit sets, tree.spots_in(a), tree.spots_in(b), gap)
      continue
    }

    if is_parted_by_a_slab(tree, a, b, gap) { continue }
    (wider, other) = if is_wider(a, b) { (a, b) } else { (b, a) }
    (low, high) = tree.halves(wider)
    pending.push((low, other))
    pending.push((high, other))
  }
}

// Upright boxes can't part two tilted surfaces that are just over a gap apart. A slab can, but it
// takes a look at every spot, which doesn't pay if a large node meets many small ones.
fn is_parted_by_a_slab(tree: Tree, a: Node, b: Node, gap: Gap) -> Bool {
  (few, many) = if a.size() <= b.size() { (a, b) } else { (b, a) }
  if many.size() > max_imbalance * few.size() { return false }
  toward = many.bounds.center() - few.bounds.center()
  gap.fits_between(tree.spots_in(few), tree.spots_in(many), toward)
}

fn is_marked(node: Node, is_one_set: [Bool]) -> Bool {
  node.size() == 1 or (node.number is some(number) and is_one_set[number])
}

// A single spot is never the wider, since it can't be halved.
fn is_wider(a: Node, b: Node) -> Bool {
  b.size() == 1 or (a.size() > 1 and a.bounds.width() > b.bounds.width())
}

fn join_each(edit sets: Sets, these: [Spot], those: [Spot], gap: Gap) {
  for a in these {
    for b in those {
      if gap.links(a.position, b.position) { sets.join(a.index, b.index) }
    }
  }
}
