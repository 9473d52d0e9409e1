// A k-d tree: the points are halved again and again, each time across their widest side.

import ../shapes/frame { Vector }
import ./gap { Bounds, Spot }

// It's quicker to try each of this many points than to halve them again.
const leaf_size = 16

// The spots from `start` up to `end`. The halves of node n are numbered 2n + 1 and 2n + 2. The
// parts of a leaf aren't stored, and have no number.
pub data Node { start: Size, end: Size, bounds: Bounds, number: Size? } where start < end

pub fn Node.size(self) -> Int { @end - @start }

pub fn Node.is_small(self) -> Bool { @size() <= leaf_size }

pub type Tree { pub readonly spots: List<Spot>, pub readonly nodes: List<Node> }

pub fn Tree.new(take spots: List<Spot>) -> Tree {
  require not spots.is_empty()

  runs = arrange(edit spots)
  nodes =
    List.filled_by(runs.size, number => node_of(spots, runs[number].0, runs[number].1, number))
  Tree { spots, nodes }
}

pub fn Tree.spots_in(self, node: Node) -> [Spot] { @spots[node.start..node.end] }

pub fn Tree.halves(self, node: Node) -> (Node, Node) {
  require node.size() > 1

  if node.number is some(number) and 2 * number + 2 < @nodes.size {
    return (@nodes[2 * number + 1], @nodes[2 * number + 2])
  }

  middle = (node.start + node.end) / 2
  (node_of(@spots, node.start, middle, none), node_of(@spots, middle, node.end, none))
}

// Puts the spots in the tree's order, and returns where each node starts and ends. Halving by
// count, and not by length, keeps the tree shallow however far off a stray is.
fn arrange(edit spots: [Spot]) -> List<(Size, Size)> {
  var runs: List<(Size, Size)> = [(0, spots.size)]
  for number in 0..spots.size {
    (start, end) = runs[number]
    if end - start <= leaf_size { break }
    sort_along_widest(edit spots[start..end])
    middle = (start + end) / 2
    runs.push((start, middle))
    runs.push((middle, end))
  }

  runs
}

fn sort_along_widest(edit spots: [Spot]) {
  require not spots.is_empty()

  bounds = bounds_of(spots)
  axis = (bounds.high - bounds.low).dominant_axis()
  spots.sort_by(spot => spot.position.component(axis))
}

fn node_of(spots: [Spot], start: Size, end: Size, number: Size?) -> Node {
  require start < end <= spots.size

  Node { start, end, bounds: bounds_of(spots[start..end]), number }
}

fn bounds_of(spots: [Spot]) -> Bounds {
  require not spots.is_empty()

  var low = spots[0].position, high = low
  for spot in spots {
    (low, high) = (low.min(spot.position), high.max(spot.position))
  }

  Bounds { low, high }
}
