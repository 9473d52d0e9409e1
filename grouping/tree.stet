// A k-d tree: the points are halved again and again, each time across their widest side.

import ../shapes/ranges { is_within }
import ./gap { Bounds, Spot }

// It's quicker to try each of this many points than to halve them again.
const leaf_size = 16

// The spots from `start` up to `end`. The halves of node n are numbered 2n + 1 and 2n + 2. The
// parts of a leaf aren't stored, and have no number.
pub data Node { start: Size, end: Size, bounds: Bounds, number: Size? } where start < end

pub fn Node.size(self) -> Int { @end - @start }

pub fn Node.is_small(self) -> Bool { @size() <= leaf_size }

pub type Tree { pub readonly spots: List<Spot>, pub readonly nodes: List<Node> }
  claim @nodes.size > 0 and @nodes[0].start == 0 and @nodes[0].end == @spots.size
  claim every n in 0..@nodes.size { @nodes[n].number == n and encloses(@nodes[n], @spots) }
  claim every n in 0..@nodes.size {
    if 2 * n + 2 < @nodes.size { is_split(@nodes[n], @nodes[2 * n + 1], @nodes[2 * n + 2]) }
  }

pub fn Tree.new(take spots: List<Spot>) -> Tree {
  require not spots.is_empty()

  claim have_same_spots(result.spots, old spots)

  runs = arrange(edit spots)
  nodes =
    List.filled_by(runs.size, number => node_of(spots, runs[number].0, runs[number].1, number))
  Tree { spots, nodes }
}

pub fn Tree.spots_in(self, node: Node) -> [Spot] {
  proved require node.end <= @spots.size

  @spots[node.start..node.end]
}

pub fn Tree.halves(self, node: Node) -> (Node, Node) {
  proved require @has(node), node.size() > 1

  claim @has(result.0) and @has(result.1) and is_split(node, result.0, result.1)

  if node.number is some(number) and 2 * number + 2 < @nodes.size {
    return (@nodes[2 * number + 1], @nodes[2 * number + 2])
  }

  middle = (node.start + node.end) / 2
  (node_of(@spots, node.start, middle, none), node_of(@spots, middle, node.end, none))
}

// Puts the spots in the tree's order, and returns where each node starts and ends. Halving by
// count, and not by length, keeps the tree shallow however far off a stray is.
fn arrange(edit spots: [Spot]) -> List<(Size, Size)> {
  require not spots.is_empty()

  claim spots.size == old spots.size and have_same_spots(spots, old spots)
  claim are_nested(result, spots.size)

  var runs: List<(Size, Size)> = [(0, spots.size)]
  for number in 0..spots.size {
    invariant runs.size == 2 * number + 1 and are_nested(runs, spots.size)

    (start, end) = runs[number]
    if end - start <= leaf_size { break }
    sort_along_widest(edit spots, start, end)
    middle = (start + end) / 2
    runs.push((start, middle))
    runs.push((middle, end))
  }

  runs
}

fn sort_along_widest(edit spots: [Spot], start: Size, end: Size) {
  require start < end <= spots.size

  claim spots.size == old spots.size and is_permutation(spots, old spots)
  claim have_same_spots(spots, old spots)

  bounds = bounds_of(spots[start..end])
  axis = (bounds.high - bounds.low).dominant_axis()
  spots[start..end].sort_by(spot => spot.position.component(axis))
}

fn node_of(spots: [Spot], start: Size, end: Size, number: Size?) -> Node {
  require start < end <= spots.size

  claim encloses(result, spots)
  claim result.start == start and result.end == end and result.number == number

  Node { start, end, bounds: bounds_of(spots[start..end]), number }
}

fn bounds_of(spots: [Spot]) -> Bounds {
  require not spots.is_empty()

  claim every spot in spots { result.holds(spot.position) }

  var low = spots[0].position, high = low
  for at, spot in spots {
    invariant is_within(low, 1e100) and is_within(high, 1e100)
    invariant every done in spots[..at] { Bounds { low, high }.holds(done.position) }

    (low, high) = (low.min(spot.position), high.max(spot.position))
  }

  Bounds { low, high }
}

// The node is one of the tree's, or a part of a leaf.
pub spec fn Tree.has(self, node: Node) -> Bool {
  encloses(node, @spots)
    and if node.number is some(n) { n < @nodes.size and identical(node, @nodes[n]) }
}

pub spec fn encloses(node: Node, spots: [Spot]) -> Bool {
  node.end <= spots.size
    and every i in node.start..node.end { node.bounds.holds(spots[i].position) }
}

pub spec fn is_split(whole: Node, low: Node, high: Node) -> Bool {
  low.start == whole.start and low.end == high.start and high.end == whole.end
}

pub spec fn have_same_spots(these: [Spot], those: [Spot]) -> Bool {
  (every a in these {
    any b in those { identical(a, b) }
  })
    and every b in those {
      any a in these { identical(a, b) }
    }
}

spec fn are_nested(runs: [(Size, Size)], count: Int) -> Bool {
  runs.size > 0
    and runs[0].0 == 0
    and runs[0].1 == count
    and (every run in runs { run.0 < run.1 <= count })
    and every n in 0..runs.size {
      if 2 * n + 2 < runs.size {
        (low, high) = (runs[2 * n + 1], runs[2 * n + 2])
        low.0 == runs[n].0 and low.1 == high.0 and high.1 == runs[n].1
      }
    }
}
