// Disjoint sets of indexes (union-find). The one in `graph` panics beyond 2^32 of them.

// Each index points to a smaller one in its set, or else to itself, and is then the set's root.
pub type Sets { parents: List<Int>, pub readonly roots: ProofOnly<List<Int>> }
  claim lead_to(@parents, @roots)

// Each index below `count` starts in a set of its own.
pub fn Sets.new(count: Size) -> Sets {
  claim result.roots.size == count and every index in 0..count { result.roots[index] == index }

  parents = List.filled_by(count, index => index)
  Sets { roots: proof_only(parents), parents }
}

// Returns the root of the index's set, and halves the path to it.
pub fn Sets.find(edit self, index: Int) -> Int {
  proved require 0 <= index < @roots.size

  claim identical(@roots, old @roots) and result == @roots[index]
  claim 0 <= result < @roots.size and @roots[result] == result

  var at = index
  while @parents[at] != at {
    decreases at

    grandparent = @parents[@parents[at]]
    @parents[at] = grandparent
    at = grandparent
  }

  at
}

pub fn Sets.join(edit self, a: Int, b: Int) {
  proved require 0 <= a < @roots.size, 0 <= b < @roots.size

  claim is_joined(@roots, old @roots, old @roots[a], old @roots[b])

  (first, second) = (@find(a), @find(b))
  (low, high) = (min(first, second), max(first, second))
  @parents[high] = low
  @roots = proof_only(@roots.map(root => if root == high { low } else { root }))
}

// Returns the root of every index.
pub fn Sets.into_roots(take self) -> List<Int> {
  claim identical(result, old @roots)

  // A parent comes before its children, so by their turn it points to the root.
  var parents = take @parents
  for index in 0..parents.size { parents[index] = parents[parents[index]] }

  parents
}

// The sets whose roots were a and b are now one, and the others are as they were.
pub spec fn is_joined(roots: [Int], before: [Int], a: Int, b: Int) -> Bool {
  roots.size == before.size and every i in 0..before.size {
    roots[i] == if before[i] == a or before[i] == b { min(a, b) } else { before[i] }
  }
}

spec fn lead_to(parents: [Int], roots: [Int]) -> Bool {
  parents.size == roots.size and every i in 0..parents.size {
    0 <= roots[i] <= parents[i] <= i
      and roots[parents[i]] == roots[i]
      and (parents[i] != i or roots[i] == i)
  }
}
