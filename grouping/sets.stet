// Disjoint sets of indexes (union-find). The one in `graph` panics beyond 2^32 of them.

// Each index points to a smaller one in its set, or else to itself, and is then the set's root.
pub type Sets { parents: List<Int> }

// Each index below `count` starts in a set of its own.
pub fn Sets.new(count: Size) -> Sets { Sets { parents: List.filled_by(count, index => index) } }

// Returns the root of the index's set, and halves the path to it.
pub fn Sets.find(edit self, index: Int) -> Int {
  var at = index
  while @parents[at] != at {
    grandparent = @parents[@parents[at]]
    @parents[at] = grandparent
    at = grandparent
  }

  at
}

pub fn Sets.join(edit self, a: Int, b: Int) {
  (first, second) = (@find(a), @find(b))
  @parents[max(first, second)] = min(first, second)
}
