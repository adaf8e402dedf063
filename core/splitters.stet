// Divides the range of ranks into buckets that get about the same share of a sample.

import sorted/numbers { sort_u64s }

const max_depth_of_tree = 12

pub const max_buckets = 1 << max_depth_of_tree

// This many searches run side by side, so that none waits for its own loads.
pub const lanes = 8

// A binary search tree, whose root is at 1. The children of a node are at twice its place and the
// next one.
pub type Splitters { tree: List<u64> } where tree.size > 0

pub fn Splitters.new(take sample: List<u64>, bucket_count: Size) -> Splitters {
  require bucket_count.is_power_of_two(), bucket_count <= min(sample.size, max_buckets)

  sort_u64s(edit sample)
  var tree = List<u64>.filled(bucket_count, 0)
  for node in 1..bucket_count {
    level = node.bit_width()
    tree[node] = sample[((2 * node + 1 - (1 << level)) * sample.size) >> level]
  }

  Splitters { tree }
}

pub fn Splitters.bucket_count(self) -> Size { @tree.size }

// The node that a search for this rank has reached, after so many levels.
spec fn node_for(tree: [u64], rank: u64, levels: Int) -> Int {
  if levels <= 0 { return 1 }
  node = node_for(tree, rank, levels - 1)
  2 * node + Int(rank >= (tree.get(node) else 0))
}

pub spec fn Splitters.bucket_of(self, rank: u64) -> Int {
  node_for(@tree, rank, @tree.size.bit_width() - 1) - @tree.size
}

// A greater rank never gets an earlier bucket, whatever the sample was.
pub proof fn buckets_never_fall(among: Splitters, low: u64, high: u64) {
  require low <= high

  claim among.bucket_of(low) <= among.bucket_of(high)

  nodes_never_fall(among.tree, low, high, among.tree.size.bit_width() - 1)
}

proof fn nodes_never_fall(tree: [u64], low: u64, high: u64, levels: Int) {
  require low <= high

  claim node_for(tree, low, levels) <= node_for(tree, high, levels)

  if levels > 0 { nodes_never_fall(tree, low, high, levels - 1) }
}

pub inline fn Splitters.buckets_of(self, ranks: [u64; lanes]) -> [Int; lanes] {
  claim every k in 0..lanes { result[k] == @bucket_of(ranks[k]) }

  tree = @tree[..]

  // In an array, the nodes would be moved in and out of vectors at each level.
  var a = 1, b = 1, c = 1, d = 1, e = 1, f = 1, g = 1, h = 1
  for level in 1..tree.size.bit_width() {
    invariant every k, node in [a, b, c, d, e, f, g, h] {
      node == node_for(tree, ranks[k], level - 1)
    }

    (a, b) = (child(tree, a, ranks[0]), child(tree, b, ranks[1]))
    (c, d) = (child(tree, c, ranks[2]), child(tree, d, ranks[3]))
    (e, f) = (child(tree, e, ranks[4]), child(tree, f, ranks[5]))
    (g, h) = (child(tree, g, ranks[6]), child(tree, h, ranks[7]))
  }

  var leaves = [a, b, c, d, e, f, g, h]
  for edit leaf in leaves { leaf -= tree.size }
  leaves
}

inline fn child(tree: [u64], node: Int, rank: u64) -> Int { Int(rank >= tree[node]) + 2 * node }
