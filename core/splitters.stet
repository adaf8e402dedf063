// Divides the range of ranks into buckets that get about the same share of a sample.

import sorted/numbers { sort_u64s }

const max_depth_of_tree = 12

pub const max_buckets = 1 << max_depth_of_tree

// This many searches run side by side, so that none waits for its own loads.
pub const lanes = 8

// A binary search tree, whose root is at 1. The children of a node are at twice its place and the
// next one.
pub type Splitters { tree: List<u64> }

pub fn Splitters.new(take sample: List<u64>, bucket_count: Size) -> Splitters {
  require bucket_count.is_power_of_two(), bucket_count <= min(sample.size, max_buckets)

  sort_u64s(edit sample)
  var tree = List<u64>.filled(bucket_count, 0)
  for node in 1..bucket_count {
    level = node.bit_width()
    tree[node] = sample[((2 * node + 1 - (1 << level)) * sample.size) >> level]
  }

  Splitters { tree }
}

pub fn Splitters.bucket_count(self) -> Size { @tree.size }

// Equal ranks get the same bucket, and a greater rank never gets an earlier one.
pub inline fn Splitters.buckets_of(self, ranks: [u64; lanes]) -> [Int; lanes] {
  tree = @tree[..]

  // In an array, the nodes would be moved in and out of vectors at each level.
  var a = 1, b = 1, c = 1, d = 1, e = 1, f = 1, g = 1, h = 1
  for _ in 1..tree.size.bit_width() {
    (a, b) = (child(tree, a, ranks[0]), child(tree, b, ranks[1]))
    (c, d) = (child(tree, c, ranks[2]), child(tree, d, ranks[3]))
    (e, f) = (child(tree, e, ranks[4]), child(tree, f, ranks[5]))
    (g, h) = (child(tree, g, ranks[6]), child(tree, h, ranks[7]))
  }

  var leaves = [a, b, c, d, e, f, g, h]
  for edit leaf in leaves { leaf -= tree.size }
  leaves
}

inline fn child(tree: [u64], node: Int, rank: u64) -> Int { Int(rank >= tree[node]) + 2 * node }
