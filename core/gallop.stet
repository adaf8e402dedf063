// A search and a sort that look at no one item often. A comparison with a long number costs as much
// as all of its digits, and a pivot, or the head of a plain merge, may meet every other item.

// Counts the items that pass, which have to come before the rest. It tries 1, 2, 4 and so on, and
// so looks no more than twice as far as it gets. A series of searches, each from where the last one
// ended, then halves its distance to an item each time that it looks at it.
pub inline fn count_leading<T: Any>(items: [T], passes: fn(T) -> Bool) -> Size {
  claim result <= items.size

  var passed: Size = 0, next = 0
  while next < items.size and passes(items[next]) {
    decreases items.size - next

    (passed, next) = (next + 1, 2 * next + 1)
  }

  passed + items[passed..min(next, items.size)].partition_point(passes)
}

// With so few items, it doesn't matter if one meets all of the others.
pub const few = 16

// Each item is in about log(n)^2 comparisons at worst. No two may tie, if their order matters.
// allow(deep-input): each call halves the list, so there are fewer than 56
pub fn sort(edit items: [u64], before: fn(u64, u64) -> Bool) {
  claim is_permutation(items, old items) and items.size == old items.size
  claim terminates

  if items.size <= few {
    items.sort_with(before)
    return
  }

  middle = items.size / 2
  sort(edit items[..middle], before)
  sort(edit items[middle..], before)
  items.copy_from(merged(items[..middle], items[middle..], before))
}

fn merged(left: [u64], right: [u64], before: fn(u64, u64) -> Bool) -> List<u64> {
  require not left.is_empty(), not right.is_empty()

  claim is_permutation(result, left + right)

  var items = List<u64>()
  items.reserve(left.size + right.size)

  // The least item that's left is the first in `leader`. The two take turns.
  var leader = left, other = right
  if before(right[0], left[0]) { (leader, other) = (right, left) }
  while not other.is_empty() {
    decreases leader.size + other.size
    invariant is_permutation(items + leader + other, left + right)

    count = 1 + count_leading(leader[1..], item => before(item, other[0]))
    items.extend(leader[..count])
    (leader, other) = (other, leader[count..])
  }

  items.extend(leader)
  items
}
