import random

test "galloping counts the items that pass, for every count and size" {
  size = each(0..40)
  items = List.filled_by(size, i => Int(i))
  for count in 0..=size { expect count_leading(items, item => item < count) == count }
}

test "the galloping sort agrees with std's, and no item is in many comparisons" (seed: Int) {
  var rng = random.new(seed)
  size = rng.below(2000)
  var items = List.filled_by(size, i => u64(i))

  // Few swaps leave long runs, with strays that have to pass them.
  if rng.below(2) == 0 { items.reverse() }
  for _ in 0..size >> rng.below(11) { items.swap(rng.below(size), rng.below(size)) }

  var comparisons = List.filled(size, 0)
  sort(edit items, (a, b) => {
    comparisons[Int(a)] += 1
    comparisons[Int(b)] += 1
    a < b
  })

  expect items == List.filled_by(size, i => u64(i))
  expect comparisons.all(count => count <= 2 * size.bit_width().pow(2))
}
