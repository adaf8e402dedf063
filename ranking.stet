// Sorts a list that's short enough to stay in a core's cache. A longer one takes n log n steps too.

part of unlike

// `order` has the numbers' indexes, from the least number's to the greatest's, and equal numbers
// keep their order. `is_first[k]` says that the number at `order[k]` is the first of its value.
data Ranking { order: List<u64>, is_first: List<Bool> }

// For each index, that of the first number that equals it.
fn Ranking.first_indexes(self) -> List<Size> {
  var firsts = List<Size>.filled(@order.size, 0), first: u64 = 0
  for k, i in @order {
    first = if @is_first[k] { i } else { first }
    firsts[Int(i)] = Size(first)
  }

  firsts
}

// `is_first`, by index.
fn Ranking.first_marks(self) -> List<Bool> {
  var marks = List.filled(@order.size, false)
  for k, i in @order { marks[Int(i)] = @is_first[k] }
  marks
}

simd fn ranking_of(numbers: [Number]) -> Ranking {
  var low = u64.max_value(), high: u64 = 0
  for at, number in numbers {
    invariant every i in 0..at { low <= numbers[i].key().rank() <= high }

    rank = number.key().rank()
    (low, high) = (min(low, rank), max(high, rank))
  }

  if numbers.is_empty() { return Ranking { order: [], is_first: [] } }

  // Each word has an index, under as many as fit of the leading bits in which the keys differ.
  shared_bits = ((high - low) | 1).leading_zeros()
  index_mask = (u64(1) << numbers.size.bit_width()) - 1
  var words = List.filled_by(
    numbers.size,
    i => (numbers[i].key().leading_bits_above(low, shared_bits) & ~index_mask) | u64(i),
  )
  sort_u64s(edit words)
  settled(words, index_mask, numbers)
}

// The words are in the right order, except that some with the same leading bits may not be equal.
simd fn settled(take words: List<u64>, index_mask: u64, numbers: [Number]) -> Ranking {
  var is_first = List.filled(words.size, true)
  var start: Size = 0, k: Size = 1
  while k < words.size {
    (before, word) = (words[k - 1], words[k])
    differs = (before ^ word) > index_mask
    if differs | numbers[Int(before & index_mask)].is_plainly(numbers[Int(word & index_mask)]) {
      is_first[k] = differs
      start = if differs { k } else { start }
      k += 1
      continue
    }

    while k < words.size and (words[k] ^ word) <= index_mask { k += 1 }
    sort_exactly(edit words[start..k], edit is_first[start..k], index_mask, numbers)
  }

  for edit word in words { word &= index_mask }
  Ranking { order: words, is_first }
}

fn sort_exactly(edit words: [u64], edit is_first: [Bool], index_mask: u64, numbers: [Number]) {
  words.sort_with((a, b) => numbers[Int(a & index_mask)].compare(numbers[Int(b & index_mask)]) < 0)
  for k in 1..words.size {
    is_first[k] = numbers[Int(words[k - 1] & index_mask)] != numbers[Int(words[k] & index_mask)]
  }
}
