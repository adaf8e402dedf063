// Sorts a list that's short enough to stay in a core's cache. A longer one takes n log n steps too.

part of unlike

// `order` has the numbers' indexes, from the least number's to the greatest's, and equal numbers
// keep their order. `is_first[k]` says that the number at `order[k]` is the first of its value.
data Ranking { order: List<u64>, is_first: List<Bool> }

// Compares the true values at two indexes.
spec fn order_at(numbers: [Number], i: Int, j: Int) -> Int {
  opaque

  if 0 <= i < numbers.size and 0 <= j < numbers.size {
    numbers[i].value().compare(numbers[j].value())
  } else {
    0
  }
}

// Whether the numbers ascend in this order, and are marked just where they rise.
spec fn Ranking.ascends(self, numbers: [Number]) -> Bool {
  @is_first.size == @order.size and every k, is_first in @is_first {
    if k == 0 {
      is_first
    } else {
      order_at(numbers, @order[k - 1], @order[k]) == -Int(is_first)
    }
  }
}

// For each index, that of the first number that equals it.
fn Ranking.first_indexes(self) -> List<Size> {
  var firsts = List<Size>.filled(@order.size, 0), first: u64 = 0
  for k, i in @order {
    first = if @is_first[k] { i } else { first }
    firsts[Int(i)] = Size(first)
  }

  firsts
}

// `is_first`, by index.
fn Ranking.first_marks(self) -> List<Bool> {
  var marks = List.filled(@order.size, false)
  for k, i in @order { marks[Int(i)] = @is_first[k] }
  marks
}

simd fn ranking_of(numbers: [Number]) -> Ranking {
  claim result.ascends(numbers)
  claim is_permutation(result.order, range_list(0, numbers.size).map(i => u64(i)))

  var low = u64.max_value(), high: u64 = 0
  for at, number in numbers {
    invariant every i in 0..at { low <= numbers[i].key().rank() <= high }

    rank = number.key().rank()
    (low, high) = (min(low, rank), max(high, rank))
  }

  if numbers.is_empty() { return Ranking { order: [], is_first: [] } }

  // Each word has an index, under as many as fit of the leading bits in which the keys differ.
  shared_bits = ((high - low) | 1).leading_zeros()
  index_mask = (u64(1) << numbers.size.bit_width()) - 1
  var words = List.filled_by(
    numbers.size,
    i => (numbers[i].key().leading_bits_above(low, shared_bits) & ~index_mask) | u64(i),
  )
  prove index_mask & (index_mask +% 1) == 0 and numbers.size <= index_mask
  prove every i, word in words {
    word & index_mask == i
      and word | index_mask == u64(numbers[i].key().bits_above(low, shared_bits)) | index_mask
  } by {
    masks(index_mask, numbers[i].key().leading_bits_above(low, shared_bits), u64(i))
  }

  prove every i in 0..words.size {
    every j in 0..words.size { leads_decide(words[i], words[j], index_mask, numbers) }
  } by {
    (a, b) = (numbers[i], numbers[j])
    rational.order_is_transitive(a.value(), b.value(), b.value())
    if order_at(numbers, i, j) >= 0 {
      ranks_never_fall(b, a, low, shared_bits)
      masks(
        index_mask,
        u64(b.key().bits_above(low, shared_bits)),
        u64(a.key().bits_above(low, shared_bits)),
      )
    }
  }

  spec unsorted = words
  prove unsorted.map(word => word & index_mask) == range_list(0, numbers.size).map(i => u64(i))
  sort_u64s(edit words)
  settled(words, index_mask, numbers)
}

// Whether a's number is the smaller, if its word has smaller leading bits.
spec fn leads_decide(a: u64, b: u64, index_mask: u64, numbers: [Number]) -> Bool {
  a | index_mask >= b | index_mask or order_at(numbers, a & index_mask, b & index_mask) < 0
}

// The words are in the right order, except that some with the same leading bits may not be equal.
simd fn settled(take words: List<u64>, index_mask: u64, numbers: [Number]) -> Ranking {
  spec sorted = old words

  proved require index_mask & (index_mask +% 1) == 0, sorted.size > 0
  proved require every k in 1..sorted.size { sorted[k - 1] <= sorted[k] }
  proved require every word in sorted { word & index_mask < numbers.size }
  proved require every a in sorted {
    every b in sorted { leads_decide(a, b, index_mask, numbers) }
  }

  claim result.ascends(numbers)
  claim is_permutation(result.order, sorted.map(word => word & index_mask))

  prove every k in 1..sorted.size { sorted[k - 1] | index_mask <= sorted[k] | index_mask }

  var is_first = List.filled(words.size, true)
  var start: Size = 0, k: Size = 1
  while k < words.size {
    decreases words.size - k
    invariant start < k <= words.size and words.size == is_first.size == sorted.size
    invariant is_permutation(words, sorted)
    invariant every i, word in words { word | index_mask == sorted[i] | index_mask }

    // The words from `start` on have the same leading bits, and those before it have smaller ones.
    invariant every i in start..k { sorted[i] | index_mask == sorted[start] | index_mask }
    invariant start == 0 or sorted[start - 1] | index_mask < sorted[start] | index_mask
    invariant is_first[0] and is_first[start]
    invariant every i in 1..k {
      order_at(numbers, words[i - 1] & index_mask, words[i] & index_mask) == -Int(is_first[i])
    }

    (before, word) = (words[k - 1], words[k])
    proof masks(index_mask, before, word)
    prove leads_decide(before, word, index_mask, numbers) and word & index_mask < numbers.size
    differs = (before ^ word) > index_mask
    if differs | numbers[Int(before & index_mask)].is_plainly(numbers[Int(word & index_mask)]) {
      is_first[k] = differs
      start = if differs { k } else { start }
      k += 1
      continue
    }

    spec settled_to = k
    k += 1
    while k < words.size and (words[k] ^ word) <= index_mask {
      decreases words.size - k
      invariant settled_to < k <= words.size
      invariant every i in start..k { sorted[i] | index_mask == sorted[start] | index_mask }

      proof masks(index_mask, words[k], word)
      k += 1
    }

    spec unsettled = words
    sort_exactly(edit words[start..k], edit is_first[start..k], index_mask, numbers)
    prove every each in words[start..k] { each | index_mask == sorted[start] | index_mask }
    prove is_permutation(words, unsettled)
    proof if start > 0 {
      permutation_transitive(words, unsettled, sorted)

      // Sorting only moved words about, so both were there at first.
      permutation_all(words, sorted, each => sorted.has(each))
      prove sorted.has(words[start - 1]) and sorted.has(words[start])
      prove leads_decide(words[start - 1], words[start], index_mask, numbers)
    }
  }

  spec with_leads = words
  for edit word in words { word &= index_mask }
  prove words == with_leads.map(word => word & index_mask)
  Ranking { order: words, is_first }
}

fn sort_exactly(edit words: [u64], edit is_first: [Bool], index_mask: u64, numbers: [Number]) {
  proved require is_first.size == words.size > 0
  proved require every word in words { word & index_mask < numbers.size }

  claim is_permutation(words, old words) and is_first.size == words.size
  claim is_first[0] == (old is_first)[0]
  claim every k in 1..words.size {
    order_at(numbers, words[k - 1] & index_mask, words[k] & index_mask) == -Int(is_first[k])
  }

  presort_ids(edit words, index_mask, numbers)

  // The words have the same leading bits, so of two equal numbers the earlier has the smaller word.
  gallop.sort(
    edit words,
    (a, b) => compare_at(numbers, a & index_mask, b & index_mask) < Int(a < b),
  )
  for k in 1..words.size {
    // The sort isn't proved to put them in order, so this checks that it has.
    order = compare_at(numbers, words[k - 1] & index_mask, words[k] & index_mask)
    if order > 0 { panic("they were just sorted") }
    is_first[k] = order < 0
  }
}

inline fn compare_at(numbers: [Number], i: u64, j: u64) -> Order {
  claim result == order_at(numbers, i, j)

  numbers[Int(i)].compare(numbers[Int(j)])
}
