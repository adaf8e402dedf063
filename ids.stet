// Keeps columns of 128-bit ids as quick as everyday numbers.
//
// An *id* is an integer of two words that has too many digits to be packed. Consecutive ones share
// a key, so each comparison among them would be a close call. So an id's absolute value is kept in
// its box, where reading it follows no more pointers, and three shortcuts use it:
// - `compare_ids` orders two whose keys are the same.
// - `presort_ids` orders a run of them, before it's sorted by comparing.
// - `gap_of_ids` bounds the gap between two, for matching and pairing off.
//
// The same value with a point or an exponent isn't an id. It gets the same answers, only slower.

part of unlike

// The magnitude, if it's written as an integer of two words.
fn id_of(size: Magnitude) -> U128? {
  claim if result is some(n) { size.value() == rational.binary(n.value(), 0) }

  :wide(wide) = size else return none
  if wide.twos != 0 or wide.tens != 0 or wide.denominator.to_u64() != 1 { return none }
  [low, high] = wide.numerator.limbs else return none
  U128 { high, low }
}

inline fn Number.id(self) -> U128? {
  claim if result is some(n) { @size() == rational.binary(n.value(), 0) }

  if @stored is :boxed(parts) { parts.id } else { none }
}

// Compares two numbers' absolute values, if both are ids.
inline fn compare_ids(a: Number, b: Number) -> Order? {
  claim if result is some(order) { order == a.size().compare(b.size()) }

  (m, n) = (try a.id(), try b.id())
  Int(n.less(m)) - Int(m.less(n))
}

// Each word has an index into the numbers, as in ranking.stet. Sorting many ids by their bits
// leaves the comparisons little to do.
inline fn presort_ids(edit words: [u64], index_mask: u64, numbers: [Number]) {
  proved require every word in words { word & index_mask < numbers.size }

  claim is_permutation(words, old words) and words.size == old words.size

  if words.size > gallop.few
      and words.any(word => numbers[Int(word & index_mask)].id() is not none) {
    words.sort_by(word => id_rank(numbers[Int(word & index_mask)]))
  }
}

// Ascends as ids of one sign do. Any other number comes first.
fn id_rank(number: Number) -> U128 {
  id = number.id() else return u128.zero
  if number.is_negative() { id.bit_not() } else { id }
}

// How much further from zero `far` is, if both are ids, and that's positive and fits in a word.
// Their keys may not show so small a gap at all.
inline fn gap_of_ids(near: Number, far: Number) -> Rough? {
  claim if result is some(bounds) { bounds.holds(far.size().minus(near.size())) }

  apart = try (try far.id()).checked_sub(try near.id())
  if apart.high != 0 { return none }
  rough.of_key(key.of_word(try Word.of(apart.low)))
}
