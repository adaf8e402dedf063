// Why each number gets the right key.

part of key

pub proof fn holds_equal(found: Key, x: Rational, y: Rational) {
  require x.compare(y) == 0, x.top > 0, y.top > 0

  claim found.holds(x) == found.holds(y)

  rational.substitute(x, y, binary(found.significand() / 2, found.last_bit() + 1))
  rational.substitute(x, y, binary(found.significand() / 2 + 1, found.last_bit() + 1))
  rational.substitute(x, y, binary(1, 1024))
}

// An exact key holds the number that it spells.
pub proof fn holds_itself(found: Key, x: Rational) {
  require x.top > 0, found.exponent_field() < 2047, found.tail % 2 == 0
  require x.versus(found.significand(), found.last_bit()) == 0

  claim found.holds(x)

  (n, twos) = (found.significand(), found.last_bit())
  rational.move(x, n, twos, n / 2, twos + 1)
}

proof fn exact_word(word: Word, found: Key) {
  spec zeros = word.leading_zeros()

  require found.exponent_field() == 1086 - zeros
  require found.significand() == word * (1 << zeros) * (1 << 21)

  claim found.holds(binary(word, 0)) and found.tail % 2 == 0

  shift_of_sum(zeros, 21)
  holds_itself(found, binary(word, 0))
}

proof fn rounded_up(divisor: Word, width: Int, limbs: [u64]) {
  require width == (divisor - 1).bit_width()
  require big.limbs_value(limbs) == (big.power(2, 127 + width) + divisor - 1) / divisor
  require 0 < limbs.size <= Size.max_items(), limbs[limbs.size - 1] != 0

  claim limbs.size == 2
  claim Reciprocal { digits: U128 { high: limbs[1], low: limbs[0] }, exponent: -width }.is_of(
    divisor
  )

  n = big.limbs_value(limbs)
  rational.two_to(127 + width)
  shift_of_sum(127, width)
  prove 1 << (127 + width) <= n * divisor < (1 << (127 + width)) + divisor
  prove 1 << 127 <= n < 1 << 128
  magnitude.limbs_needed(Nat { limbs })
}

pub proof fn few_fives(places: FewPlaces) {
  claim word_fives[places] * (1 << places) == big.power(10, places)
  claim word_fives[places] == big.power(5, places) and word_fives[places] < 1 << 42
}

// A decimal is a fraction over a power of five.
pub proof fn over_fives(found: Key, n: Int, places: Int) {
  require n > 0, 0 <= places < word_fives.size

  spec x = Rational { top: n, bottom: word_fives[places], twos: -places }

  claim x.compare(rational.decimal(n, -places)) == 0
  claim found.holds(x) == found.holds(rational.decimal(n, -places))

  magnitude.word_five(places)
}

proof fn leading_words_of(top: u64, digits: U128) {
  spec sum = top * digits.high + top.mul_high(digits.low)

  claim sum == top * digits.value() / (1 << 64) and sum < 1 << 128
}

// Whether x is an Int's fraction over odd * 2^twos, and `factor` is one over that.
spec fn is_divided_by(x: Rational, factor: Reciprocal) -> Bool {
  x.fives == 0
    and x.top > 0
    and x.bottom < 1 << 42
    and -18 <= x.twos <= 0
    and factor.is_of(x.bottom * (1 << -x.twos))
}

// A product that's off by less than 1 is on the same side of each multiple of 2^43 as the quotient.
proof fn same_side(x: Rational, factor: Reciprocal, zeros: Int, product: Int, m: Int) {
  require is_divided_by(x, factor), 0 <= zeros < 64, x.top * (1 << zeros) < 1 << 64
  require product == x.top * (1 << zeros) * factor.digits.value() / (1 << 64)

  claim x.versus(m * (1 << 43), factor.exponent - zeros - 63) == order_of(product, m * (1 << 43))

  (top, odd, spare) = (x.top * (1 << zeros), x.bottom, 20 + x.twos - factor.exponent)
  (units, unit, twos) = (top * (1 << spare), 1 << -x.twos, factor.exponent - zeros - 63)
  shift_of_sum(spare + 107, -x.twos)
  shift_of_sum(spare, 107)
  shift_of_sum(zeros, spare + 43)
  excess = factor.digits.value() * odd - (1 << spare) * (1 << 107)
  rational.scaling_keeps_order(excess, 0, unit)
  rational.scaling_keeps_order(excess, odd, unit)
  off_by_less_than_one(top, factor.digits.value(), odd, 1 << spare, product)
  multiples_are_apart(units, odd, product, m)
  rational.cross(x, m * (1 << 43), twos)
}

proof fn off_by_less_than_one(top: Int, digits: Int, odd: Int, power: Int, product: Int) {
  require 0 < top < 1 << 64, odd > 0, digits > 0, product == top * digits / (1 << 64)
  require 0 <= digits * odd - power * (1 << 107) < odd

  claim (product - 1) * odd < top * power * (1 << 43) < (product + 1) * odd

  excess = digits * odd - power * (1 << 107)
  prove 0 <= top * excess < odd * (1 << 64)
  mul_monotonic(product * (1 << 64), top * digits, odd)
  mul_monotonic(top * digits + 1, (product + 1) * (1 << 64), odd)
}

proof fn multiples_are_apart(units: Int, odd: Int, product: Int, m: Int) {
  require 0 < odd < 1 << 42, (product - 1) * odd < units * (1 << 43) < (product + 1) * odd

  claim order_of(units * (1 << 43), m * (1 << 43) * odd) == order_of(product, m * (1 << 43))
}

proof fn product_shows(x: Rational, factor: Reciprocal, zeros: Int, product: Int, size: Estimate) {
  spec doublings = Int(product < 1 << 127)

  require is_divided_by(x, factor), 0 <= zeros < 64, x.top * (1 << zeros) < 1 << 64
  require product == x.top * (1 << zeros) * factor.digits.value() / (1 << 64), product >= 1 << 126
  require size.digits.value() == if doublings == 1 { 2 * product } else { product }
  require size.twos == factor.exponent - zeros - 63 - doublings

  claim shows(size, false, x)

  (kept, twos) = (size.digits.value() / (1 << 44), factor.exponent - zeros - 63)
  (below, above) = if doublings == 1 { (kept, kept + 1) } else { (2 * kept, 2 * kept + 2) }
  same_side(x, factor, zeros, product, below)
  same_side(x, factor, zeros, product, above)
  rational.move(x, below * (1 << 43), twos, kept, size.twos + 44)
  rational.move(x, above * (1 << 43), twos, kept + 1, size.twos + 44)
  unfold shows(size, false, x)
  cases doublings == 1
}

proof fn starts_show(x: Rational, size: Estimate, is_cut: Bool) {
  spec n = size.digits.value()

  require x.top > 0, n >= 1 << 127, x.starts_with(n, size.twos, is_cut)

  claim shows(size, is_cut, x)

  rational.truncate(x, n, size.twos, is_cut, 44, n / (1 << 44))
}

proof fn exact_shows(size: Estimate, x: Rational) {
  require size.holds(x), size.error == 0

  claim shows(size, false, x)

  estimate.within_units(size, x)
  starts_show(x, size, false)
}

proof fn times_fives(size: Estimate, n: Int, tens: Int) {
  require 0 <= tens < word_fives.size, n > 0, size.error == 0
  require size.holds(binary(n * word_fives[tens], tens))

  claim shows(size, false, rational.decimal(n, tens))

  (x, y) = (binary(n * word_fives[tens], tens), rational.decimal(n, tens))
  estimate.holds_equal(size, x, y)
  exact_shows(size, y)
}

proof fn beyond_keys(x: Rational, low: Int, high: Int) {
  require x.top > 0

  claim if x.versus(1, low) >= 0 and low >= 1024 { too_large.holds(x) }
  claim if x.versus(1, high) < 0 and high <= -1105 { too_small.holds(x) }

  rational.move(x, 1, low, 1, 1024)
  rational.move(x, 1, high, 1, -1105)
}

proof fn digits_beyond_keys(size: Estimate, is_cut: Bool, x: Rational) {
  require shows(size, is_cut, x)

  claim if size.twos + 127 > 1023 { too_large.holds(x) }
  claim if size.twos + 127 <= -1106 { too_small.holds(x) }

  kept = size.digits.value() / (1 << 44)
  rational.move(x, kept, size.twos + 44, 1, size.twos + 127)
  rational.move(x, kept + 1, size.twos + 44, 1, size.twos + 128)
  beyond_keys(x, size.twos + 127, size.twos + 128)
}

proof fn subnormal(size: Estimate, is_cut: Bool, x: Rational, found: Key) {
  spec dropped = -1106 - size.twos

  require shows(size, is_cut, x), 44 <= dropped < 128

  spec kept = size.digits.shr(dropped)

  require found.bits == kept.shr(32).low
  require found.tail == u32.wrap(kept.low) | u32(is_cut or kept.shl(dropped) != size.digits)

  claim found.is_of(x)

  (n, k, unit) = (size.digits.value(), kept.value(), 1 << (dropped - 43))
  unfold shows(size, is_cut, x)
  rational.two_to(dropped)
  shift_of_sum(dropped - 44, 1)
  prove k * (1 << dropped) <= n < (k + 1) * (1 << dropped)
  prove k < 1 << 84
  prove kept.shl(dropped).value() == k * (1 << dropped)
  halved(n, k, 1 << (dropped - 44))
  prove found.bits == k / (1 << 32)
  prove found.significand() / 2 == k / 2 and found.exponent_field() == 0
  prove (found.tail % 2 == 1) == (k % 2 == 1 or is_cut or k * (1 << dropped) != n)
  rational.truncate(
    x,
    n / (1 << 44),
    size.twos + 44,
    is_cut or n % (1 << 44) != 0,
    dropped - 43,
    k / 2,
  )
}

// Dropping some bits and then one more is the same as dropping 44 and then the rest.
proof fn halved(n: Int, k: Int, unit: Int) {
  require k >= 0, unit > 0, k * unit * (1 << 44) <= n < (k + 1) * unit * (1 << 44)

  claim k / 2 * (2 * unit) <= n / (1 << 44) < (k / 2 + 1) * (2 * unit)
  claim (n % (1 << 44) != 0 or k / 2 * (2 * unit) != n / (1 << 44))
    == (k % 2 == 1 or k * unit * (1 << 44) != n)
}

proof fn clear_of_edges(size: Estimate, x: Rational) {
  spec n = size.digits.value()

  require size.holds(x), 2 * size.error < n % (1 << 44) < (1 << 44) - 2 * size.error

  claim shows(size, true, x)

  estimate.within_units(size, x)
  rational.move(x, n - 2 * size.error, size.twos, n / (1 << 44), size.twos + 44)
  rational.move(x, n + 2 * size.error, size.twos, n / (1 << 44) + 1, size.twos + 44)
}

proof fn quotient_size(x: Rational, q: Int, twos: Int, is_cut: Bool) {
  require x.starts_with(q, twos, is_cut), x.is_between(twos + 89, twos + 91)

  claim 1 << 89 <= q < 1 << 91

  rational.move(x, q, twos, 1, twos + 91)
  rational.move(x, q + 1, twos, 1, twos + 89)
}

// A quotient of more than 84 bits has all that a key needs, though zeros were shifted in after it.
proof fn short_quotient_shows(x: Rational, q: Int, twos: Int, is_cut: Bool, size: Estimate) {
  require x.top > 0, x.starts_with(q, twos, is_cut), 1 << 89 <= q < 1 << 91
  require estimate.is_normalized(size, q, twos)

  claim shows(size, is_cut, x)

  (n, zeros) = (size.digits.value(), twos - size.twos)
  prove zeros == 37 or zeros == 38

  rational.truncate(x, q, twos, is_cut, 44 - zeros, n / (1 << 44))
}
