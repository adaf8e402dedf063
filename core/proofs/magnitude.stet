// Why a magnitude is inside its scale.

part of magnitude

pub proof fn is_positive(n: PositiveNat) {
  claim n.value() > 0

  n.equals_by_value(Nat.zero())
}

pub proof fn word_five(n: Int) {
  claim if 0 <= n < word_fives.size { word_fives[n] == big.power(5, n) }
}

// Whether n has this many bits.
pub spec fn has_width(n: Int, width: Int) -> Bool {
  width > 0 and 1 << (width - 1) <= n < 1 << width
}

pub proof fn wide_width(n: U128) {
  require n.value() > 0

  claim has_width(n.value(), n.bit_width()) and n.bit_width() + n.leading_zeros() == 128

  if n.high != 0 { shift_of_sum(n.high.bit_width() - 1, 64) }
}

// A shift into the leading zeros loses nothing.
pub proof fn shift_fits(n: U128, by: Int) {
  require n.value() > 0, 0 <= by <= n.leading_zeros()

  claim n.shl(by).value() == n.value() * (1 << by)

  wide_width(n)
  rational.two_to(by)
  shift_of_sum(n.bit_width(), by)
  shift_of_sum(n.bit_width() + by, 128 - n.bit_width() - by)
  prove n.value() * (1 << by) < 1 << 128
}

pub proof fn nat_width(n: PositiveNat) {
  claim has_width(n.value(), big.bit_size(n.value()))

  is_positive(n)
  big.bit_size_lower_bound(n.value())
  big.bit_size_upper_bound(n.value())
  rational.two_to(big.bit_size(n.value()))
}

pub proof fn width_in_twos(n: Int, width: Int, twos: Int) {
  require has_width(n, width)

  claim rational.binary(n, twos).versus(1, width - 1 + twos) >= 0
  claim rational.binary(n, twos).versus(1, width + twos) < 0

  rational.cross(rational.binary(n, twos), 1, width - 1 + twos)
}

pub proof fn ratio_size(x: Rational, top_width: Int, bottom_width: Int) {
  spec length = top_width - bottom_width + x.twos

  require x.fives == 0, has_width(x.top, top_width), has_width(x.bottom, bottom_width)

  claim x.is_between(length - 1, length + 1)

  (top, bottom) = (rational.binary(x.top, x.twos), rational.binary(x.bottom, 0))
  width_in_twos(x.top, top_width, x.twos)
  width_in_twos(x.bottom, bottom_width, 0)
  rational.divide(top, bottom, 1, length - 1, 1, bottom_width)
  rational.divide(top, bottom, 1, length + 1, 1, bottom_width - 1)
}

// How many more bits the numerator has than the denominator, counting the power of two.
spec fn Magnitude.length(self) -> Int {
  x = @with_tens(0)
  big.bit_size(x.top) - big.bit_size(x.bottom) + x.twos
}

pub proof fn word_bit_size(n: Word) { claim n.bit_width() == big.bit_size(n) }

proof fn has_bit_length(size: Magnitude) {
  spec x = size.with_tens(0)

  claim x.is_between(size.length() - 1, size.length() + 1)
  claim if size is not :wide(_) {
    size.length() == u64(x.top).bit_width() - u64(x.bottom).bit_width() + x.twos
  }

  if size is :wide(wide) { nat_width(wide.numerator) } else { word_bit_size(u64(x.top)) }

  ratio_size(x, big.bit_size(x.top), big.bit_size(x.bottom))
}

pub proof fn same_power(base: Int, n: Int) {
  claim big.power(base, n) == base.power(n)

  if n > 0 { same_power(base, n - 1) }
}

proof fn root_keeps_order(a: Int, b: Int, n: Int) {
  require 0 < a < b, n > 0

  claim a.power(n) < b.power(n)

  if n > 1 { root_keeps_order(a, b, n - 1) }
}

// If a^m <= b^n, and i / j is no more than m / n, then a^i <= b^j.
proof fn smaller_ratio(a: Int, m: Int, b: Int, n: Int, i: Int, j: Int) {
  require a > 0, b > 0, m >= 0, n > 0, i >= 0, j >= 0
  require big.power(a, m) <= big.power(b, n), i * n <= j * m

  claim big.power(a, i) <= big.power(b, j)

  same_power(a, m)
  power_of_power(a, i, n)
  power_of_power(a, m, j)
  power_of_power(b, n, j)
  power_of_power(b, j, n)
  power_grows_with_exponent(a, i * n, m * j)
  power_grows_with_base(a.power(m), b.power(n), j)
  if b.power(j) < a.power(i) { root_keeps_order(b.power(j), a.power(i), n) }
}

pub proof fn ten_to(n: Int) {
  claim big.power(10, n) == big.power(5, n) * big.power(2, n)

  if n > 0 { ten_to(n - 1) }
}

pub proof fn ten_against_two(tens: Int, twos: Int) {
  spec under = tens * (bits_in_65536_digits - 1)
  spec over = tens * bits_in_65536_digits

  claim if twos * 65_536 <= min(under, over) { rational.decimal(1, tens).versus(1, twos) >= 0 }
  claim if twos * 65_536 >= max(under, over) { rational.decimal(1, tens).versus(1, twos) <= 0 }

  // So log2(10) is between 485 / 146 and 2136 / 643, which are between the two rates.
  prove big.power(2, 485) <= big.power(10, 146) and big.power(10, 643) <= big.power(2, 2136)
  (t, k) = (tens.abs(), if tens < 0 { -twos } else { twos })
  if 0 <= k and k * 146 <= t * 485 { smaller_ratio(2, 485, 10, 146, k, t) }
  if k * 643 >= t * 2136 { smaller_ratio(10, 643, 2, 2136, t, k) }
  ten_in_full(tens, twos)
}

proof fn ten_in_full(tens: Int, twos: Int) {
  claim rational.decimal(1, tens).versus(1, twos) == rational.order_of(
    big.power(10, tens) * big.power(2, -twos),
    big.power(10, -tens) * big.power(2, twos),
  )

  x = rational.decimal(1, tens)
  rational.compare_in_units(x, rational.binary(1, twos), min(tens, 0) + min(twos, 0), min(tens, 0))
  big.exponents_add(2, max(tens, 0), max(-twos, 0))
  big.exponents_add(2, max(-tens, 0), max(twos, 0))
  ten_to(-tens)
}

// A magnitude, with any power of ten, is inside the scale that its bit length gives.
pub proof fn inside_scale(size: Magnitude, bit_length: Int, tens: Int, scale: Scale) {
  require size.with_tens(0).is_between(bit_length - 1, bit_length + 1)
  require rational.decimal(1, tens).versus(1, scale.low - bit_length + 1) >= 0
  require rational.decimal(1, tens).versus(1, scale.high - bit_length - 1) <= 0

  claim size.with_tens(tens).is_between(scale.low, scale.high)

  (x, y) = (size.with_tens(0), rational.decimal(1, tens))
  rational.multiply(x, 1, bit_length - 1, y, 1, scale.low - bit_length + 1)
  rational.multiply(x, 1, bit_length + 1, y, 1, scale.high - bit_length - 1)
}

// A long number starts with its limbs from `at` on.
pub proof fn leading_limbs(n: Nat, at: Int) {
  require 0 <= at < n.limbs.size

  claim rational.binary(n.value(), 0)
    .starts_with(big.limbs_value(n.limbs[at..]), 64 * at, n.limbs[..at].any(limb => limb != 0))

  (x, head) = (rational.binary(n.value(), 0), big.limbs_value(n.limbs[at..]))
  big.value_split_at_limb(n.limbs, at)
  big.limb_place_value(at)
  rational.two_to(64 * at)
  only_zeros_are_zero(n.limbs[..at])
  rational.truncate(x, n.value(), 0, false, 64 * at, head)
}

proof fn only_zeros_are_zero(limbs: [u64]) {
  claim (big.limbs_value(limbs) != 0) == limbs.any(limb => limb != 0)

  if limbs.size > 0 { only_zeros_are_zero(limbs[1..]) }
}

pub proof fn value_of_few(limbs: [u64]) {
  claim if limbs.size == 1 { big.limbs_value(limbs) == limbs[0] }
  claim if limbs.size == 2 { big.limbs_value(limbs) == limbs[1] * (1 << 64) + limbs[0] }
  claim if limbs.size == 3 {
    big.limbs_value(limbs) == limbs[2] * (1 << 128) + limbs[1] * (1 << 64) + limbs[0]
  }
}

pub proof fn limbs_needed(n: Nat) {
  claim if n.limbs.size > 2 { n.value() >= 1 << 128 }

  if n.limbs.size > 2 { only_zeros_are_zero(n.limbs[2..]) }
}
