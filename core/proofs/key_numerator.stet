// Why rounding a key's product gives the numerator back.

part of key

proof fn masked(n: U128, width: Int, kept_bits: u64) {
  require 0 <= width < 64, kept_bits == (1 << 64) - (1 << width)

  claim n.high * (1 << 64) + (n.low & kept_bits) == n.value() / (1 << width) * (1 << width)
}

proof fn restored(found: Key, x: Rational, numerator: Int) {
  require found.is_over(x.bottom, x), x.bottom < 1 << 42

  spec unit = 1 << u64(2 * x.bottom - 1).bit_width()

  require numerator == (found.significand() + 1) * x.bottom / unit * unit

  claim Rational { top: numerator, bottom: x.bottom, twos: found.last_bit() }.compare(x) == 0

  (d, n, gap, zeros) = (x.bottom, found.significand(), found.tail % 2, x.twos - found.last_bit())
  width = u64(2 * d - 1).bit_width()
  within_one(found, x)
  rational.cross(x, n - gap, found.last_bit())
  rational.cross(x, n + gap, found.last_bit())
  mul_monotonic(1 << 84, n - gap, d)

  product = x.top * (1 << zeros)
  prove (n - 1) * d < product < (n + 1) * d and product >= d * (1 << 84)

  // So the true product ends in enough zeros to be a multiple of the unit.
  mul_monotonic(x.top, 1 << 83, 1 << zeros)

  big.division_is_unique((n + 1) * d, unit, x.top * (1 << (zeros - width)), (n + 1) * d - product)
  prove numerator == product
  rational.two_to(zeros)
  unfold Rational { top: numerator, bottom: d, twos: found.last_bit() }.compare(x)
}
