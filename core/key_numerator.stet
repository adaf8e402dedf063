// Recovers a packed number's numerator from its key, which is how it's hashed.

part of key

// A divisor, and the bits of a product that are worth at least twice as much as it.
pub type Rounder { pub readonly divisor: Divisor, kept_bits: u64 }
  claim @kept_bits == (1 << 64) - (1 << (2 * @divisor - 1).bit_width())

pub inline fn rounder(divisor: Divisor) -> Rounder {
  claim result.divisor == divisor

  Rounder { divisor, kept_bits: ~((u64(1) << (2 * divisor - 1).bit_width()) - 1) }
}

// Whether x is a short numerator over the divisor, times a power of two, and this is its key.
pub spec fn Key.is_over(self, divisor: Int, x: Rational) -> Bool {
  @is_normal() and @holds(x) and x.top <= short_limit() and x.bottom == divisor and x.fives == 0
}

// Without its sign, the number is exactly result / divisor * 2^twos.
//
// The digits are off by less than 1, so their product is off by less than the divisor. The true
// product is a numerator of at most 83 bits followed by zeros, so rounding to those restores it.
pub inline fn Key.numerator_over(self, by: Rounder) -> U128 {
  spec found = Rational { top: result.value(), bottom: by.divisor, twos: @last_bit() }

  claim every x: Rational {
    if @is_over(by.divisor, x) { found.compare(x) == 0 }
  } by {
    if @is_over(by.divisor, x) { restored(self, x, result.value()) }
  }

  claim if by.divisor == 1 and @tail % 2 == 0 { result.value() == @significand() }

  raised = @digits_times(by.divisor).wrapping_add(U128 { low: by.divisor })
  proof masked(raised, (2 * by.divisor - 1).bit_width(), by.kept_bits)
  U128 { high: raised.high, low: raised.low & by.kept_bits }
}
