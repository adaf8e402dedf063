// Sums and products of what keys or leading words show, rounded outward. They settle most questions
// about a difference or a count, and take no longer for a long number.
// estimate.stet says what each kind of approximate number is for.

import ./estimate { Estimate }
import ./key { Key }
import ./magnitude { Magnitude, Order, scale_of }
import ./rational { Rational, binary }
import ./rounding { Counted, Split }

pub data Rough { low: i128, high: i128, twos: Int }

pub spec fn Rough.holds(self, x: Rational) -> Bool {
  x.versus(@low, @twos) >= 0 and x.versus(@high, @twos) <= 0
}

// Returns none for the largest keys, one of which stands for every number beyond it too.
pub inline fn of_key(found: Key) -> Rough? {
  claim if result is some(bounds) {
    every x: Rational {
      if found.holds(x) or found == key.zero and x.top == 0 {
        bounds.holds(x.with_sign(found.is_negative()))
      }
    }
  } by {
    if found.holds(x) { key.within_one(found, x) }
  }

  claim if result is some(bounds) {
    if found.is_negative() { bounds.high <= 0 } else { bounds.low >= 0 }
  }

  if found.twos() >= key.largest_twos { return none }
  (digits, margin) = (found.digits(), Int(not found.is_exact()))
  size = Rough { low: digits - margin, high: digits + margin, twos: found.twos() }
  if found.is_negative() { size.negated() } else { size }
}

// A count that's below 2^tiny_twos is only known to be that small.
pub const tiny_twos = -128

// Up to this power of ten, a magnitude's bounds are still good to 80 bits.
pub const most_tens = 1 << 40

// The bounds of a count: a magnitude, with 10^tens in place of its own power of ten. Returns none
// if that's too large a power.
pub fn of_count(size: Magnitude, tens: i128) -> Rough? {
  claim if result is some(bounds) { bounds.holds(size.with_tens(tens)) }
  claim never allocates

  scale = scale_of(size.bit_length(), tens)
  proof magnitude.inside_scale(size, size.bit_length(), tens, scale)
  proof rational.move(size.with_tens(tens), 1, scale.high, 1, tiny_twos)
  if scale.high <= tiny_twos { return Rough { low: 0, high: 1, twos: tiny_twos } }

  if tens.abs() > most_tens { return none }
  found = estimate.of_magnitude(size, Int(tens))
  if found.error >= estimate.useless_error { return none }

  // Dropping three bits leaves room to add two counts.
  digits = found.digits.shr(3).wrap_to_i128()
  proof within_error(found, size.with_tens(tens), digits)
  Rough { low: digits - found.error, high: digits + 1 + found.error, twos: found.twos + 3 }
}

pub inline fn Rough.negated(self) -> Rough {
  claim every x: Rational {
    if @holds(x) { result.holds(x.negated()) }
  } by {
    rational.signs(x, binary(@low, @twos))
    rational.signs(x, binary(@high, @twos))
  }

  Rough { low: -@high, high: -@low, twos: @twos }
}

// The same bounds, in units of 2^twos that are no smaller than their own.
inline fn Rough.coarsened(self, twos: Int) -> Rough {
  require twos >= @twos

  claim result.twos == twos and (result.low >= 0) == (@low >= 0)
  claim result.low * (1 << (twos - @twos)) <= @low and @high <= result.high * (1 << (twos - @twos))
  claim every x: Rational {
    if @holds(x) { result.holds(x) }
  } by {
    rational.move(x, @low, @twos, result.low, twos)
    rational.move(x, @high, @twos, result.high, twos)
  }

  dropped = min(twos - @twos, 127)
  Rough { low: @low >> dropped, high: -(-@high >> dropped), twos }
}

pub inline fn Rough.plus(self, other: Rough) -> Rough {
  claim every x: Rational {
    every y: Rational {
      if @holds(x) and other.holds(y) { result.holds(x.plus(y)) }
    }
  } by {
    sum_holds(@coarsened(result.twos), x, other.coarsened(result.twos), y)
  }

  twos = max(@twos, other.twos)
  (a, b) = (@coarsened(twos), other.coarsened(twos))
  Rough { low: a.low + b.low, high: a.high + b.high, twos }
}

pub inline fn Rough.minus(self, other: Rough) -> Rough {
  claim every x: Rational {
    every y: Rational {
      if @holds(x) and other.holds(y) { result.holds(x.minus(y)) }
    }
  }

  @plus(other.negated())
}

// Both have to come from the keys of numbers that aren't negative. Each is cut to 62 bits.
pub inline fn Rough.times(self, other: Rough) -> Rough {
  require @low >= 0, other.low >= 0

  claim every x: Rational {
    every y: Rational {
      if @holds(x) and other.holds(y) { result.holds(x.times(y)) }
    }
  } by {
    product_holds(@coarsened(@twos + 23), x, other.coarsened(other.twos + 23), y)
  }

  (a, b) = (@coarsened(@twos + 23), other.coarsened(other.twos + 23))
  Rough { low: a.low * b.low, high: a.high * b.high, twos: a.twos + b.twos }
}

// Returns none if the bounds leave a doubt.
pub inline fn Rough.sign(self) -> Order? {
  claim if result is some(order) {
    every x: Rational {
      if @holds(x) { order == x.top.sign() }
    }
  }

  if @low > 0 { 1 } else if @high < 0 { -1 } else if @low == @high { 0 } else { none }
}

// Counts the units in a positive number. Returns none if a multiple of a half is within the bounds.
pub fn Rough.count(self) -> Counted? {
  claim every x: Rational {
    if x.top > 0 and @holds(x) and result is some(found) { found.is_of(x) }
  } by {
    rational.move(x, @low, @twos, 1, 64)
  }

  if @twos >= 0 {
    return if @low >= 1 << 64 { :too_many } else { none }
  }

  // The count is strictly between these multiples of a half.
  around = Rough { low: @low - 1, high: @high + 1, twos: @twos }.coarsened(-1)
  halves = max(around.low, 0)
  prove every x: Rational {
    if x.top > 0 and @holds(x) {
      x.versus(halves, -1) > 0
        and (around.high > halves + 1 or x.versus(halves + 1, -1) < 0)
        and (halves < 1 << 65 or x.versus(1, 64) >= 0)
    }
  } by {
    rational.signs(x, binary(0, -1))
    rational.move(x, @low, @twos, around.low, -1)
    rational.move(x, @high, @twos, around.high, -1)
    rational.move(x, around.high, -1, halves + 1, -1)
    rational.move(x, halves, -1, 1, 64)
  }

  whole = u64.of(halves >> 1) else return :too_many
  if around.high > halves + 1 { return none }
  :split(Split { whole, rest: 2 * Int(halves & 1) + 1 })
}

pub proof fn holds_equal(bounds: Rough, x: Rational, y: Rational) {
  require x.compare(y) == 0

  claim bounds.holds(x) == bounds.holds(y)

  rational.substitute(x, y, binary(bounds.low, bounds.twos))
  rational.substitute(x, y, binary(bounds.high, bounds.twos))
}

// A part in 2^127 of two words is less than one of their eights.
proof fn within_error(found: Estimate, x: Rational, eights: Int) {
  spec (n, twos, error) = (found.digits.value(), found.twos, found.error)

  require found.holds(x), error < estimate.useless_error, eights == n / 8

  claim x.versus(eights - error, twos + 3) >= 0 and x.versus(eights + 1 + error, twos + 3) <= 0

  rational.move(x, n * ((1 << 127) - error), twos - 127, eights - error, twos + 3)
  rational.move(x, n * ((1 << 127) + error), twos - 127, eights + 1 + error, twos + 3)
}

proof fn sum_holds(a: Rough, x: Rational, b: Rough, y: Rational) {
  claim if a.holds(x) and b.holds(y) and a.twos == b.twos {
    x.plus(y).versus(a.low + b.low, a.twos) >= 0 and x.plus(y).versus(a.high + b.high, a.twos) <= 0
  }

  for_bound(x, a.low, y, b.low, a.twos)
  for_bound(x, a.high, y, b.high, a.twos)
}

proof fn for_bound(x: Rational, m: Int, y: Rational, n: Int, twos: Int) {
  claim rational.adds_up(x.versus(m, twos), y.versus(n, twos), x.plus(y).versus(m + n, twos))

  rational.sums(x, binary(m, twos), y, binary(n, twos))
}

proof fn product_holds(a: Rough, x: Rational, b: Rough, y: Rational) {
  spec twos = a.twos + b.twos

  claim if a.holds(x) and b.holds(y) and a.low >= 0 and b.low >= 0 {
    x.times(y).versus(a.low * b.low, twos) >= 0 and x.times(y).versus(a.high * b.high, twos) <= 0
  }

  rational.signs(x, binary(a.low, a.twos))
  rational.signs(x, binary(a.high, a.twos))
  rational.signs(y, binary(b.low, b.twos))
  rational.signs(y, binary(b.high, b.twos))
  if a.low > 0 and y.top > 0 { rational.multiply(x, a.low, a.twos, y, b.low, b.twos) }
  if a.high > 0 and y.top > 0 { rational.multiply(x, a.high, a.twos, y, b.high, b.twos) }
}
