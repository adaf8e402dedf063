// Sums and products of what keys show, rounded outward. They settle most questions about a
// difference, and never look at a number's digits.

import ./key { Key }
import ./magnitude { Order }

// The number is from low * 2^twos up to high * 2^twos.
pub data Rough { low: i128, high: i128, twos: Int }

// Returns none for the largest keys, one of which stands for every number beyond it too.
pub inline fn of_key(found: Key) -> Rough? {
  if found.twos() >= 939 { return none }
  (digits, margin) = (found.digits(), Int(not found.is_exact()))
  size = Rough { low: digits - margin, high: digits + margin, twos: found.twos() }
  if found.is_negative() { size.negated() } else { size }
}

pub inline fn Rough.negated(self) -> Rough { Rough { low: -@high, high: -@low, twos: @twos } }

// The same bounds, in units of 2^twos that are no smaller than their own.
inline fn Rough.coarsened(self, twos: Int) -> Rough {
  dropped = min(twos - @twos, 127)
  Rough { low: @low >> dropped, high: -(-@high >> dropped), twos }
}

pub inline fn Rough.plus(self, other: Rough) -> Rough {
  twos = max(@twos, other.twos)
  (a, b) = (@coarsened(twos), other.coarsened(twos))
  Rough { low: a.low + b.low, high: a.high + b.high, twos }
}

pub inline fn Rough.minus(self, other: Rough) -> Rough { @plus(other.negated()) }

// Both have to come from the keys of numbers that aren't negative. Each is cut to 62 bits.
pub inline fn Rough.times(self, other: Rough) -> Rough {
  (a, b) = (@coarsened(@twos + 23), other.coarsened(other.twos + 23))
  Rough { low: a.low * b.low, high: a.high * b.high, twos: a.twos + b.twos }
}

// Returns none if the bounds leave a doubt.
pub inline fn Rough.sign(self) -> Order? {
  if @low > 0 { 1 } else if @high < 0 { -1 } else if @low == @high { 0 } else { none }
}
