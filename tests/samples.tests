// Draws numbers for the tests. Independent random numbers are almost never close, so most pairs
// here are one number, and that number rounded to another form.

import big { Integer, Nat }
import random { Rng }
import ../core/magnitude { Magnitude, Wide, wide }
import ./plain { Ratio, power, ratio, whole }

pub fn between(edit rng: Rng, low: Int, high: Int) -> Int { low + rng.below(high - low + 1) }

// A number of exactly this many bits. Long runs of ones and zeros are what break carries and
// bounds.
pub fn any_nat(edit rng: Rng, bits: Int) -> Nat {
  var n = Nat.from_u64(1)
  while n.bit_length() < bits {
    run = min(bits - n.bit_length(), 1 + rng.below(62))
    tail = match rng.below(4) {
      0 => 0
      1 => (1 << run) - 1
      else => rng.below(1 << run)
    }

    n = n.shl(run).add(Nat.from_u64(u64(tail)))
  }

  n
}

pub fn any_word(edit rng: Rng) -> u64 {
  bits = if rng.below(4) == 0 { 64 } else { between(edit rng, 1, 64) }
  any_nat(edit rng, bits).to_u64() else panic("it has at most 64 bits")
}

pub fn any_wide_nat(edit rng: Rng) -> Nat {
  bits = between(edit rng, 1, 260)
  any_nat(edit rng, bits)
}

// An exponent, which is most often small.
pub fn any_exponent(edit rng: Rng, limit: Int) -> Int {
  reach = min(limit, [0, 3, 30, 70, limit][rng.below(5)])
  between(edit rng, -reach, reach)
}

pub fn any_magnitude(edit rng: Rng) -> Magnitude {
  match rng.below(4) {
    0 => :binary(any_word(edit rng), any_exponent(edit rng, 971))
    1 => :decimal(any_word(edit rng), any_exponent(edit rng, 420))
    2 => :fraction(any_word(edit rng), any_word(edit rng))
    else => :wide(Frozen.of(Wide {
      numerator: any_wide_nat(edit rng),
      denominator: any_wide_nat(edit rng),
      twos: 0,
      tens: any_exponent(edit rng, 420),
    }))
  }
}

pub fn value_of(magnitude: Magnitude) -> Ratio {
  match magnitude {
    :binary(significand, twos) => whole(significand).times(power(2, twos))
    :decimal(coefficient, tens) => whole(coefficient).times(power(10, tens))
    :fraction(numerator, denominator) => whole(numerator).over(whole(denominator))
    :wide(wide) => ratio(wide.numerator.to_integer(), wide.denominator.to_integer())
      .times(power(2, wide.twos))
      .times(power(10, wide.tens))
  }
}

// How many times `unit` goes into `value`, give or take one.
pub fn units_in(edit rng: Rng, value: Ratio, unit: Ratio) -> Integer {
  count = value.over(unit)
  floor = count.numerator.div_rounded(count.denominator, :floor) else panic("the unit isn't zero")
  floor.add_int([0, 0, 1, -1][rng.below(4)])
}

pub fn rough_log2(value: Ratio) -> Int {
  value.numerator.magnitude.bit_length() - value.denominator.magnitude.bit_length()
}

// A magnitude of any form that's close to `value`, and is often equal to it.
pub fn magnitude_near(edit rng: Rng, value: Ratio) -> Magnitude {
  loop {
    bits = if rng.below(2) == 0 { between(edit rng, 50, 64) } else { between(edit rng, 1, 200) }
    twos = rough_log2(value) - bits
    tens = twos * 3 / 10
    denominator = any_nat(edit rng, (-twos).clamp(1, 200))
    match rng.below(5) {
      0 => if word_of(units_in(edit rng, value, power(2, twos))) is some(n)
          and -1075 <= twos <= 971 {
        return :binary(n, twos)
      }
      1 => if word_of(units_in(edit rng, value, power(10, tens))) is some(n) {
        return :decimal(n, tens)
      }
      2 => if denominator.to_u64() is some(d) {
        if word_of(units_in(edit rng, value, whole(1).over(whole(d)))) is some(n) {
          return :fraction(n, d)
        }
      }
      3 => {
        n = units_in(edit rng, value, power(10, tens))
        if n.sign() > 0 { return wide(n.magnitude, Nat.from_u64(1), tens) }
      }
      else => {
        factor = any_wide_nat(edit rng)
        n = value.numerator.magnitude.mul(factor).add(Nat.from_u64(u64(rng.below(2))))
        return wide(n, value.denominator.magnitude.mul(factor), 0)
      }
    }
  }
}

fn word_of(n: Integer) -> u64? {
  if n.sign() > 0 { n.magnitude.to_u64() } else { none }
}
