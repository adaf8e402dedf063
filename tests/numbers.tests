// Draws Numbers, through the package's own constructors, along with their true values.

import big { Integer }
import random { Rng }
import unlike { Number }
import ../core/magnitude { Magnitude }
import ./everyday { any_everyday, everyday_near }
import ./plain { Ratio, whole }
import ./samples { any_magnitude, magnitude_near, rough_log2, value_of }

pub data Sample { number: Number, value: Ratio }

pub fn numbers_of(samples: [Sample]) -> List<Number> { samples.map(sample => sample.number) }

pub fn values_of(samples: [Sample]) -> List<Ratio> { samples.map(sample => sample.value) }

pub fn sample_of(magnitude: Magnitude, is_negative: Bool) -> Sample {
  sign: i128 = if is_negative { -1 } else { 1 }
  value = value_of(magnitude).times(whole(sign))
  number = match magnitude {
    :binary(n, 0) => Number.integer(sign * n)
    :binary(n, twos) => {
      x = F64(Int(sign)) * F64(n).ldexp(twos)
      if x.is_finite() {
        return Sample { number: Number.float(x), value: plain.of_float(x) }
      }

      Number.big_integer(value.numerator)
    }
    :decimal(n, tens) => Number.decimal(sign * n, tens)
    :fraction(n, d) => Number.fraction(n, sign * d) catch _ { panic("d isn't zero") }
    :wide(wide) => if wide.denominator.to_u64() == 1 {
      Number.big_decimal(Integer.from_sign_and_magnitude(is_negative, wide.numerator), wide.tens)
    } else {
      Number.big_fraction(value.numerator, value.denominator) catch _ { panic("it isn't zero") }
    }
  }

  Sample { number, value }
}

pub fn any_sample(edit rng: Rng) -> Sample {
  magnitude = any_magnitude(edit rng)
  sample_of(magnitude, rng.below(2) == 0)
}

// A number of any type that's close to `value`, which isn't zero, and is often equal to it.
pub fn sample_near(edit rng: Rng, value: Ratio) -> Sample {
  sample_of(magnitude_near(edit rng, value.size()), value.numerator.negative)
}

pub fn zero() -> Sample { Sample { number: Number.integer(0), value: whole(0) } }

// Does what `sample_near` does, but takes zero too, and often gives an everyday number.
pub fn close_to(edit rng: Rng, value: Ratio) -> Sample {
  if value.numerator.is_zero() { return zero() }
  if rng.below(2) == 0 and rough_log2(value).abs() < 900 {
    // A step away from a small fraction may be on the other side of zero.
    near = everyday_near(edit rng, value).sample
    if near.value.numerator.negative == value.numerator.negative { return near }
  }

  sample_near(edit rng, value)
}

// Zero, an everyday number or any other.
pub fn any_number(edit rng: Rng) -> Sample {
  match rng.below(12) {
    0 => zero()
    1..=4 => any_sample(edit rng)
    else => any_everyday(edit rng).sample
  }
}

// A few clusters of numbers that are close or equal, and some zeros, in no order.
pub fn crowd(edit rng: Rng) -> List<Sample> {
  var samples =
    [Number.float(-0.0), Number.decimal(0, 9)].map(number => Sample { number, value: whole(0) })
  for _ in 0..3 {
    center = any_sample(edit rng)
    for _ in 0..5 { samples.push(sample_near(edit rng, center.value)) }
    samples.push(center)
  }

  rng.shuffle(edit samples)
  samples
}
