// Draws tolerances that two numbers are right at the edge of, along with their true values.

import random { Rng }
import unlike { Number, Tolerance }
import ./everyday { any_everyday, everyday_near }
import ./numbers { Sample, any_sample, sample_near }
import ./plain { Allowance, Ratio, power, whole }
import ./samples { rough_log2 }

pub data Drawn { tolerance: Tolerance, allowance: Allowance }

// Reads a number as `parse` does, except that "~0.1" is the double that's nearest to a tenth.
pub fn number(text: Str) -> Number {
  digits = text.strip_prefix("~") else return Number.parse(text)
  Number.float(digits.to_float() else panic("it's a double"))
}

pub fn tolerance(absolute: Str, relative: Str) -> Tolerance {
  Tolerance(number(absolute), number(relative))
}

pub fn zero() -> Sample { Sample { number: Number.integer(0), value: whole(0) } }

// A number of any type that's close to `value`, on its side of zero, and is often equal to it.
pub fn close_to(edit rng: Rng, value: Ratio) -> Sample {
  if value.numerator.is_zero() { return zero() }
  if rng.below(2) == 0 and rough_log2(value).abs() < 900 {
    // A step away from a small fraction may be on the other side of zero.
    near = everyday_near(edit rng, value).sample
    if near.value.numerator.negative == value.numerator.negative { return near }
  }

  sample_near(edit rng, value)
}

pub fn any_number(edit rng: Rng) -> Sample {
  match rng.below(12) {
    0 => zero()
    1..=4 => any_sample(edit rng)
    else => any_everyday(edit rng).sample
  }
}

// Each part is zero, or about as large as it takes for the two to match.
pub fn at_the_edge(edit rng: Rng, a: Ratio, b: Ratio) -> Drawn {
  distance = a.distance_to(b)
  larger = if a.size().compare(b.size()) > 0 { a.size() } else { b.size() }
  absolute = if rng.below(2) == 0 { close_to(edit rng, distance) } else { zero() }
  var relative = zero()
  if rng.below(2) == 0 and not distance.numerator.is_zero() {
    relative = close_to(edit rng, distance.over(larger))
    while relative.value.compare(whole(1)) >= 0 {
      relative = close_to(edit rng, whole(1).distance_to(power(2, -1 - rng.below(200))))
    }
  }

  Drawn {
    tolerance: Tolerance(absolute.number, relative.number),
    allowance: Allowance { absolute: absolute.value, relative: relative.value },
  }
}
