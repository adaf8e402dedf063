// Draws tolerances that two numbers are right at the edge of, along with their true values.

import big { Integer }
import random { Rng }
import unlike { Number, Tolerance }
import ./everyday { any_everyday, everyday_crowd }
import ./literals { number }
import ./numbers { Sample, close_to, crowd, values_of, zero }
import ./plain { Allowance, Ratio, power, whole }

pub data Drawn { tolerance: Tolerance, allowance: Allowance }

pub fn tolerance(absolute: Str, relative: Str) -> Tolerance {
  Tolerance(number(absolute), number(relative))
}

// Now and then gives the same number in thousands of bits, or one that's a hair further from zero.
fn sometimes_long(edit rng: Rng, take sample: Sample) -> Sample {
  if rng.below(8) != 0 { return sample }
  factor = Integer.from_int(7).pow(1500)
  value = plain.ratio(
    sample.value.numerator.mul(factor.add_int(rng.below(2))),
    sample.value.denominator.mul(factor),
  )

  Sample { number: Number.big_fraction(value.numerator, value.denominator), value }
}

// Each part is zero, or about as large as it takes for the two to match.
pub fn at_the_edge(edit rng: Rng, a: Ratio, b: Ratio) -> Drawn {
  distance = a.distance_to(b)
  larger = if a.size().compare(b.size()) > 0 { a.size() } else { b.size() }
  var absolute = if rng.below(2) == 0 { close_to(edit rng, distance) } else { zero() }
  var relative = zero()
  if rng.below(2) == 0 and not distance.numerator.is_zero() {
    relative = close_to(edit rng, distance.over(larger))
    while relative.value.compare(whole(1)) >= 0 {
      relative = close_to(edit rng, whole(1).distance_to(power(2, -1 - rng.below(200))))
    }
  }

  (absolute, relative) = (sometimes_long(edit rng, absolute), sometimes_long(edit rng, relative))
  Drawn {
    tolerance: Tolerance(absolute.number, relative.number),
    allowance: Allowance { absolute: absolute.value, relative: relative.value },
  }
}

pub data Columns { left: List<Sample>, right: List<Sample>, drawn: Drawn }

// Numbers that are a few steps apart, so that many differences tie, or miss a tie by a rounding.
fn on_a_grid(edit rng: Rng) -> List<Sample> {
  origin = if rng.below(2) == 0 { whole(0) } else { any_everyday(edit rng).sample.value }
  step = whole(1).over(whole([1, 3, 100, 1 << 60][rng.below(4)]))
  (points, is_exact) = (1 + rng.below(40), rng.below(2) == 0)
  List.filled_by(rng.below(30), _ => {
    value = origin.plus(step.times(whole(rng.below(points) - points / 3)))
    if is_exact {
      Sample { number: Number.big_fraction(value.numerator, value.denominator), value }
    } else {
      close_to(edit rng, value)
    }
  })
}

// Two columns in no order, and a tolerance that two of their numbers are at the edge of.
pub fn any_columns(edit rng: Rng) -> Columns {
  var left = match rng.below(4) {
    0 => crowd(edit rng)
    1 => everyday_crowd(edit rng).map(written => written.sample)
    else => on_a_grid(edit rng)
  }

  (a, b) = (rng.choice(left) else zero(), rng.choice(left) else zero())
  drawn = at_the_edge(edit rng, a.value, b.value)
  if rng.below(3) == 0 { left = left.map(sample => sometimes_long(edit rng, sample)) }
  right = left.split_off(rng.below(left.size + 1))
  Columns { left, right, drawn }
}

pub fn Columns.matching_pairs(self) -> List<(Size, Size)> {
  plain.pairs_where(values_of(@left), values_of(@right), (a, b) => @drawn.allowance.matches(a, b))
}
