// Draws tolerances that two numbers are right at the edge of, along with their true values.

import big { Integer }
import random { Rng }
import unlike { Number, Tolerance }
import ./everyday { any_everyday, everyday_crowd, everyday_near }
import ./numbers { Sample, any_sample, crowd, sample_near }
import ./plain { Allowance, Ratio, power, whole }
import ./samples { rough_log2 }

pub data Drawn { tolerance: Tolerance, allowance: Allowance }

// Reads a number as `parse` does, except that "~0.1" is the double that's nearest to a tenth.
pub fn number(text: Str) -> Number {
  digits = text.strip_prefix("~") else return Number.parse(text)
  Number.float(digits.to_float() else panic("it's a double"))
}

pub fn column(line: Str) -> List<Number> { line.words().map(word => number(word)) }

pub fn tolerance(absolute: Str, relative: Str) -> Tolerance {
  Tolerance(number(absolute), number(relative))
}

pub fn zero() -> Sample { Sample { number: Number.integer(0), value: whole(0) } }

// A number of any type that's close to `value`, on its side of zero, and is often equal to it.
pub fn close_to(edit rng: Rng, value: Ratio) -> Sample {
  if value.numerator.is_zero() { return zero() }
  if rng.below(2) == 0 and rough_log2(value).abs() < 900 {
    // A step away from a small fraction may be on the other side of zero.
    near = everyday_near(edit rng, value).sample
    if near.value.numerator.negative == value.numerator.negative { return near }
  }

  sample_near(edit rng, value)
}

pub fn any_number(edit rng: Rng) -> Sample {
  match rng.below(12) {
    0 => zero()
    1..=4 => any_sample(edit rng)
    else => any_everyday(edit rng).sample
  }
}

// Now and then gives the same number in thousands of bits, or one that's a hair further from zero.
fn sometimes_long(edit rng: Rng, take sample: Sample) -> Sample {
  if rng.below(8) != 0 { return sample }
  factor = Integer.from_int(7).pow(1500)
  value = plain.ratio(
    sample.value.numerator.mul(factor.add_int(rng.below(2))),
    sample.value.denominator.mul(factor),
  )

  Sample { number: Number.big_fraction(value.numerator, value.denominator), value }
}

// Each part is zero, or about as large as it takes for the two to match.
pub fn at_the_edge(edit rng: Rng, a: Ratio, b: Ratio) -> Drawn {
  distance = a.distance_to(b)
  larger = if a.size().compare(b.size()) > 0 { a.size() } else { b.size() }
  var absolute = if rng.below(2) == 0 { close_to(edit rng, distance) } else { zero() }
  var relative = zero()
  if rng.below(2) == 0 and not distance.numerator.is_zero() {
    relative = close_to(edit rng, distance.over(larger))
    while relative.value.compare(whole(1)) >= 0 {
      relative = close_to(edit rng, whole(1).distance_to(power(2, -1 - rng.below(200))))
    }
  }

  (absolute, relative) = (sometimes_long(edit rng, absolute), sometimes_long(edit rng, relative))
  Drawn {
    tolerance: Tolerance(absolute.number, relative.number),
    allowance: Allowance { absolute: absolute.value, relative: relative.value },
  }
}

pub data Columns { left: List<Sample>, right: List<Sample>, drawn: Drawn }

// Numbers that are a few steps apart, so that many differences tie, or miss a tie by a rounding.
fn on_a_grid(edit rng: Rng) -> List<Sample> {
  origin = if rng.below(2) == 0 { whole(0) } else { any_everyday(edit rng).sample.value }
  step = whole(1).over(whole([1, 3, 100, 1 << 60][rng.below(4)]))
  (points, is_exact) = (1 + rng.below(40), rng.below(2) == 0)
  List.filled_by(rng.below(30), _ => {
    value = origin.plus(step.times(whole(rng.below(points) - points / 3)))
    if is_exact {
      Sample { number: Number.big_fraction(value.numerator, value.denominator), value }
    } else {
      close_to(edit rng, value)
    }
  })
}

// Two columns in no order, and a tolerance that two of their numbers are at the edge of.
pub fn any_columns(edit rng: Rng) -> Columns {
  var left = match rng.below(4) {
    0 => crowd(edit rng)
    1 => everyday_crowd(edit rng).map(written => written.sample)
    else => on_a_grid(edit rng)
  }

  (a, b) = (rng.choice(left) else zero(), rng.choice(left) else zero())
  drawn = at_the_edge(edit rng, a.value, b.value)
  if rng.below(3) == 0 { left = left.map(sample => sometimes_long(edit rng, sample)) }
  right = left.split_off(rng.below(left.size + 1))
  Columns { left, right, drawn }
}

pub fn numbers_of(samples: [Sample]) -> List<Number> { samples.map(sample => sample.number) }

pub fn Columns.matching_pairs(self) -> List<(Size, Size)> {
  var pairs = List<(Size, Size)>()
  for i, a in @left {
    for j, b in @right {
      if @drawn.allowance.matches(a.value, b.value) { pairs.push((i, j)) }
    }
  }

  pairs
}
