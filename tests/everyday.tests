// Draws the numbers that are packed in place and take the fast paths, and those just beyond them.
// Each comes with its true value, and the text that the plain version writes for it.

import big { Integer }
import random { Rng }
import unlike { Number }
import ./numbers { Sample }
import ./plain { Ratio, power, whole }
import ./samples { any_nat, any_word, between, rough_log2, units_in }

pub data Written { sample: Sample, text: Text }

pub fn decimal(coefficient: i128, tens: Int) -> Written {
  sample = Sample {
    number: Number.decimal(coefficient, tens),
    value: whole(coefficient).times(power(10, tens)),
  }

  Written { sample, text: plain.decimal_text(Integer.from_i128(coefficient), tens) }
}

pub fn fraction(n: i128, d: i128) -> Written {
  number = Number.fraction(n, d) catch _ { panic("d is positive") }
  sample = Sample { number, value: whole(n).over(whole(d)) }
  Written { sample, text: if n == 0 { "0" } else { "{n}/{d}" } }
}

pub fn float(x: F64) -> Written {
  Written {
    sample: Sample { number: Number.float(x), value: plain.of_float(x) },
    text: plain.float_text(x),
  }
}

pub fn integer(n: i128) -> Written {
  Written { sample: Sample { number: Number.integer(n), value: whole(n) }, text: "{n}" }
}

fn any_denominator(edit rng: Rng) -> Int {
  match rng.below(5) {
    0 => Int(10).pow(rng.below(8))
    1 => Int(5).pow(rng.below(5)) << rng.below(12)
    2 => (1 << 23) - rng.below(1200)
    else => 1 + rng.below(1 << rng.below(25))
  }
}

fn any_whole(edit rng: Rng, max_bits: Int) -> i128 {
  bits = between(edit rng, 1, max_bits)
  size = any_nat(edit rng, bits).to_integer().to_i128() else panic("it has few enough bits")
  if rng.below(2) == 0 { size } else { -size }
}

pub fn any_everyday(edit rng: Rng) -> Written {
  match rng.below(6) {
    0 => integer(any_whole(edit rng, 86))
    1 => float(F64(Int(any_whole(edit rng, 53))).ldexp(between(edit rng, -110, 30)))
    2 => decimal(any_whole(edit rng, 86), between(edit rng, -32, 4))
    3 => decimal(any_whole(edit rng, 86), between(edit rng, -305, 285))
    4 => decimal(any_whole(edit rng, 30), -rng.below(7))
    else => fraction(any_whole(edit rng, 64), any_denominator(edit rng))
  }
}

// An everyday number that's as close to `value` as its type allows, or a step away.
pub fn everyday_near(edit rng: Rng, value: Ratio) -> Written {
  loop {
    match rng.below(4) {
      0 => if value.numerator.divide_to_float(value.denominator) is some(x) { return float(x) }
      1 => {
        d = any_denominator(edit rng)
        if units_in(edit rng, value, whole(1).over(whole(d))).to_int() is some(n) and n != 0 {
          return fraction(n, d)
        }
      }
      else => {
        digits = if rng.below(2) == 0 {
          between(edit rng, 24, 26)
        } else {
          between(edit rng, 1, 26)
        }

        tens = (rough_log2(value) * 30_103).floor_div(100_000) - digits + 1
        if units_in(edit rng, value, power(10, tens)).to_i128() is some(n) {
          return decimal(n, tens)
        }
      }
    }
  }
}

// A few clusters of everyday numbers that are close or equal, in no order.
pub fn everyday_crowd(edit rng: Rng) -> List<Written> {
  var crowd = List<Written>()
  for _ in 0..3 {
    center = any_everyday(edit rng)
    for _ in 0..5 { crowd.push(everyday_near(edit rng, center.sample.value)) }
    crowd.extend([center, center])
  }

  rng.shuffle(edit crowd)
  crowd
}
