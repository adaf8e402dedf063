// Finds the closest fraction whose parts are within limits.

part proofs/fractions

import big { Nat }
import ./magnitude { Magnitude, Word, is_modest, scale_of, scaled_up }
import ./rational { Rational }
import ./rounding { is_ratio, long_ratio, word_ratio }

pub data Terms { numerator: u64, denominator: u64 }

// Returns the fraction in lowest terms, and whether it's exact. A tie goes to the smaller
// denominator, and then the smaller numerator. The magnitude mustn't be above `max_numerator`, and
// neither limit above 2^63.
pub fn closest(size: Magnitude, max_numerator: Word, max_denominator: Word) -> (Terms, Bool) {
  spec x = size.value()
  spec is_in_range = x.versus(max_numerator, 0) <= 0

  claim if result.1 { is_ratio(result.0.numerator, result.0.denominator, x) }
  claim every p in 1..=max_numerator {
    every q in 1..=max_denominator {
      if is_ratio(p, q, x) { result.1 }
    }
  }

  claim before scaled_up(_, twos, fives) {
    if is_in_range {
      is_modest(twos, size.bits()) and is_modest(fives, size.bits())
    }
  }

  scale = scale_of(size.bit_length(), size.tens())
  proof magnitude.inside_scale(size, size.bit_length(), size.tens(), scale)
  prove if is_in_range { scale.low < 64 } by {
    rational.move(x, max_numerator, 0, 1, 64)
    rational.move(x, 1, 64, 1, scale.low)
  }

  if scale.high <= -64 {
    prove every p in 1..=max_numerator {
      every q in 1..=max_denominator { not is_ratio(p, q, x) }
    } by {
      too_small(x, scale.high, p, q)
    }

    return (Terms { numerator: 0, denominator: 1 }, false)
  }

  if reduced(size) is some(terms)
      and terms.numerator <= max_numerator
      and terms.denominator <= max_denominator {
    return (terms, true)
  }

  // Follow the continued fraction. The magnitude is between its last two convergents, and
  // top / bottom is the part that they don't yet account for.
  (numerator, denominator) = long_ratio(size, size.tens())
  spec whole = Rational { top: numerator.value(), bottom: denominator.value() }
  var top = numerator, bottom = denominator
  var earlier = Terms { numerator: 0, denominator: 1 }
  var last = Terms { numerator: 1, denominator: 0 }
  while top.div_rem(bottom) is some(division) {
    decreases bottom.value()

    // The two convergents, and what follows them, always make up the magnitude.
    invariant leads_to(whole, earlier, last, top.value(), bottom.value())

    room = min(
      steps_within(max_numerator, earlier.numerator, last.numerator),
      steps_within(max_denominator, earlier.denominator, last.denominator),
    )

    if division.quotient.to_u64() is some(steps) and steps <= room {
      (earlier, last) = (last, earlier.stepped(last, steps))
      (top, bottom) = (bottom, division.remainder)
      continue
    }

    // Nothing between `last` and `other` is within the limits. With t for top / bottom, `last` is
    // as close as `other` if 2 * other's denominator is at most t * last's, plus earlier's.
    prove every p in 1..=max_numerator {
      every q in 1..=max_denominator { not is_ratio(p, q, x) }
    } by {
      steps = division.quotient.value()
      if is_ratio(p, q, x) {
        rational.transitive(Rational { top: p, bottom: q }, x, whole)
        rational.antisymmetric(x, whole)
        no_shorter_terms(whole, earlier, last, top.value(), bottom.value(), p, q)
        within_steps(max_numerator, earlier.numerator, last.numerator, steps)
        within_steps(max_denominator, earlier.denominator, last.denominator, steps)
      }
    }

    other = earlier.stepped(last, room)
    reach = Nat.from_u64(other.denominator - earlier.denominator + other.denominator).mul(bottom)
    is_last_closer = reach.compare(Nat.from_u64(last.denominator).mul(top)) <= 0
    return (if is_last_closer { last } else { other }, false)
  }

  proof last_convergent(whole, earlier, last, top.value())
  proof rational.transitive(Rational { top: last.numerator, bottom: last.denominator }, whole, x)
  (last, true)
}

// The magnitude in lowest terms, if single words are enough to find them.
fn reduced(size: Magnitude) -> Terms? {
  claim if result is some(terms) { is_ratio(terms.numerator, terms.denominator, size.value()) }

  (top, bottom) = try word_ratio(size, size.tens())
  if top.high != 0 or bottom.high != 0 { return none }
  common = top.low.gcd(bottom.low)
  terms = Terms { numerator: top.low / common, denominator: bottom.low / common }

  // `gcd` doesn't claim to divide both, so this makes sure that nothing was lost.
  if terms.numerator * common != top.low or terms.denominator * common != bottom.low { return none }
  proof canceled(size.value(), terms.numerator, terms.denominator, common)
  terms
}

fn steps_within(limit: u64, start: u64, step: u64) -> u64 {
  if step == 0 { u64.max_value() } else { (limit - start) / step }
}

fn Terms.stepped(self, step: Terms, count: u64) -> Terms {
  Terms {
    numerator: @numerator + count * step.numerator,
    denominator: @denominator + count * step.denominator,
  }
}
