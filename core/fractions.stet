// Finds the closest fraction whose parts are within limits.

import big { Nat }
import ./magnitude { Magnitude, Word, scale_of }
import ./rounding { long_ratio, word_ratio }

pub data Terms { numerator: u64, denominator: u64 }

// Returns the fraction in lowest terms, and whether it's exact. A tie goes to the smaller
// denominator, and then the smaller numerator. The magnitude mustn't be above `max_numerator`, and
// neither limit above 2^63.
pub fn closest(size: Magnitude, max_numerator: Word, max_denominator: Word) -> (Terms, Bool) {
  if scale_of(size.bit_length(), size.tens()).high <= -64 {
    return (Terms { numerator: 0, denominator: 1 }, false)
  }

  if reduced(size) is some(terms)
      and terms.numerator <= max_numerator
      and terms.denominator <= max_denominator {
    return (terms, true)
  }

  // Follow the continued fraction. The magnitude is between its last two convergents, and
  // top / bottom is the part that they don't yet account for.
  (numerator, denominator) = long_ratio(size, size.tens())
  var top = numerator, bottom = denominator
  var earlier = Terms { numerator: 0, denominator: 1 }
  var last = Terms { numerator: 1, denominator: 0 }
  while top.div_rem(bottom) is some(division) {
    room = min(
      steps_within(max_numerator, earlier.numerator, last.numerator),
      steps_within(max_denominator, earlier.denominator, last.denominator),
    )

    if division.quotient.to_u64() is some(steps) and steps <= room {
      (earlier, last) = (last, earlier.stepped(last, steps))
      (top, bottom) = (bottom, division.remainder)
      continue
    }

    // Nothing between `last` and `other` is within the limits. With t for top / bottom, `last` is
    // as close as `other` if 2 * other's denominator is at most t * last's, plus earlier's.
    other = earlier.stepped(last, room)
    reach = Nat.from_u64(other.denominator - earlier.denominator + other.denominator).mul(bottom)
    is_last_closer = reach.compare(Nat.from_u64(last.denominator).mul(top)) <= 0
    return (if is_last_closer { last } else { other }, false)
  }

  (last, true)
}

// The magnitude in lowest terms, if single words are enough to find them.
fn reduced(size: Magnitude) -> Terms? {
  (top, bottom) = try word_ratio(size, size.tens())
  if top.high != 0 or bottom.high != 0 { return none }
  common = top.low.gcd(bottom.low)
  Terms { numerator: top.low / common, denominator: bottom.low / common }
}

fn steps_within(limit: u64, start: u64, step: u64) -> u64 {
  if step == 0 { u64.max_value() } else { (limit - start) / step }
}

fn Terms.stepped(self, step: Terms, count: u64) -> Terms {
  Terms {
    numerator: @numerator + count * step.numerator,
    denominator: @denominator + count * step.denominator,
  }
}
