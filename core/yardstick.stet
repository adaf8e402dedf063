// Adds one long sum to many short ones, and seldom multiplies it out.
//
// Leading digits alone wouldn't do, since 0.33...34 agrees with a third until its last one. So
// after a close call, the long sum is written as the short one that nearly canceled it, plus the
// first digits of what was left. That settles any later call, unless it's closer still by all of
// those. Only what's long is rounded. Rounding a short term would leave a doubt of that term's own
// size, which a series of ever smaller ones could each fall into.

import ./magnitude { Order }
import ./rational { Rational }
import ./sums { Term, sign_of, total }

// There's a bracket for each rough length of the short sums, so that one of middling length can't
// leave a bracket that slows the shortest.
pub type Yardstick { terms: List<Term>, brackets: Map<Int, Bracket> }
  claim every _, bracket in @brackets { bracket.holds(total(@terms)) }

// Two short sums that the long one is between.
data Bracket { low: List<Term>, high: List<Term> }

spec fn Bracket.holds(self, x: Rational) -> Bool {
  total(@low).compare(x) <= 0 and x.compare(total(@high)) <= 0
}

pub spec fn Yardstick.value(self) -> Rational { total(@terms) }

// Multiplying out this many bits is about as quick as trying a bracket.
const short_bits = 1024

// A number is *long* if its digits take too many bits to multiply out for each row of a column.
pub fn is_long(bits: Int) -> Bool { bits > short_bits }

// Whether so many bits are too many to multiply out for each sum that takes `others_bits`.
fn is_long_beside(bits: Int, others_bits: Int) -> Bool { is_long(bits - 4 * others_bits) }

// A bracket keeps more digits for longer sums, so that few of them can creep up on it in turn.
fn kept_digits(others_bits: Int) -> Int {
  // This ties the figures here to those above. Any term that's long enough to be shortened can be
  // shortened to this many digits.
  claim every bits: Size {
    if 0 <= others_bits <= bits and is_long_beside(bits, others_bits) {
      result <= sums.most_digits(bits)
    }
  }

  40 + others_bits / 8
}

pub fn Yardstick.new(take terms: List<Term>) -> Yardstick {
  claim result.value() == total(old terms)

  Yardstick { terms, brackets: Map() }
}

// The sign of the sum of its own terms and these.
pub fn Yardstick.sign_with(edit self, others: [Term]) -> Order {
  claim result == @value().plus(total(others)).top.sign() and @value() == (old self).value()

  proof sums.total_of_both(@terms, others, @value())
  bits = others.sum(term => term.bits())
  if not is_long_beside(@terms.sum(term => term.bits()), bits) { return sign_of(@terms + others) }

  length = (bits / short_bits).bit_width()
  proof rational.plus_zero(@value(), total([]))
  proof rational.antisymmetric(@value(), @value().plus(total([])))
  if not @brackets.has(length) { @brackets[length] = bracket_of(@terms, [], bits) }
  bracket = @brackets.get(length) else panic("it was just added")
  prove bracket.holds(@value())
  prove total(bracket.high).compare(@value()) >= 0 by {
    rational.antisymmetric(total(bracket.high), @value())
  }

  proof sums.total_of_both(bracket.low, others, @value())
  proof sums.total_of_both(bracket.high, others, @value())
  order = sign_of(bracket.low + others)
  if order == sign_of(bracket.high + others) { return order }

  left_over = sums.spread(@terms + others)
  proof rational.signs(total(left_over), total(@terms + others))
  proof rational.transitive(total(left_over), total(@terms + others), @value().plus(total(others)))
  @brackets[length] = bracket_of(left_over, others, bits)
  sign_of(left_over)
}

// Brackets the sum of `left_over`, less that of `others`, for short sums of about so many bits.
fn bracket_of(left_over: [Term], others: [Term], bits: Int) -> Bracket {
  claim every x: Rational {
    if total(left_over).compare(x.plus(total(others))) == 0 { result.holds(x) }
  } by {
    moved_across(x, total(others), total(left_over), total(result.low))
    moved_across(x, total(others), total(left_over), total(result.high))
  }

  var low = others.map(term => term.times(-1))
  proof sums.total_of_negated(others, low)
  var high = copy low
  for done, term in left_over {
    invariant total(low).plus(total(others)).compare(total(left_over[..done])) <= 0
    invariant total(high).plus(total(others)).compare(total(left_over[..done])) >= 0

    (below, above) = if is_long_beside(term.bits(), bits) {
      term.shortened(kept_digits(bits))
    } else {
      (term, term)
    }

    proof {
      prove left_over[..done + 1][..done] == left_over[..done]
      one_more(low, below, total(others), total(left_over[..done]), term.value())
      one_more(high, above, total(others), total(left_over[..done]), term.value())
    }

    low.push(below)
    high.push(above)
  }

  Bracket { low, high }
}

proof fn moved_across(x: Rational, rest: Rational, sum: Rational, bound: Rational) {
  claim if sum.compare(x.plus(rest)) == 0 { bound.compare(x) == bound.plus(rest).compare(sum) }

  rational.plus_keeps_order(bound, x, rest)
  rational.transitive(bound.plus(rest), sum, x.plus(rest))
}

proof fn one_more(terms: [Term], next: Term, rest: Rational, sum: Rational, added: Rational) {
  claim rational.adds_up(
    total(terms).plus(rest).compare(sum),
    next.value().compare(added),
    total(terms + [next]).plus(rest).compare(sum.plus(added)),
  )

  rational.associates(total(terms), next.value(), rest)
  rational.associates(total(terms), rest, next.value())
  rational.sums(total(terms).plus(rest), sum, next.value(), added)
}
