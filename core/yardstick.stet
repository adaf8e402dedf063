// Adds one long term to many short sums, and seldom multiplies it out.
//
// Leading digits alone wouldn't do, since 0.33...34 agrees with a third until its last one. So
// after a close call, the long term is written as the short sum that nearly canceled it, plus the
// first digits of what was left. That settles any later call, unless it's closer still by all of
// those.

import ./magnitude { Order }
import ./sums { Term, sign_of }

// There's a bracket for each rough length of the short sums, so that one of middling length can't
// leave a bracket that slows the shortest.
pub type Yardstick { term: Term, brackets: Map<Int, Bracket> }

// Two short sums that the long term is between.
data Bracket { low: List<Term>, high: List<Term> }

// Multiplying out this many bits is about as quick as trying a bracket.
pub const short_bits = 1024

pub fn Yardstick.new(take term: Term) -> Yardstick { Yardstick { term, brackets: Map() } }

// The sign of the sum of its own term and these.
pub fn Yardstick.sign_with(edit self, take others: List<Term>) -> Order {
  bits = others.sum(term => term.bits())
  if @term.bits() <= short_bits + 4 * bits { return sign_of(others + [@term]) }

  length = (bits / short_bits).bit_width()
  if not @brackets.has(length) { @brackets[length] = bracket_of([@term], []) }
  bracket = @brackets.get(length) else panic("it was just added")
  order = sign_of(bracket.low + others)
  if order == sign_of(bracket.high + others) { return order }

  left_over = sums.spread(others + [@term])
  @brackets[length] = bracket_of(left_over, others)
  sign_of(left_over)
}

// Brackets the sum of `left_over`, less that of `others`.
fn bracket_of(left_over: [Term], others: [Term]) -> Bracket {
  var low = others.map(term => term.times(-1))
  var high = copy low
  for term in left_over {
    (below, above) = term.shortened()
    low.push(below)
    high.push(above)
  }

  Bracket { low, high }
}
