// Counts a number in decimal units, from its key alone. It's the first step in counting.stet.

part of key

pub spec fn Key.may_count(self, x: Rational, is_loose: Bool) -> Bool {
  @holds(x) and (is_loose or @tail % 2 == 0 or is_short_decimal(x))
}

// Counts the number's magnitude in units of 10^-places, or returns none if the key can't tell. It
// has to be finite. `is_loose` says that the number may differ from a short decimal with that key.
pub inline fn Key.count(self, places: FewPlaces, is_loose: Bool) -> Counted? {
  claim if @significand() == 0 { result is none }
  claim every x: Rational {
    if @may_count(x, is_loose) and result is some(found) { found.is_of(x.times_ten_to(places)) }
  }

  half_bit = -@twos() - places - 1
  prove every x: Rational {
    if @holds(x) and half_bit < 0 { x.times_ten_to(places).versus(1, 64) >= 0 }
  } by {
    too_long_to_count(self, x, places)
  }

  if half_bit < 0 { return :too_many }
  if half_bit > 126 { return none }

  // The true product is less than `margin + 1` from the key's. So the number is on the same side of
  // each multiple of a half as the key is, unless that multiple has this very key.
  fives = word_fives[places]
  margin = (fives - 1) * u64(@tail & 1)
  raised = @digits_times(fives).wrapping_add(U128 { low: margin }).wrap_to_i128()
  halves = raised >> half_bit
  is_at_half = raised - (halves <<% half_bit) <= 2 * margin
  if is_at_half & is_loose { return none }
  proof {
    few_fives(places)
    prove margin == if @tail % 2 == 0 { 0 } else { fives - 1 }
    prove raised == @significand() * fives + margin
    prove halves * (1 << half_bit) <= raised < (halves + 1) * (1 << half_bit)
    prove is_at_half == (raised - halves * (1 << half_bit) <= 2 * margin)
    prove every x: Rational {
      if @may_count(x, is_loose) { has_halves(x.times_ten_to(places), halves, is_at_half) }
    } by {
      counted_halves(self, x, places, halves, is_at_half)
    }

    prove halves >= 0 and halves == 2 * (halves >> 1) + (halves & 1)
  }

  whole = u64.of(halves >> 1) else return :too_many
  :split(Split { whole, rest: 2 * Int(halves & 1) + Int(not is_at_half) })
}
