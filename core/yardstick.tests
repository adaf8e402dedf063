import big { Integer, Nat }
import random
import sim
import ../tests/samples { any_magnitude, magnitude_near, value_of }

fn decimal(digits: Str, tens: Int) -> Term {
  top = Integer.parse_decimal(digits, max_digits: digits.size) else panic("they're digits")
  Term { top, bottom: Nat.from_u64(1), tens }
}

test "it gives each sum's true sign, whatever it was asked before" (seed: Int) {
  var rng = random.new(seed)
  (center, is_negative) = (any_magnitude(edit rng), rng.below(2) == 0)

  // The long sum is the center, with a long denominator, and a tiny offset in sevenths.
  (short, padding) = (sums.term(is_negative, center), Nat.from_u64(7).pow(3000))
  long = Term {
    ..short,
    top: short.top.mul(padding.to_integer()),
    bottom: short.bottom.mul(padding),
  }

  offset = decimal("{rng.below(15) - 7}", -1000).over(sums.whole(7))

  var yardstick = Yardstick([long, offset])
  for _ in 0..20 {
    near = if rng.below(2) == 0 { center } else { magnitude_near(edit rng, value_of(center)) }
    nudge = if rng.below(2) == 0 {
      decimal("{rng.below(15) - 7}", [-500, -1000, -1100][rng.below(3)]).over(sums.whole(7))
    } else {
      places = 30 + rng.below(20)
      sevenths = Integer.from_int(10).pow(places).mul(offset.top.neg()).add_int(rng.below(3) - 1)
      Term { ..offset, top: sevenths, tens: -1000 - places }
    }

    others = [sums.term(not is_negative, near), nudge]
    expect yardstick.sign_with(others) == sign_of([short, offset] + others)
  }
}

test "sums that creep up on it don't each multiply it out" {
  long = decimal("{"3".repeat(50_000)}4", -50_001)
  minus_a_third = sums.term(true, :fraction(1, 3))
  once = sim.bytes_allocated(() => { _ = sign_of([long, minus_a_third]) })

  var yardstick = Yardstick([long])
  all = sim.bytes_allocated(() => {
    for k in reverse -500..500 {
      expect yardstick.sign_with([minus_a_third, decimal("{k}", -40_000)])
        == if k < 0 { -1 } else { 1 }
    }
  })

  expect all / once < 50
}

test "nor do sums that dwarf it, each far less than the last" {
  long = decimal("{"3".repeat(50_000)}4", -50_001)
  once = sim.bytes_allocated(() => { _ = sign_of([long, sums.whole(-1)]) })

  var yardstick = Yardstick([long])
  all = sim.bytes_allocated(() => {
    for k in reverse 1..1000 {
      expect yardstick.sign_with([decimal("-1", 100 * k).over(sums.whole(3))]) == -1
    }
  })

  expect all / once < 50
}
