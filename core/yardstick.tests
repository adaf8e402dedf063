import big { Integer, Nat }
import random
import ../tests/costs { Meter }
import ../tests/plain { power, whole }
import ../tests/samples { any_magnitude, magnitude_near, value_of }

fn decimal(digits: Str, tens: Int) -> Term {
  top = Integer.parse_decimal(digits, max_digits: digits.size) else panic("they're digits")
  Term { top, bottom: Nat.from_u64(1), tens }
}

test "a yardstick gives each sum's true sign, whatever it was asked before" (seed: Int) {
  var rng = random.new(seed)
  (center, is_negative) = (any_magnitude(edit rng), rng.below(2) == 0)

  // The long term is the center, moved by a few sevenths of 10^-1000.
  sevenths = rng.below(15) - 7
  value = value_of(center)
    .times(whole(if is_negative { -1 } else { 1 }))
    .plus(whole(sevenths).over(whole(7)).times(power(10, -1000)))
  padding = Integer.from_int(3).pow(3000)
  long = Term {
    top: value.numerator.mul(padding),
    bottom: value.denominator.mul(padding).magnitude,
    tens: 0,
  }

  // A second long term, if there's one, is far smaller, or takes the sevenths away again.
  tiny = Term { top: padding.mul_int(-sevenths), bottom: padding.mul_int(7).magnitude, tens: 0 }
  terms = match rng.below(3) {
    0 => List.filled(1, long)
    else => [long, Term { ..tiny, tens: [-1000, -1100, Int.min_value()][rng.below(3)] }]
  }

  var yardstick = Yardstick(terms)
  for _ in 0..20 {
    near = if rng.below(2) == 0 { center } else { magnitude_near(edit rng, value_of(center)) }
    nudge = if rng.below(2) == 0 {
      decimal("{rng.below(15) - 7}", [-500, -1000, -1100][rng.below(3)]).over(sums.whole(7))
    } else {
      places = 30 + rng.below(20)
      top = Integer.from_int(10).pow(places).mul_int(-sevenths).add_int(rng.below(3) - 1)
      Term { top, bottom: Nat.from_u64(7), tens: -1000 - places }
    }

    others = [sums.term(not is_negative, near), nudge]
    expect yardstick.sign_with(others) == sign_of(terms + others)
  }
}

fn over_a_third(threes: Int) -> Term { decimal("{"3".repeat(threes)}4", -threes - 1) }

test "sums that creep up on a long term don't each multiply it out" {
  long = over_a_third(50_000)
  minus_a_third = sums.term(true, :fraction(1, 3))
  meter = Meter(() => { _ = sign_of([long, minus_a_third]) })

  var yardstick = Yardstick([long])
  cost = meter.cost_of(() => {
    for k in reverse -500..500 {
      expect yardstick.sign_with([minus_a_third, decimal("{k}", -40_000)])
        == if k < 0 { -1 } else { 1 }
    }
  })

  expect cost < 50
}

test "ever smaller sums that dwarf a long term don't each multiply it out" {
  long = over_a_third(50_000)
  meter = Meter(() => { _ = sign_of([long, sums.whole(-1)]) })

  var yardstick = Yardstick([long])
  cost = meter.cost_of(() => {
    for k in reverse 1..1000 {
      expect yardstick.sign_with([decimal("-1", 100 * k).over(sums.whole(3))]) == -1
    }
  })

  expect cost < 50
}

fn ask_each(edit yardstick: Yardstick, series: [List<Term>]) {
  for others in series { _ = yardstick.sign_with(others) }
}

// The sums agree with the long term in ever more digits, or differ from a third by ever less.
test "no series of sums, of any length, multiplies out a long term for each" (seed: Int) {
  var rng = random.new(seed)
  minus_a_third = sums.term(true, :fraction(1, 3))
  (length, places) = (1 + rng.below(1 << rng.below(13)), 1 + rng.below(100))
  (is_growing, d) = (rng.below(2) == 0, [1, -1, 7, -7][rng.below(4)])
  series = List<List<Term>>.filled_by(100, k => if is_growing {
    digits = 1 + length * k / 100
    [decimal("-{"3".repeat(digits)}", -digits)]
  } else {
    digits = 1 + length % 400
    [minus_a_third, decimal("1".repeat(digits), -digits - places * k).over(sums.whole(d))]
  })

  // Lengthening the term changes no answer, so what that adds is the cost of multiplying it out.
  added = over_a_third(10_000)
  meter = Meter(() => { _ = sign_of([added, minus_a_third]) })
  var shorter = Yardstick([over_a_third(20_000)]), longer = Yardstick([over_a_third(30_000)])
  cost =
    meter.cost_of(() => ask_each(edit longer, series), beyond: () => ask_each(edit shorter, series))
  expect cost < 50
}
