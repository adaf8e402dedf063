// Says whether two numbers are within a tolerance of each other, by their true values.

part of unlike

// How far apart two numbers may be, and still match.
pub type Tolerance { absolute: Number, relative: Number }
  claim is_absolute_part(@absolute.value()) and is_relative_part(@relative.value())

spec fn is_absolute_part(part: Value) -> Bool { part is :finite(x) and x.top >= 0 }

spec fn is_relative_part(part: Value) -> Bool {
  part is :finite(x) and x.top >= 0 and x.versus(1, 0) < 0
}

// What it means for two numbers to match.
spec fn Tolerance.allows(self, a: Number, b: Number) -> Bool {
  opaque

  if a.value() is :finite(x) and b.value() is :finite(y) {
    is_within(x, y, @absolute.exact(), @relative.exact())
  } else {
    a.value().compare(b.value()) == 0
  }
}

// The part of a tolerance that's wrong.
pub type ToleranceError = absolute | relative

ToleranceError is Shown {
  fn text(self) -> Text {
    match self {
      :absolute => "a tolerance's absolute part has to be finite, and not negative"
      :relative => "a tolerance's relative part has to be at least 0, and less than 1"
    }
  }
}

// The relative part is a share of the larger number's size, so 1/100 allows one percent.
pub fn Tolerance.new(
  take absolute: Number = Number.integer(0),
  take relative: Number = Number.integer(0),
) -> Tolerance fails ToleranceError {
  spec has_absolute = is_absolute_part((old absolute).value())
  spec has_relative = is_relative_part((old relative).value())

  claim succeeds == (has_absolute and has_relative)
  claim if not has_absolute { fails ToleranceError.absolute }
  claim if has_absolute and not has_relative { fails ToleranceError.relative }
  claim if succeeds {
    result.absolute.value() == (old absolute).value()
      and result.relative.value() == (old relative).value()
  }

  one = Number.integer(1)
  proof rational.transitive(relative.exact(), one.exact(), rational.binary(1, 0))
  if absolute.is_negative() or not absolute.is_finite() { fail ToleranceError.absolute }
  if relative.is_negative() or relative.compare(one) >= 0 { fail ToleranceError.relative }

  Tolerance { absolute, relative }
}

// Whether the difference is at most the absolute part, or at most the relative part times the
// larger of the two sizes. The parts aren't added together. An infinity matches only itself, and
// NaN only NaN.
//
// Careful: this isn't transitive. With an absolute part of 1, both 4 and 6 match 5.
pub fn Tolerance.matches(self, a: Number, b: Number) -> Bool {
  claim result == @allows(a, b)

  proof matching_is_symmetric(self, a, b)
  order = a.compare(b)
  if order == 0 { return true }
  var matcher = Matcher { tolerance: self }
  if order < 0 { matcher.spans(a, b) } else { matcher.spans(b, a) }
}

// Tests many pairs against one tolerance. A part gets its yardstick at its first close call.
type Matcher { tolerance: read Tolerance, absolute: Yardstick? = none, relative: Yardstick? = none }

// Whether each yardstick is its own part's.
spec fn Matcher.is_valid(self) -> Bool {
  measures(@absolute, @tolerance.absolute) and measures(@relative, @tolerance.relative)
}

spec fn measures(kept: Yardstick?, part: Number) -> Bool {
  if kept is some(yardstick) { yardstick.value().compare(part.exact()) == 0 } else { true }
}

// Whether two numbers match, of which `low` is the lesser.
fn Matcher.spans(edit self, low: Number, high: Number) -> Bool {
  claim identical(@tolerance, old @tolerance)
  claim if (old self).is_valid() { @is_valid() }
  claim if (old self).is_valid() and low.value().compare(high.value()) < 0 {
    result == @tolerance.allows(low, high)
  }

  proof by_sides(@tolerance, low, high)
  if not low.is_finite() or not high.is_finite() { return false }
  if @within_absolute(low, high) { return true }

  // Numbers on both sides of zero differ by more than either's size.
  if low.is_negative() != high.is_negative() { return false }
  if low.is_negative() { @within_relative(high, low) } else { @within_relative(low, high) }
}

fn Matcher.within_absolute(edit self, low: Number, high: Number) -> Bool {
  claim identical(@tolerance, old @tolerance)
  claim if (old self).is_valid() { @is_valid() }
  claim if (old self).is_valid()
      and low.is_finite()
      and high.is_finite()
      and low.exact().compare(high.exact()) < 0 {
    result == (high.exact().minus(low.exact()).compare(@tolerance.absolute.exact()) <= 0)
  }

  part = @tolerance.absolute
  proof is_exact_value(part)
  proof rational.sign_of_difference(high.exact(), low.exact())
  proof rational.signs(high.exact().minus(low.exact()), part.exact())
  if part.key() == key.zero { return false }
  if compare_absolute_roughly(part, low, high) is some(order) { return order >= 0 }
  terms = [low.term(), high.term().times(-1)]
  proof within.absolute_sum(part.exact(), low.exact(), high.exact(), terms[0], terms[1])
  sign_with(edit @absolute, part, terms) >= 0
}

// The two are on one side of zero, and `near` is nearer to it.
fn Matcher.within_relative(edit self, near: Number, far: Number) -> Bool {
  claim identical(@tolerance, old @tolerance)
  claim if (old self).is_valid() { @is_valid() }
  claim if (old self).is_valid()
      and near.is_finite()
      and far.is_finite()
      and is_inside(near.exact(), far.exact()) {
    result == (share_order(@tolerance.relative.exact(), near.size(), far.size()) >= 0)
  }

  part = @tolerance.relative
  proof is_exact_value(part)
  proof is_exact_value(near)
  proof within.no_share(part.exact(), near.size(), far.size())
  if part.key() == key.zero { return false }
  if compare_relative_roughly(part, near, far) is some(order) { return order >= 0 }

  // The difference, as a share of the larger size, is 1 - near / far.
  (top, bottom) = (near.term(), far.term())
  terms = [top.over(bottom), sums.whole(-1)]
  proof within.relative_sum(
    part.exact(),
    near.exact(),
    far.exact(),
    top.value(),
    bottom.value(),
    terms[0],
    terms[1],
  )
  sign_with(edit @relative, part, terms) >= 0
}

// The sign of the sum of a part and these terms.
fn sign_with(edit kept: Yardstick?, part: Number, others: [Term]) -> Order {
  claim if measures(old kept, part) and part.is_finite() {
    measures(kept, part) and result == part.exact().plus(total(others)).top.sign()
  }

  var yardstick = kept.take() else yardstick_of(part)
  proof rational.plus_keeps_order(yardstick.value(), part.exact(), total(others))
  proof rational.signs(yardstick.value().plus(total(others)), part.exact().plus(total(others)))
  order = yardstick.sign_with(others)
  kept = yardstick
  order
}

fn yardstick_of(part: Number) -> Yardstick {
  claim if part.is_finite() { result.value().compare(part.exact()) == 0 }

  term = part.term()
  proof sums.total_of_one(term)
  proof rational.transitive(total([term]), term.value(), part.exact())
  Yardstick([term])
}

// These compare what a part allows with the difference, by their rough bounds. They return none for
// a close call.

fn compare_absolute_roughly(part: Number, low: Number, high: Number) -> Order? {
  claim if result is some(order) {
    order == part.exact().compare(high.exact().minus(low.exact()))
  }

  proof rational.sign_of_difference(part.exact(), high.exact().minus(low.exact()))
  difference = try rough_gap(low, high)
  (try part.rough()).minus(difference).sign()
}

fn compare_relative_roughly(part: Number, near: Number, far: Number) -> Order? {
  claim if result is some(order) { order == share_order(part.exact(), near.size(), far.size()) }

  proof rational.sign_of_difference(part.exact().times(far.size()), far.size().minus(near.size()))
  (smaller, larger) = (try near.rough_size(), try far.rough_size())
  difference = gap_of_ids(near, far) else larger.minus(smaller)
  (try part.rough()).times(larger).minus(difference).sign()
}
