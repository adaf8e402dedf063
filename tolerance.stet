// Says whether two numbers are within a tolerance of each other, by their true values.

part of unlike

// How far apart two numbers may be, and still match.
pub type Tolerance { absolute: Number, relative: Number }

// The part of a tolerance that's wrong.
pub type ToleranceError = absolute | relative

ToleranceError is Shown {
  fn text(self) -> Text {
    match self {
      :absolute => "a tolerance's absolute part has to be finite, and not negative"
      :relative => "a tolerance's relative part has to be at least 0, and less than 1"
    }
  }
}

// The relative part is a share of the larger number's size, so 1/100 allows one percent.
pub fn Tolerance.new(
  take absolute: Number = Number.integer(0),
  take relative: Number = Number.integer(0),
) -> Tolerance fails ToleranceError {
  if absolute.is_negative() or not absolute.is_finite() { fail ToleranceError.absolute }
  if relative.is_negative() or relative.compare(Number.integer(1)) >= 0 {
    fail ToleranceError.relative
  }

  Tolerance { absolute, relative }
}

// Whether the difference is at most the absolute part, or at most the relative part times the
// larger of the two sizes. The parts aren't added together. An infinity matches only itself, and
// NaN only NaN.
//
// Careful: this isn't transitive. With an absolute part of 1, both 4 and 6 match 5.
pub fn Tolerance.matches(self, a: Number, b: Number) -> Bool {
  order = a.compare(b)
  if order == 0 { return true }
  var matcher = Matcher { tolerance: self }
  if order < 0 { matcher.spans(a, b) } else { matcher.spans(b, a) }
}

// Tests many pairs against one tolerance. A part gets its yardstick at its first close call.
type Matcher { tolerance: read Tolerance, absolute: Yardstick? = none, relative: Yardstick? = none }

// Whether two numbers match, of which `low` is the lesser.
fn Matcher.spans(edit self, low: Number, high: Number) -> Bool {
  if not low.is_finite() or not high.is_finite() { return false }
  if @within_absolute(low, high) { return true }

  // Numbers on both sides of zero differ by more than either's size.
  if low.is_negative() != high.is_negative() { return false }
  if low.is_negative() { @within_relative(high, low) } else { @within_relative(low, high) }
}

fn Matcher.within_absolute(edit self, low: Number, high: Number) -> Bool {
  part = @tolerance.absolute
  if part.key() == key.zero { return false }
  if absolute_by_keys(part, low, high) is some(order) { return order >= 0 }
  sign_with(edit @absolute, part, [low.term(), high.term().times(-1)]) >= 0
}

// The two are on one side of zero, and `near` is nearer to it.
fn Matcher.within_relative(edit self, near: Number, far: Number) -> Bool {
  part = @tolerance.relative
  if part.key() == key.zero { return false }
  if relative_by_keys(part, near, far) is some(order) { return order >= 0 }

  // The difference, as a share of the larger size, is 1 - near / far.
  sign_with(edit @relative, part, [near.term().over(far.term()), sums.whole(-1)]) >= 0
}

// The sign of the sum of a part and these terms.
fn sign_with(edit kept: Yardstick?, part: Number, take others: List<Term>) -> Order {
  var yardstick = kept.take() else Yardstick(part.term())
  order = yardstick.sign_with(others)
  kept = yardstick
  order
}

// These compare what a part allows with the difference, and return none for a close call.

fn absolute_by_keys(part: Number, low: Number, high: Number) -> Order? {
  difference = (try high.rough()).minus(try low.rough())
  (try part.rough()).minus(difference).sign()
}

fn relative_by_keys(part: Number, near: Number, far: Number) -> Order? {
  (smaller, larger) = (try near.rough_size(), try far.rough_size())
  (try part.rough()).times(larger).minus(larger.minus(smaller)).sign()
}

inline fn Number.rough(self) -> Rough? { rough.of_key(@key()) }

inline fn Number.rough_size(self) -> Rough? {
  found = try @rough()
  if @is_negative() { found.negated() } else { found }
}

// How many bits its digits take, if it's too long to be packed.
fn Number.boxed_bits(self) -> Int {
  :boxed(parts) = @stored else return 0
  :long(long) = parts.magnitude else return 0
  long.numerator.bit_length() + long.denominator.bit_length()
}

// The number has to be finite.
fn Number.term(self) -> Term {
  if @magnitude() is some(size) { sums.term(@is_negative(), size) } else { sums.whole(0) }
}
