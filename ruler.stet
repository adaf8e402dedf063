// Says which of a value's two neighbors is nearer, for pairing off.
//
// One or two long numbers may be asked about again and again, while their neighbors are used up. So
// a ruler keeps yardsticks for them. Those only save time, and never change an answer.

part of unlike

// `spent` has, for two long values, how many bits of the shorter have been multiplied out beside
// the longer.
type Ruler {
  values: List<Number>,
  yardsticks: Map<List<Multiple>, Yardstick> = Map(),
  spent: Map<(Multiple, Multiple), Int> = Map(),
}

// A value's index, and a factor.
type Multiple = (Size, Int)

// Takes the indexes of three finite values, in ascending order. A tie gives false.
fn Ruler.is_nearer_above(edit self, below: Size, middle: Size, above: Size) -> Bool {
  // The gap below, less the gap above, is twice the middle value less the other two.
  order = compare_gaps_roughly(@values[below], @values[middle], @values[above])
    else @sign_of_sum([(middle, 2), (below, -1), (above, -1)])
  order > 0
}

// Compares the gap below the middle number with the one above it. Returns none for a close call.
fn compare_gaps_roughly(below: Number, middle: Number, above: Number) -> Order? {
  (try rough_gap(below, middle)).minus(try rough_gap(middle, above)).sign()
}

fn Ruler.sign_of_sum(edit self, take multiples: List<Multiple>) -> Order {
  if not multiples.any(multiple => yardstick.is_long(@bits_of(multiple))) {
    return sums.sign_of(terms_of(@values, multiples))
  }

  // The same three never meet twice, so a yardstick is for the longest one or two.
  multiples.sort_by_int(multiple => -@bits_of(multiple))
  others = multiples.split_off(if @shares_yardstick(multiples[0], multiples[1]) { 2 } else { 1 })
  edit kept = @yardsticks.get_or_insert_by(multiples, () => Yardstick(terms_of(@values, multiples)))
  kept.sign_with(terms_of(@values, others))
}

// Counts a meeting of two values, and says whether they now get a yardstick together. A new one
// multiplies out the longer, which many rows of middling length mustn't each cause. So it waits
// until doing without it has cost as much.
fn Ruler.shares_yardstick(edit self, longer: Multiple, shorter: Multiple) -> Bool {
  (price, bits) = (@bits_of(longer), @bits_of(shorter))
  if not yardstick.is_long(bits) { return false }
  edit spent = @spent.get_or_insert((longer, shorter), 0)
  spent += bits
  spent > price
}

fn Ruler.bits_of(self, multiple: Multiple) -> Int { @values[multiple.0].wide_bits() }

fn terms_of(values: [Number], multiples: [Multiple]) -> List<Term> {
  multiples.map(((v, factor)) => values[v].term().times(factor))
}
