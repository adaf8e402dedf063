import big { Integer }
import random
import sim
import ./tests/everyday { any_everyday }
import ./tests/plain

// The general parser is the plain version of the fast one.
fn expect_same_parse(text: Str) {
  fast = parse_everyday(text.bytes) else return
  general = parse_any(text)
  expect fast == general and "{fast}" == "{general}"
}

test "the fast parser agrees with the general one, on numbers and on damaged ones" (seed: Int) {
  var rng = random.new(seed)
  for _ in 0..20 {
    text = any_everyday(edit rng).text
    expect_same_parse(text)

    at = rng.below(text.size + 1)
    extra = ["0", "5", "9", "000000000", ".", "/", ":", "-", "+", "e", " ", "٣"][rng.below(12)]
    expect_same_parse(text[..at])
    expect_same_parse("{text}{extra}")
    expect_same_parse("{text[..at]}{extra}{text[at..]}")
    expect_same_parse("{text[..at]}{extra}{text[min(at + 1, text.size)..]}")
  }
}

test "the two parsers agree on any bytes" (text: Text) { expect_same_parse(text) }

test "the two parsers agree on runs of every length" {
  (left, right) = ("9".repeat(each(0..22)), "9".repeat(each(0..40)))
  for mark in [".", "/"] { expect_same_parse("{left}{mark}{right}") }
}

// These have an end that's exact in binary, but only some of them are doubles.
test "the two parsers agree on long binary fractions, on both sides of a double's 53 bits" {
  places = each(20, 52, 53, 54, 63, 64, 65, 127, 128, 129)
  for top_bit in [1, 51, 52, 53, 54, 64, places, places + 1, places + 40, places + 62] {
    numerator = Integer.from_int(1).shl(top_bit).add_int(1)
    expect_same_parse(plain.decimal_text(numerator.mul(Integer.from_int(5).pow(places)), -places))
  }
}

test "everyday text is parsed without allocating" {
  text = each(
    "-7",
    "1700000000000000001",
    "-999999.990000000000000000",
    "22/7",
    "0.1000000000000000055511151231257827021181583404541015625",
  )
  expect sim.bytes_allocated(() => { _ = Number.parse(text) }) == 0
}

test "the fast writer agrees with the plain one, at both ends of its range" {
  widest: i128 = 8_999_999_999_999_999_999_999_999
  twos = each(-24, -23, -22, 0, 26, 53, 63, 64, 65)
  var cases =
    [1.0, -1.0, 1.0.nextafter(0.0), 1.0.nextafter(2.0)].map(x => everyday.float(x.ldexp(twos)))
  for tens in [-33, -32, -31, -19, -8, -7, -6, -5, 0, 1] {
    cases.extend([everyday.decimal(1, tens), everyday.decimal(-widest, tens)])
  }

  cases.push(everyday.fraction((1 << 64) - 1, each(1, 3, 8_388_007)))
  for written in cases { expect "{written.sample.number}" == written.text }
}
