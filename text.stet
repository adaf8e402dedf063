// Writes and reads numbers as text, with no rounding either way.

part of unlike

pub type ParseError = not_a_number | zero_denominator | exponent_out_of_range

ParseError is Shown {
  fn text(self) -> Text {
    match self {
      :not_a_number => "it isn't an integer, a decimal or a fraction"
      :zero_denominator => "its denominator is zero"
      :exponent_out_of_range => "its exponent doesn't fit in 64 bits"
    }
  }
}

// The text parses to an equal number. So a float shows all of its digits, and not just enough to
// tell it from other floats.
Number is Shown {
  fn text(self) -> Text {
    var line = Line {}
    if @write_everyday(edit line) { line.text() } else { @any_text() }
  }
}

// Writes a packed number from 2^-23 up to 2^64, if it needs no exponent. Returns false for others.
inline fn Number.write_everyday(self, edit line: Line) -> Bool {
  found = @key()
  point = -found.twos()
  if @stored is :boxed(_) or point < 21 or point > 107 { return false }
  line.add_if(found.is_negative(), '-')

  // Rounding an inexact key up passes the number by less than a unit in its last place.
  digits = found.digits() + Int(not found.is_exact())
  part = u128.wrap(digits <<% (128 - point))
  places = match form.spelling(@form()) {
    :binary => 128 - part.trailing_zeros()
    :decimal(tens) => -tens
    :fraction(denominator) => {
      line.add_word(u64((digits * denominator) >> point))
      line.add_if(true, '/')
      line.add_word(denominator)
      return true
    }
  }

  if places < 0 { return false }
  line.add_word(u64(digits >> point))
  line.add_if(places > 0, '.')
  line.add_places(part, places)
  true
}

fn Number.any_text(self) -> Text {
  if @is_nan() { return "nan" }
  sign = if @is_negative() { "-" } else { "" }
  size = @magnitude() else return if @is_finite() { "0" } else { "{sign}inf" }
  "{sign}{magnitude_text(size)}"
}

fn magnitude_text(size: Magnitude) -> Text {
  claim before magnitude.scaled_up(_, twos, fives) { twos <= 971 and fives <= 1075 }

  match size {
    :binary(significand, twos) => {
      // An odd number over 2^places is that number times 5^places, over 10^places.
      places = max(-twos - significand.trailing_zeros(), 0)
      odd = significand >> max(-twos - places, 0)
      decimal_text(magnitude.scaled_up(Nat.from_u64(odd), twos, places).decimal(), -places)
    }
    :decimal(coefficient, tens) => decimal_text("{coefficient}", tens)
    :fraction(numerator, denominator) => "{numerator}/{denominator}"
    :wide(parts) => if parts.denominator.to_u64() == 1 {
      decimal_text(parts.numerator.decimal(), parts.tens)
    } else {
      "{parts.numerator}/{parts.denominator}"
    }
  }
}

// A small decimal is written with an exponent if it would need more zeros than this after its
// point.
const max_leading_zeros = 6

fn decimal_text(digits: Str, tens: Int) -> Text {
  claim result.size <= digits.size + 21

  if tens == 0 { return digits }
  if tens > 0 or tens < -digits.size - max_leading_zeros { return "{digits}e{tens}" }
  point = digits.size + tens
  if point > 0 { "{digits[..point]}.{digits[point..]}" } else { "0.{"0".repeat(-point)}{digits}" }
}

// Reads an integer (-12), a decimal (12.50, .5, 1e-400), a fraction (22/7), or inf, infinity or nan
// in either case. "0.1" is exactly a tenth: for the double, use `Number.float`.
//
// The time grows faster than the number of digits, so limit the size of text that you don't trust.
pub fn Number.parse(text: Str) -> Number fails ParseError {
  parse_everyday(text.bytes) else parse_any(text)
}

// Reads a decimal with no exponent, or a fraction of two words, without allocating. Returns none
// for anything else, valid or not.
inline fn parse_everyday(bytes: [u8]) -> Number? {
  is_negative = (try bytes.first()) == '-'
  start = Size(Int(is_negative))
  (whole, point) = numerals.read_run(bytes, start, 0)
  if point == start or point - start > most_in_word { return none }
  if point == bytes.size {
    return if whole == 0 { zero() } else { word_integer(is_negative, whole) }
  }

  after = bytes.size - point - 1
  if bytes[point] == '/' {
    (bottom, end) = numerals.read_run(bytes, point + 1, 0)
    if end < bytes.size or after > most_in_word or whole == 0 or bottom == 0 { return none }
    return word_fraction(is_negative, whole, bottom)
  }

  if bytes[point] != '.' { return none }
  digit_count = point - start + after
  if digit_count <= most_in_word {
    (coefficient, end) = numerals.read_run(bytes, point + 1, whole)
    if end < bytes.size { return none }
    return if coefficient == 0 { zero() } else { short_decimal(is_negative, coefficient, after) }
  }

  if after > most_in_word {
    x = try parse_double(whole, bytes, point + 1)
    return Number.float(F64.from_bits(x.bits() | (u64(is_negative) << 63)))
  }

  (part, end) = numerals.read_run(bytes, point + 1, 0)
  if end < bytes.size { return none }
  any_decimal(with_sign(is_negative, i128(whole) * word_tens[after] + part), -after)
}

// A double that's written with all of its digits would otherwise be a long decimal. It's read as
// the double only if that's written in just the same way, with no zeros at its end.
fn parse_double(whole: u64, bytes: [u8], start: Size) -> F64? {
  places = bytes.size - start
  if places > 128 or bytes[bytes.size - 1] != '5' { return none }
  part = try numerals.read_binary_fraction(bytes, start)
  if whole != 0 and whole.bit_width() + places > 53 { return none }
  significand = part.shr(128 - places).bit_or(U128 { low: whole }.shl(min(places, 64)))
  if significand.bit_width() > 53 { return none }
  F64(significand.low) * F64.from_bits(u64(1023 - places) << 52)
}

fn parse_any(text: Str) -> Number fails ParseError {
  (is_negative, rest) = split_sign(text)
  if rest.equals_no_case_ascii("nan") { return Number.float(F64.nan()) }
  if rest.equals_no_case_ascii("inf") or rest.equals_no_case_ascii("infinity") {
    return Number.float(if is_negative { -F64.infinity() } else { F64.infinity() })
  }

  (top, after_slash) = rest.cut('/')
  bottom = after_slash else return parse_decimal(is_negative, rest)
  numerator = Integer.from_sign_and_magnitude(is_negative, parse_nat(top))
  denominator = parse_nat(bottom).to_integer()
  Number.big_fraction(numerator, denominator) catch _ { fail ParseError.zero_denominator }
}

const exponent_marks = ascii_set("eE")

fn parse_decimal(is_negative: Bool, text: Str) -> Number fails ParseError {
  mark = text.find_in(exponent_marks) else text.size
  (exponent_is_negative, exponent_digits) =
    split_sign(if mark < text.size { text[mark + 1..] } else { "0" })
  if not is_digits(exponent_digits) { fail ParseError.not_a_number }

  (whole, after_point) = text[..mark].cut('.')
  places = after_point else ""
  coefficient = Integer.from_sign_and_magnitude(is_negative, parse_nat("{whole}{places}"))
  if coefficient.is_zero() { return zero() }

  written = i128(exponent_digits.to_u64() else fail ParseError.exponent_out_of_range)
  exponent = Int.of((if exponent_is_negative { -written } else { written }) - places.size)
  Number.big_decimal(coefficient, exponent else fail ParseError.exponent_out_of_range)
}

// Returns true if the text begins with a minus sign, and the text after any sign.
fn split_sign(text: Str) -> (Bool, Str) {
  if text.strip_prefix("-") is some(rest) { (true, rest) } else { (false, text.trim_prefix("+")) }
}

fn is_digits(text: Str) -> Bool {
  not text.is_empty() and text.bytes.all(byte => byte.is_digit())
}

fn parse_nat(text: Str) -> Nat fails ParseError {
  Nat.parse_decimal(text, max_digits: text.size) else fail ParseError.not_a_number
}
