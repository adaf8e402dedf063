// Lets a test write its numbers, and read them back, as text.

import unlike { Number }

// Reads a number as `parse` does, except that "~0.1" is the double that's nearest to a tenth.
pub fn number(text: Str) -> Number {
  digits = text.strip_prefix("~") else return Number.parse(text)
  Number.float(digits.to_float() else panic("it's a double"))
}

pub fn column(line: Str) -> List<Number> { line.words().map(word => number(word)) }

// Unlike `==`, this tells two spellings of one value apart.
pub fn texts(numbers: [Number]) -> List<Text> { numbers.map(n => "{n}") }

// So many units of 10^-36, and then a 3 in each further place.
pub fn with_threes(units: i128, places: Int, is_fraction: Bool = false) -> Number {
  digits = "{units}{"3".repeat(places)}"
  number(
    if is_fraction { "{digits}/1{"0".repeat(36 + places)}" } else { "{digits}e-{36 + places}" }
  )
}
