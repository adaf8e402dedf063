// Two systems report amounts, each in its own types. This finds the ones that really are the same.

import unlike { Number }

fn main() {
  sensor: List<Number> = [
    Number.float(0.1),
    Number.float(0.25),
    Number.float(9_007_199_254_740_992.0),
  ]
  ledger: List<Number> = [
    Number.decimal(10, -2),
    Number.integer(9_007_199_254_740_993),
    Number.fraction(1, 4),
    Number.parse("1e1000000000000"),
    Number.parse("1/10"),
  ]

  for (i, j) in unlike.join(sensor, ledger) { Console.print("match: {sensor[i]} and {ledger[j]}") }

  var all = unlike.without_duplicates(ledger + sensor)
  unlike.sort(edit all)
  for number in all {
    Console.print(match number.to_float() {
      :exact(_) => "{number} is a double"
      :rounded(x) => "{number} would be rounded to the double {x}"
      :out_of_range => "{number} is too large for a double"
    })
  }
}
